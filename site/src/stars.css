.star-row { display: inline-flex; color: var(--edge) }
.star-row span { display: flex }
.star-row :global(svg) { width: 1em; height: 1em; fill: currentColor }
.earned { color: #eaa416 }

@media (forced-colors: active) {
  .star-row > :not(.earned) :global(svg) { fill: none }
}
