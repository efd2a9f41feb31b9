import icons { Icon }

// Three stars, of which `count` are filled.
pub view StarRow(count: Int) {
  <span class="star-row" role="img" aria-label="{count} of 3 stars">
    for i in 0..3 {
      <span class.earned={i < count}><Icon name={icons.star}/></span>
    }
  </span>
}
