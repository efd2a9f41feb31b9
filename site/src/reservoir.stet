// The water tower, and the pipe that feeds the chambers from it.
import ./canal { summit }
import ./geometry { floor, middle_of, pipe_y, wall_top }

const tank_top = 22
const tank_depth = 72

pub view WaterTower(water_left: Int, reservoir: Int) {
  drawn = tank_depth - tank_depth * water_left / max(reservoir, 1)

  <path
    class="legs"
    d="M34 96L22 {floor}M106 96L118 {floor}M34 100L109 180L28 270L115 360M106 100L31 180L112 270L25 360"
  />
  <path class="pipe" d="M120 {pipe_y}H{middle_of(summit - 1)}"/>
  for place in 1..summit {
    <path class="legs" d="M{middle_of(place) - 34} {pipe_y}V{wall_top}"/>
    <path class="pipe" d="M{middle_of(place)} {pipe_y}v16"/>
    <circle class="valve" cx={middle_of(place)} cy={pipe_y} r="7"/>
  }
  <rect class="tank" x="18" y={tank_top} width="104" height={tank_depth}/>
  <svg x="18" y={tank_top} width="104" height={tank_depth}>
    <rect class="stored" width="104" height={tank_depth} style.translate="0 {drawn}px"/>
  </svg>
  <rect class="rim" x="18" y={tank_top} width="104" height={tank_depth} rx="3"/>
  <path class="lid" d="M10 {tank_top + 2}L70 4L130 {tank_top + 2}Z"/>
  <text class="water-left" x="70" y={tank_top + tank_depth / 2 + 1}>"{water_left}"</text>
}
