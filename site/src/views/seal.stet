// The office's round seal, which has a point for each card in a circle.
import ./layout

pub table verdict(size: Int) -> Str {
  2    => "Adequate"
  3    => "In order"
  4    => "Thorough"
  5    => "Diligent"
  6    => "Exemplary"
  7    => "Byzantine"
  8    => "Kafkaesque"
  else => "Magnificent"
}

pub view Seal(size: Int) {
  <svg
    class="seal"
    viewBox="-50 -50 100 100"
    fill="currentColor"
    role="img"
    aria-label="Circle of {size}"
  >
    <circle r="47" fill="none" stroke="currentColor" stroke-width="4"/>
    <circle r="35" fill="none" stroke="currentColor" stroke-width="1.5"/>
    for index in 0..size {
      at = layout.on_ring(index, size, 35.0)
      <circle cx={at.x} cy={at.y} r="6"/>
    }
    <text y="15" text-anchor="middle" font-size="44" font-weight="700">"{size}"</text>
  </svg>
}
