// The red tape, which runs from each card that grants a permit to one that demands it.
import ../rules/links { Link }
import ./layout { Shape }

pub view Tape(links: [Link], shape: Shape) {
  <svg viewBox="0 0 {shape.width} {shape.height}" aria-hidden="true">
    // The circle's tape is drawn last, to lie on top.
    for link in links.sorted_by(it => it.holds) key "{link.from.card.id} {link.to.card.id}" {
      curve = shape.curve(link.from.seat, link.to.seat)
      <g class={if link.holds { "tape" } else { "thread" }}>
        if link.holds {
          <path class="edge" d={curve.path()} pathLength="1"/>
          <path class="ribbon" d={curve.path()} pathLength="1"/>
        }
        <path class="stitch" d={curve.path()}/>
        <path class="arrow" d="M-7-9 9 0-7 9-3 0Z" transform={curve.arrow()}/>
        <circle cx={curve.start.x} cy={curve.start.y} r="7"/>
        <circle cx={curve.end.x} cy={curve.end.y} r="7"/>
      </g>
    }
  </svg>
}
