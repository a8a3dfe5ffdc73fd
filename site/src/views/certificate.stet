// The end of a game.
import widgets/toasts
import ../rules/circles { Paper }
import ../rules/links
import ../session
import ../words/citation
import ./emblem { Emblem }
import ./layout { Point }

pub view Certificate() {
  finished = session.current
  place = 1 + session.standings.count(standing => standing.score > finished.score())
  stamped = finished.stampings.sum(stamping => stamping.papers.size)

  <article class="notice certificate">
    <p class="issuer">"The office is closed. You are appointed"</p>
    <h2>{citation.rank(place)}</h2>
    <p class="outcome">
      "for coming {citation.ordinal(place)}, with " <b>"{finished.score().with_commas()} points"</b>
    </p>
    if finished.stampings.max_by(stamping => stamping.papers.size) is some(finest) {
      <Rosette circle={finest.papers}/>
      <p class="reasoning">{citation.reasoning(finest.papers)}</p>
    }
    <p class="audit">
      "{stamped} stamped · {finished.expired} expired · {finished.shredded} shredded · "
      "{finished.desk.papers.size} still waiting"
    </p>
    <p class="spent">"{finished.slips_spent.with_noun("express slip", "express slips")} spent"</p>
    <div class="row">
      <button class="primary" on.click={session.open(session.random_file())}>
        "Next file, please"
      </button>
      <button on.click={await copy_result()}>"Copy result"</button>
    </div>
  </article>
}

fn copy_result() {
  if await Clipboard.write(citation.boast(session.file, session.current)) {
    toasts.show("Copied, though not in triplicate.")
  } else {
    toasts.show("This browser wouldn't copy it.", kind: :error)
  }
}

// A portrait of one circle, with a line for each demand.
view Rosette(circle: [Paper]) {
  <svg
    class="rosette"
    viewBox="-100 -100 200 200"
    role="img"
    aria-label="Your finest circle, of {circle.size} cards"
  >
    <circle r="78" fill="none" stroke="#cdbf9f" stroke-dasharray="2 4"/>
    for index, link in links.between(circle) key index {
      (from, to) = (spot(link.from, circle), spot(link.to, circle))
      <path class="link" d="M{from.x} {from.y} Q0 0 {to.x} {to.y}"/>
    }
    for paper in circle key paper.card.id {
      at = spot(paper, circle)
      <g class="medal" transform="translate({at.x - 12.0} {at.y - 12.0})">
        <circle cx="12" cy="12" r="20" fill={emblem.color(paper.card.grant)}/>
        <Emblem permit={paper.card.grant} width="24" height="24"/>
      </g>
    }
  </svg>
}

fn spot(paper: Paper, circle: [Paper]) -> Point {
  index = circle.find(paper) else panic("the paper is in the circle")
  layout.on_ring(index, circle.size, 78.0)
}
