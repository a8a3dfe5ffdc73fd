// The desk, with its nine seats in a ring.
import icons { Icon }
import ../effects
import ../rules/circles { Paper, Seat, desk_size }
import ../rules/links
import ../selection
import ../session
import ../windows
import ./card_face { CardFace }
import ./certificate { Certificate }
import ./layout
import ./leaving { Approval, LeavingCard }
import ./tape { Tape }
import ./welcome { Welcome }

pub view Desktop() {
  shape = windows.desk_shape

  <section class="desk" aria-label="Your desk" tabindex="-1">
    <div class="blotter" style.--width={shape.width} style.--height={shape.height}>
      for seat in 0..desk_size { <Place seat={seat}/> }
      <Tape links={links.between(session.current.desk.papers)} shape={shape}/>
      for departure in effects.departures {
        if departure.fate == :approved { <Approval papers={departure.papers} shape={shape}/> }
      }
      if session.current.day == 0 { <div class="overlay"><Welcome/></div> }
      if session.current.is_over() { <div class="overlay"><Certificate/></div> }
    </div>
  </section>
}

view Place(seat: Seat) {
  at = windows.desk_shape.seat(seat)

  <div
    class="place"
    data-seat={seat + 1}
    style.--x={at.x}
    style.--y={at.y}
    style.--card-width={layout.card_width}
    style.--card-height={layout.card_height}
  >
    <span class="outline" aria-hidden="true">"{seat + 1}"</span>
    if circles.at_seat(session.current.desk.papers, seat) is some(paper) {
      <WaitingCard key={paper.card.id} paper={paper}/>
    }
    for departure in effects.departures {
      if circles.at_seat(departure.papers, seat) is some(paper) {
        <LeavingCard paper={paper} departure={departure}/>
      }
    }
  </div>
}

view WaitingCard(paper: Paper) {
  papers = session.current.desk.papers
  is_in_circle = session.circle.has(paper)
  description = card_face.describe(paper, papers)

  <button
    class="paper"
    class.in-circle={is_in_circle}
    aria-label={if is_in_circle { "{description}, in the circle" } else { description }}
    aria-pressed={selection.picked.has(paper)}
    disabled={session.current.is_over()}
    on.click={selection.toggle_pick(paper.card.id)}
  >
    <CardFace paper={paper} beside={papers}/>
    if selection.picked.has(paper) { <span class="picked">"Picked"</span> }
  </button>
  if selection.tagged.has(paper) { <span class="tag">"Would be in"</span> }
  if session.current.is_jammed() {
    <button class="shred" aria-label="Shred {description}" on.click={session.shred(paper.card.id)}>
      <Icon name={icons.shredder}/>
      "Shred"
    </button>
  }
}
