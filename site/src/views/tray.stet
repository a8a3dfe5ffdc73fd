// What's still to be drawn, and what the next draw may do.
import ../rules/cards { Permit }
import ../rules/circles
import ../rules/forecast { Forecast }
import ../session
import ./emblem { Emblem }

pub view Tray() {
  unseen = session.current.unseen()
  lacking = circles.missing(session.current.desk.papers)

  <section class="sheet">
    <h2>"Left in the in-tray" <small class="key">"your desk lacks it"</small></h2>
    <ul class="tally">
      for permit in Permit.all {
        count = unseen.count(card => card.grant == permit)
        <li
          class.wanted={lacking.has(permit)}
          class.gone={count == 0}
          style.color={emblem.color(permit)}
        >
          <Emblem permit={permit}/>
          <b>"{count}"</b>
          <small>{permit.label}</small>
        </li>
      }
    </ul>
    <div class="forecast">
      if forecast.of(session.current) is some(odds) {
        <Odds odds={odds} has_circle={not session.circle.is_empty()}/>
      } else if session.current.is_jammed() {
        <p>"Make room to see the odds of the next draw."</p>
      } else {
        <p>"There's nothing left to draw."</p>
      }
    </div>
  </section>
}

view Odds(odds: Forecast, has_circle: Bool) {
  <div class="odds" aria-hidden="true">
    <span class="grows" style.flex-grow={odds.grows}></span>
    <span style.flex-grow={odds.holds}></span>
    <span class="shrinks" style.flex-grow={odds.shrinks}></span>
  </div>
  <p>
    <b class="grows">"{odds.grows} of {session.current.cards_left()}"</b>
    if has_circle {
      " would grow the circle, and "
      <b class="shrinks">"{odds.shrinks}"</b>
      " shrink it."
    } else {
      " would close a circle if drawn next."
    }
  </p>
}
