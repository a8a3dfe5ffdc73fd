// The day, the score, and the choice between drawing and stamping.
import icons { Icon }
import ../rules/cards { deck }
import ../rules/circles { can_stamp, payout }
import ../session
import ../words/advice

pub view Totals() {
  <dl class="totals">
    <div>
      <dt>"Day"</dt>
      <dd id="day">"{session.current.day}" <small>" of {deck.size}"</small></dd>
    </div>
    <div>
      <dt>"Points"</dt>
      <dd id="score" key={session.current.score()}>{session.current.score().with_commas()}</dd>
    </div>
  </dl>
}

pub view Controls() {
  <div class="controls">
    <p id="advice" role="status">
      {advice.about(session.current, session.picked)}
      if not session.picked.is_empty() {
        " "
        <button class="link" on.click={session.put_back()}>"Put back"</button>
      }
    </p>
    <DrawButton/>
    <StampButton/>
  </div>
}

view DrawButton() {
  current = session.current

  <button id="draw" class="move" disabled={not current.can_draw()} on.click={session.draw()}>
    <Icon name={icons.inbox}/>
    <b>"Draw"</b>
    <small>
      if current.is_jammed() { "Desk is full" } else { "{current.cards_left()} left" }
    </small>
  </button>
}

// After picked cards have been stamped, the rest of a double click would stamp what was kept back.
fn stamp_once(event: PointerEvent) {
  if event.click_count < 2 { session.stamp() }
}

view StampButton() {
  size = session.proposed.size
  is_ready = can_stamp(session.proposed)

  <button id="stamp" class="move" disabled={not is_ready} on.click={stamp_once(event)}>
    <Icon name={icons.stamp}/>
    <b>
      if is_ready { "Stamp {size}" } else { "Stamp" }
    </b>
    <small>
      if is_ready { "{payout(size)} points" } else { "No circle" }
    </small>
  </button>
}
