// The day, the slips, the score, and the buttons that draw, expedite and stamp.
import icons { Icon }
import ../rules/cards { deck }
import ../rules/circles { can_stamp, payout }
import ../selection
import ../session
import ../words/advice
import ./choice { Choice }

pub view Totals() {
  <dl class="totals">
    <div>
      <dt>"Day"</dt>
      <dd id="day">"{session.current.day}" <small>" of {deck.size}"</small></dd>
    </div>
    <div>
      <dt>"Slips"</dt>
      <dd id="slips">"{session.current.slips}"</dd>
    </div>
    <div>
      <dt>"Points"</dt>
      <dd id="score" key={session.current.score()}>{session.current.score().with_commas()}</dd>
    </div>
  </dl>
}

pub view Controls() {
  <div class="controls" class.choosing={selection.is_choosing}>
    <p id="advice" role="status">
      {advice.about(session.current, selection.picked)}
      if not selection.picked.is_empty() {
        " "
        <button class="link" on.click={selection.put_back()}>"Put back"</button>
      }
    </p>
    <DrawButton/>
    <ExpediteButton/>
    <StampButton/>
    if selection.is_choosing { <Choice/> }
  </div>
}

// A tap that comes this soon after another belongs to the same run.
const quick_tap_ms = 500.0

// Chromium counts a run of taps 1, 2, 3, 1, so a button has to time them as well.
data Taps { last_ms: F64? = none, is_quick: Bool = false }

// They're timed as the finger lifts, since Stet drops a click that closely follows one on the
// choice.
fn Taps.time(edit self, lift: PointerEvent) {
  if not lift.touch { return }
  @is_quick = @last_ms is some(last) and lift.time_stamp - last < quick_tap_ms
  @last_ms = lift.time_stamp
}

fn Taps.is_repeat(self, click: PointerEvent) -> Bool {
  click.click_count > 1 or (click.touch and @is_quick)
}

view DrawButton() {
  var taps = Taps {}

  current = session.current

  <button
    id="draw"
    class="move"
    disabled={not current.can_draw()}
    on.pointerup={@taps.time(event)}
    on.click={if @taps.is_repeat(event) { session.draw_again() } else { session.draw() }}
  >
    <Icon name={icons.inbox}/>
    <b>"Draw"</b>
    <small>
      if current.is_jammed() { "Desk is full" } else { "{current.cards_left()} left" }
    </small>
  </button>
}

view ExpediteButton() {
  <button
    id="expedite"
    class="move"
    aria-expanded={selection.is_choosing}
    disabled={not session.current.can_expedite()}
    on.click={selection.open_choice()}
  >
    <Icon name={icons.zap}/>
    <b>"Expedite"</b>
    <small>{session.current.slips.with_noun("slip", "slips")}</small>
  </button>
}

// After picked cards have been stamped, the rest of a run would stamp what was kept back.
view StampButton() {
  var taps = Taps {}

  size = selection.proposed.size
  is_ready = can_stamp(selection.proposed)

  <button
    id="stamp"
    class="move"
    disabled={not is_ready}
    on.pointerup={@taps.time(event)}
    on.click={if not @taps.is_repeat(event) { session.stamp() }}
  >
    <Icon name={icons.stamp}/>
    <b>
      if is_ready { "Stamp {size}" } else { "Stamp" }
    </b>
    <small>
      if is_ready {
        "{payout(size)} points"
      } else if selection.picked.is_empty() {
        "No circle"
      } else {
        "Check your picks"
      }
    </small>
  </button>
}
