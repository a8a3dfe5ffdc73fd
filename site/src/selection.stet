// What the player has in hand before a move: the picked cards, and the open choice of a permit.
// None of it is saved.
import ./rules/cards { Permit }
import ./rules/offers
import ./session

// The permits that the mouse and the focus are on. They're forgotten when the choice closes.
data OpenChoice { pointed_at: Permit? = none, focused: Permit? = none }

var picked_ids: List<Int> = []
var choice: OpenChoice? = none

pub live picked = session.current.desk.group(@picked_ids)

// What the stamp would come down on.
pub live proposed = if @picked.is_empty() { session.circle } else { @picked }

pub live is_choosing = @choice is not none
live looked_at = if @choice is some(choice) { choice.pointed_at else choice.focused } else { none }
pub live tagged = @looked_at.map(permit => offers.sure_to_be_in(session.current, permit)) else []

pub fn toggle_pick(id: Int) {
  if @picked_ids.has(id) { @picked_ids.retain(other => other != id) } else { @picked_ids.push(id) }
}

pub fn put_back() { @picked_ids.clear() }

pub fn open_choice() {
  if @choice is none and session.current.can_expedite() { @choice = OpenChoice {} }
}

pub fn close_choice() {
  @choice = none
  Window.focus("expedite")
}

pub fn point_at(permit: Permit?) {
  if edit @choice is some(choice) { choice.pointed_at = permit }
}

pub fn focus_on(permit: Permit?) {
  if edit @choice is some(choice) { choice.focused = permit }
}

// The picks and the choice belong to one position, and go when it does.
pub fn clear() {
  put_back()
  @choice = none
}
