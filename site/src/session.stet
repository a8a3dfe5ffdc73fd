// The game that's being played, the cards that the player has picked out, and the choice of a
// permit.
import json
import locale
import storage
import ./effects
import ./rules/cards { FileNumber, Permit }
import ./rules/career { Career, Request }
import ./rules/clerks
import ./rules/game { Move }
import ./rules/offers
import ./rules/saves
import ./rules/working_copy { WorkingCopy }

const save_key = "permit-office"

// The permits that the mouse and the focus are on. They're forgotten when the choice closes.
data OpenChoice { pointed_at: Permit? = none, focused: Permit? = none }

var first_file = todays_file()
var picked_ids: List<Int> = []
var choice: OpenChoice? = none

var working = WorkingCopy(Storage.get(:local, save_key), @first_file)

// A slot whose save has failed takes in no other write, so this one is never read from.
live writer = storage.slot(save_key, Career(@first_file), from_text: saves.sound_career)
live other_tabs = storage.watch(save_key, on.outside_change: catch_up())

pub live damage = @working.damage
pub live file = @working.career.file
pub live records = @working.career.records
pub live current = @working.career.game()
pub live can_take_back = @working.career.can_take_back()
pub live circle = @current.circle()
pub live picked = @current.desk.group(@picked_ids)

// What the stamp would come down on.
pub live proposed = if @picked.is_empty() { @circle } else { @picked }

pub live is_choosing = @choice is not none
live looked_at = if @choice is some(choice) { choice.pointed_at else choice.focused } else { none }
pub live tagged = @looked_at.map(permit => offers.sure_to_be_in(@current, permit)) else []

live rivals = clerks.rivals(@file)
pub live standings = clerks.standings(@current, @rivals)

pub fn todays_file() -> FileNumber {
  career.file_of_the_day(locale.local_date(Clock.now()) else panic("the clock is out of range"))
}

// Five digits are few enough to tell to a friend.
pub fn random_file() -> FileNumber { 1 + Random.below(99_999) }

fn catch_up() {
  before = copy @working.career
  @working.catch_up(Storage.get(:local, save_key), @first_file, is_unsaved: @writer.has_failed)
  if @working.career != before { tidy() }
}

fn save() {
  // The slot won't replace damaged text that has half of a surrogate pair, or with the last value
  // that it read.
  if @working.damage is not none and Storage.set(:local, "{save_key}.unread", @working.stored) {
    _ = Storage.set(:local, save_key, json.encode(@working.career))
  }

  @writer.set(@working.career)
  @working.note_save(Storage.get(:local, save_key))
}

// If this tab has fallen behind another, the request is refused, and the tab catches up.
fn submit(request: Request) -> Bool {
  seen = copy @current
  catch_up()
  if not @working.handle(request, seen) { return false }
  save()
  true
}

// Returns false if another tab's game would have been abandoned with no warning.
pub fn open(number: FileNumber) -> ignorable Bool {
  if not submit(:open(number)) { return false }
  tidy()
  true
}

fn play(move: Move) {
  before = copy @current
  if not submit(:play(move)) { return }
  put_back()
  @choice = none
  effects.show(before, move)
  effects.make_sound(before, move, @current)
}

// Forgets whatever belonged to the position that was on the desk before.
fn tidy() {
  put_back()
  @choice = none
  effects.clear()
}

pub fn draw() { play(:draw) }

// For the later clicks of a quick run, which come before the player has had time to look.
pub fn draw_again() {
  if not @current.is_circle_expiring() { draw() }
}

pub fn open_choice() {
  if @choice is none and @current.can_expedite() { @choice = OpenChoice {} }
}

pub fn close_choice() {
  @choice = none
  Window.focus("expedite")
}

pub fn point_at(permit: Permit?) {
  if edit @choice is some(choice) { choice.pointed_at = permit }
}

pub fn focus_on(permit: Permit?) {
  if edit @choice is some(choice) { choice.focused = permit }
}

pub fn expedite(permit: Permit) { play(:expedite(permit)) }

pub fn stamp() { play(:stamp(@proposed.map(paper => paper.card.id))) }

pub fn shred(id: Int) { play(:shred(id)) }

pub fn take_back() {
  if submit(:take_back) { tidy() }
}

pub fn toggle_pick(id: Int) {
  if @picked_ids.has(id) { @picked_ids.retain(other => other != id) } else { @picked_ids.push(id) }
}

pub fn put_back() { @picked_ids.clear() }
