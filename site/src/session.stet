// The game that's being played: its moves, and keeping it in the browser's storage.
import json
import locale
import storage
import ./effects
import ./rules/cards { FileNumber, Permit }
import ./rules/career { Career, Request }
import ./rules/clerks
import ./rules/game { Move }
import ./rules/saves
import ./rules/working_copy { WorkingCopy }
import ./selection

const save_key = "permit-office"

var first_file = todays_file()
var working = WorkingCopy(Storage.get(:local, save_key), @first_file)

// A slot whose save has failed ignores other tabs, so this one only writes, and `catch_up` reads.
live writer = storage.slot(save_key, Career(@first_file), from_text: saves.sound_career)
live other_tabs = storage.watch(save_key, on.outside_change: catch_up())

pub live damage = @working.damage
pub live file = @working.career.file
pub live records = @working.career.records
pub live current = @working.career.game()
pub live can_take_back = @working.career.can_take_back()
pub live circle = @current.circle()

live rivals = clerks.rivals(@file)
pub live standings = clerks.standings(@current, @rivals)

pub fn todays_file() -> FileNumber {
  career.file_of_the_day(locale.local_date(Clock.now()) else panic("the clock is out of range"))
}

// Five digits are few enough to tell to a friend.
pub fn random_file() -> FileNumber { 1 + Random.below(99_999) }

fn catch_up() {
  before = copy @working.career
  @working.catch_up(Storage.get(:local, save_key), @first_file, is_unsaved: @writer.has_failed)
  if @working.career != before { tidy() }
}

// The slot saves every move, and tells the player if it couldn't.
fn save() {
  if @working.damage is not none { replace_damaged_text() }
  @writer.set(@working.career)
  @working.note_save(Storage.get(:local, save_key))
}

// The slot can't be left to do this, since there are two cases where it writes nothing:
// - The damaged text isn't valid Unicode. test/surrogate.py tries that.
// - The move leads back to the last sound save, which the slot believes is still stored.
fn replace_damaged_text() {
  is_set_aside = Storage.set(:local, "{save_key}.unread", @working.stored)
  if is_set_aside {
    _ = Storage.set(:local, save_key, json.encode(@working.career))
  }
}

// If this tab has fallen behind another, the request is refused, and the tab catches up.
fn submit(request: Request) -> Bool {
  seen = copy @current
  catch_up()
  if not @working.handle(request, seen) { return false }
  save()
  true
}

// Returns false if another tab's game would have been abandoned with no warning.
pub fn open(number: FileNumber) -> ignorable Bool {
  if not submit(:open(number)) { return false }
  tidy()
  true
}

fn play(move: Move) {
  before = copy @current
  if not submit(:play(move)) { return }
  selection.clear()
  effects.show(before, move)
  effects.make_sound(before, move, @current)
}

// For a jump to another position. A move is different, since it lets the leaving cards be seen off.
fn tidy() {
  selection.clear()
  effects.clear()
}

pub fn draw() { play(:draw) }

// For the later clicks of a quick run, which come before the player has had time to look.
pub fn draw_again() {
  if not @current.is_circle_expiring() { draw() }
}

pub fn expedite(permit: Permit) { play(:expedite(permit)) }

pub fn stamp() { play(Move.stamp_of(selection.proposed)) }

pub fn shred(id: Int) { play(:shred(id)) }

pub fn take_back() {
  if submit(:take_back) { tidy() }
}
