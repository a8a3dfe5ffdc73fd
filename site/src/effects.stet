// What's seen and heard for a moment after a move. The game itself has already gone on, so
// nothing here can hold up or undo the next move.
import ./rules/circles { Paper }
import ./rules/game { Game, Move }
import ./sound

// This is as long as the slowest animation in views/leaving.css.
const lingering = 1.8s

pub type Fate = approved | expired | shredded
pub data Departure { key serial: Int, fate: Fate, papers: List<Paper> }

pub var departures: List<Departure> = []
var next_serial = 0

pub action show(before: Game, move: Move) {
  overlap if running

  serial = @next_serial
  @next_serial += 1
  @departures.push(match move {
    :draw | :expedite(_) => Departure { serial, fate: :expired, papers: before.desk.expiring() }
    :stamp(ids) => Departure { serial, fate: :approved, papers: before.desk.group(ids) }
    :shred(id) => Departure { serial, fate: :shredded, papers: before.desk.group([id]) }
  })

  await sleep(lingering)
  @departures.retain(departure => departure.serial != serial)
}

pub fn make_sound(before: Game, move: Move, after: Game) {
  match move {
    :draw | :expedite(_) => sound.flick()
    :stamp(ids) => sound.stamp(ids.size)
    :shred(_) => sound.shredder()
  }

  if after.circle().size > before.circle().size { sound.bell(after.circle().size) }
}

pub fn clear() { @departures.clear() }
