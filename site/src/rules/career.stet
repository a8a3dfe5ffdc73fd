// What's saved between visits. A game is kept as its moves and played again when it's loaded, so
// no save can hold a position that the rules wouldn't reach.
import fields
import json { Json }
import time
import ./cards { FileNumber }
import ./game { Game, Move }

// The best finish of one file.
pub data Record { file: FileNumber, score: Int, largest_circle: Int }
pub Record is Json
pub Record is fields.Fields

pub type Career {
  pub readonly file: FileNumber,
  moves: List<Move> = [],
  pub readonly records: List<Record> = [],
}
  // No file has two records. This is also checked when a save is read.
  // allow(slow-guard): Each record takes a whole game to earn, so there are few.
  claim every later in 0..@records.size {
    every earlier in 0..later { @records[earlier].file != @records[later].file }
  }

pub Career is Json

pub fn Career.new(file: FileNumber) -> Career {
  claim result.file == file and result.moves.is_empty() and result.records.is_empty()

  Career { file }
}

// A new game of this file, with the best scores of an earlier career.
pub fn Career.afresh(file: FileNumber, records: [Record]) -> Career {
  proved require records.all_distinct(record => record.file)
  claim result.file == file and result.moves.is_empty() and result.records == records

  Career { file, records }
}

// Everyone who plays on the same date gets the same file, such as 20270108.
pub fn file_of_the_day(date: time.Date) -> FileNumber {
  // The date can be read back, so no two dates share a file.
  claim result / 10_000 == date.year and result / 100 % 100 == date.month
  claim result % 100 == date.day

  Int(date.year) * 10_000 + Int(date.month) * 100 + Int(date.day)
}

// The position after each of the moves has been made in turn.
pub spec fn replay(start: Game, moves: [Move]) -> Game {
  last = moves.last() else return start
  replay(start, moves[..moves.size - 1]).after(last)
}

// The rules allow each of the moves, where it stands.
pub spec fn Career.is_lawful(self) -> Bool { allows_each(Game(cards.shuffled(@file)), @moves) }

spec fn allows_each(start: Game, moves: [Move]) -> Bool {
  last = moves.last() else return true
  earlier = moves[..moves.size - 1]
  allows_each(start, earlier) and replay(start, earlier).allows(last)
}

// Only a career that has just been read from a save can fail this.
pub fn Career.obeys_the_rules(self) -> Bool {
  claim result == @is_lawful()

  var replayed = Game(cards.shuffled(@file)), is_lawful = true
  spec start = replayed
  for at, move in @moves {
    invariant replayed == replay(start, @moves[..at])
    invariant is_lawful == allows_each(start, @moves[..at])

    if not replayed.play(move) { is_lawful = false }
  }

  is_lawful
}

pub fn Career.game(self) -> Game {
  claim result == replay(Game(cards.shuffled(@file)), @moves)
  claim never panics

  var replayed = Game(cards.shuffled(@file))
  for move in @moves { _ = replayed.play(move) }
  replayed
}

pub type Request = play(Move) | take_back | open(FileNumber)

// This is the only way for the page to change a career. `seen` is the position that the player was
// looking at, which another tab may have left behind. Returns false if the request is refused.
pub fn Career.handle(edit self, request: Request, seen: Game) -> Bool {
  // Nobody plays in, or abandons, a game that they haven't seen.
  claim if (old self).game() != seen { not result }
  claim result or identical(self, old self)

  // So the page never saves a move that would make it call its own save damaged.
  claim if (old self).is_lawful() { @is_lawful() }
  claim if (old self).game() == seen {
    match request {
      :play(move) => result == seen.allows(move) and identical(self, (old self).played(move))
      :take_back => identical(self, (old self).taken_back())
      :open(file) => result and @file == file and @moves.is_empty() and @records == old @records
    }
  }

  if @game() != seen { return false }
  match request {
    :play(move) => @play(move)
    :take_back => @take_back()
    :open(file) => {
      @open(file)
      true
    }
  }
}

// Returns false if the move isn't allowed.
fn Career.play(edit self, move: Move) -> Bool {
  claim result == (old self).game().allows(move)
  claim result or identical(self, old self)
  claim @file == old @file and @game() == (old self).game().after(move)
  claim @is_lawful() == (old self).is_lawful()

  // Take back gives just what was there before, unless the move drew a card or was a finish.
  claim if result {
    is_final = move is :draw | :expedite(_) or @game().is_over()
    identical(@taken_back(), if is_final { self } else { old self })
  }

  // Only a finish touches the records.
  claim if result and @game().is_over() {
    is_recorded(old @records, @records, Record {
      file: @file,
      score: @game().score(),
      largest_circle: @game().largest_stamped(),
    })
  } else {
    @records == old @records
  }

  var current = @game()
  if not current.play(move) { return false }
  @moves.push(move)
  if current.is_over() {
    @keep_if_best(Record {
      file: @file,
      score: current.score(),
      largest_circle: current.largest_stamped(),
    })
  }

  true
}

// A first finish or a better one takes its file's place, and any other changes nothing.
spec fn is_recorded(before: [Record], after: [Record], finish: Record) -> Bool {
  if before.any(earlier => earlier.file == finish.file and earlier.score >= finish.score) {
    return after == before
  }

  after.has(finish)
    and every kept in after { kept == finish or before.has(kept) }
    and every earlier in before { earlier.file == finish.file or after.has(earlier) }
}

fn Career.keep_if_best(edit self, record: Record) {
  claim is_recorded(old @records, @records, record)

  // Playing a file again never costs anyone a record.
  claim @keeps(old @records)

  if @records.any(it => it.file == record.file and it.score >= record.score) { return }
  @records.retain(it => it.file != record.file)
  @records.push(record)
}

// It has each of these scores, or a better one for the same file.
pub spec fn Career.keeps(self, records: [Record]) -> Bool {
  every earlier in records {
    any kept in @records { kept.file == earlier.file and kept.score >= earlier.score }
  }
}

pub fn Career.with_best_of(self, records: [Record]) -> Career {
  claim result.file == @file and result.moves == @moves
  claim result.keeps(@records) and result.keeps(records)

  var merged = self
  for record in records { merged.keep_if_best(record) }
  merged
}

// A draw or an expedite shows a card, so it's final. So is the move that ends the game.
pub fn Career.can_take_back(self) -> Bool {
  @moves.last() is some(move) and not move.draws_a_card() and not @game().is_over()
}

// Returns false if there's nothing to take back.
fn Career.take_back(edit self) -> Bool {
  claim result == (old self).can_take_back()
  claim @file == old @file and @records == old @records
  claim identical(self, old self) == not result

  // If no saved move was refused, there's really something to undo.
  claim if (old self).is_lawful() { @is_lawful() and result == (@game() != (old self).game()) }

  // Nobody gets to see a card and then unsee it, or to reopen a game that has been scored.
  claim @game().day == (old self).game().day
  claim if (old self).game().is_over() { identical(self, old self) }

  // Nor does anyone gain a slip by it, or get back one that was spent.
  claim @game().slips <= (old self).game().slips
  claim @game().slips_spent == (old self).game().slips_spent

  if not @can_take_back() { return false }
  spec undone = @moves[@moves.size - 1]
  _ = @moves.pop()

  // That move led from here to the old position, and took no time.
  prove (old self).game() == @game().after(undone)
  prove @game().after(undone).day == @game().day
  true
}

// These two are for claims, which can't call `play` or `take_back` themselves.
fn Career.played(self, move: Move) -> Career {
  var later = self
  _ = later.play(move)
  later
}

fn Career.taken_back(self) -> Career {
  var earlier = self
  _ = earlier.take_back()
  earlier
}

fn Career.open(edit self, file: FileNumber) {
  claim @file == file and @game() == Game(cards.shuffled(file)) and @records == old @records

  @file = file
  @moves.clear()
}
