// What's saved between visits. A game is kept as its moves and played again when it's loaded, so
// no save can hold a position that the rules wouldn't reach.
import fields
import json { Json }
import time
import ./cards { FileNumber }
import ./game { Game, Move }

// The best finish of one file.
pub data Record { file: FileNumber, score: Int, largest_circle: Int }
pub Record is Json
pub Record is fields.Fields

pub type Career {
  pub readonly file: FileNumber,
  moves: List<Move> = [],
  pub readonly records: List<Record> = [],
}
  // No file has two records. This is also checked when a save is read.
  // allow(slow-guard): Each record takes a whole game to earn, so there are few.
  claim every later in 0..@records.size {
    every earlier in 0..later { @records[earlier].file != @records[later].file }
  }

pub Career is Json

pub fn Career.new(file: FileNumber) -> Career { Career { file } }

// Everyone who plays on the same date gets the same file, such as 20270108.
pub fn file_of_the_day(date: time.Date) -> FileNumber {
  // The date can be read back, so no two dates share a file.
  claim result / 10_000 == date.year and result / 100 % 100 == date.month
  claim result % 100 == date.day

  Int(date.year) * 10_000 + Int(date.month) * 100 + Int(date.day)
}

pub fn Career.game(self) -> Game {
  var replayed = Game(cards.shuffled(@file))
  for move in @moves { _ = replayed.play(move) }
  replayed
}

// Returns false if the move isn't allowed.
pub fn Career.play(edit self, move: Move) -> Bool {
  var current = @game()
  if not current.play(move) { return false }
  @moves.push(move)
  if current.is_over() {
    @keep_if_best(Record {
      file: @file,
      score: current.score(),
      largest_circle: current.largest_stamped(),
    })
  }

  true
}

fn Career.keep_if_best(edit self, record: Record) {
  // Playing a file again never costs anyone a record.
  claim every earlier in old @records {
    any kept in @records { kept.file == earlier.file and kept.score >= earlier.score }
  }

  // A first finish or a better one is kept, and any other changes nothing.
  spec is_best = every earlier in old @records {
    earlier.file != record.file or earlier.score < record.score
  }

  claim if is_best { @records.has(record) } else { @records == old @records }

  // No record is made up, and those of other files stay just as they were.
  claim every kept in @records { kept == record or (old @records).has(kept) }
  claim every earlier in old @records { earlier.file == record.file or @records.has(earlier) }

  if @records.any(it => it.file == record.file and it.score >= record.score) { return }
  @records.retain(it => it.file != record.file)
  @records.push(record)
}

// A draw shows a card, so it's final. So is the move that ends the game.
pub fn Career.can_take_back(self) -> Bool {
  @moves.last() is some(move) and move != :draw and not @game().is_over()
}

pub fn Career.take_back(edit self) {
  if @can_take_back() { _ = @moves.pop() }
}

pub fn Career.open(edit self, file: FileNumber) {
  @file = file
  @moves.clear()
}
