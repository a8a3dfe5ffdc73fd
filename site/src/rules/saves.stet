// Reading a save's text, which may be damaged.
//
// - Its game is damaged if the text isn't a Career, if a list is misnamed, or if the rules refuse
//   one of its moves.
// - Its scores are damaged too if they can't be found, or if two of them are for one file.
import json { Json }
import ./career { Career, Record }

pub type Reading = sound(Career) | damaged_game(records: List<Record>) | damaged_scores

pub fn read(save: Str) -> Reading {
  spec decoded = json.try_decode<Career>(save)
  claim if result is :sound(found) { decoded == found and found.is_lawful() }
  claim if decoded is some(found) and found.is_lawful() {
    (result is :sound(_)) == (misnamed_in(save) is none)
  }

  // Damage to the game alone costs none of the scores that are found.
  claim if result is not :sound(_) {
    if scores_in(save, misnamed_in(save)) is some(records) and records.all_distinct(it => it.file) {
      result == :damaged_game(records)
    } else {
      result == :damaged_scores
    }
  }

  misnamed = misnamed_in(save)
  if misnamed is none and json.try_decode<Career>(save) is some(found) and found.obeys_the_rules() {
    return :sound(found)
  }

  records = scores_in(save, misnamed) else return :damaged_scores
  if is_one_for_each_file(records) { :damaged_game(records) } else { :damaged_scores }
}

// Gives none if any of the save is damaged.
pub fn sound_career(save: Str) -> Career? {
  if read(save) is :sound(found) { found } else { none }
}

type SavedList = moves | records

// A save may leave out either of its lists, or have extra fields. But a list under a name that the
// page never writes is taken for the first one that's missing. If the names can't be read at all,
// that's put down to the moves, since the scores may still be found.
fn misnamed_in(save: Str) -> SavedList? {
  fields = json.try_decode<Map<Text, json.RawJson>>(save) else return :moves
  has_stray_list =
    fields.any((name, value) => SavedList.from_name(name) is none and value.text().starts_with("["))

  if has_stray_list { SavedList.all.first_where(list => not fields.has(list.name)) } else { none }
}

data Scores { records: List<Record>? = none }
Scores is Json

// Gives none if the scores can't be found, and an empty list if they were only left out.
fn scores_in(save: Str, misnamed: SavedList?) -> List<Record>? {
  if scores_at_end(save) is some(scores) { return scores.records else [] }
  scores = try json.try_decode<Scores>(save)
  if scores.records is none and has_stray_scores(save, misnamed) { return none }
  scores.records else []
}

// The page writes the records last, so they can be read even if what's before them isn't JSON.
fn scores_at_end(save: Str) -> Scores? {
  name = `"records"`
  rest = try save.cut_last_text(name).1
  json.try_decode<Scores>("\{{name}{rest}")
}

// Whether a save with no `records` has them under another name, or has one anywhere else.
fn has_stray_scores(save: Str, misnamed: SavedList?) -> Bool {
  misnamed == :records or save.contains("largest_circle")
}

fn is_one_for_each_file(records: [Record]) -> Bool {
  claim result == records.all_distinct(record => record.file)

  var files = Set<Int>()
  for record in records {
    if not files.add(record.file) { return false }
  }

  true
}
