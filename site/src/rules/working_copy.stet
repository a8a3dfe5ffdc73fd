// One tab's copy of the save. It's ahead of the stored text while storage is full, and behind it
// once another tab has saved.
import json
import ./cards { FileNumber }
import ./career { Career, Request }
import ./game { Game }
import ./saves

// The part of the stored text that can't be read. Without its scores, none of it is used, and a tab
// that was already open plays on.
pub type Damage = game | scores(is_playing_on: Bool)

pub type WorkingCopy {
  pub readonly career: Career,
  pub readonly stored: Text? = none,  // What was in storage when the tab last looked.
  is_own: Bool = false,               // The tab wrote that text itself.
  pub readonly damage: Damage? = none,
}
  // Damage is always reported, and nothing else is.
  claim (@damage is not none)
    == (not @is_own and @stored is some(text) and saves.read(text) is not :sound(_))
  claim @career.is_lawful()

pub fn WorkingCopy.new(stored: Text?, today: FileNumber) -> WorkingCopy {
  claim result.stored == stored and not result.is_own
  claim if stored is some(text) {
    match saves.read(text) {
      :sound(found) => result.career == found
      :damaged_game(records) =>
        result.damage == :game and result.career == Career.afresh(today, records)
      :damaged_scores =>
        result.damage == :scores(is_playing_on: false) and result.career == Career(today)
    }
  }

  text = stored else return WorkingCopy { career: Career(today) }
  match saves.read(text) {
    :sound(found) => WorkingCopy { career: found, stored }
    :damaged_game(records) => WorkingCopy {
      career: Career.afresh(today, records),
      stored,
      damage: :game,
    }
    :damaged_scores => WorkingCopy {
      career: Career(today),
      stored,
      damage: :scores(is_playing_on: false),
    }
  }
}

// Takes in what's stored now. `is_unsaved` says that the tab's own last save failed.
pub fn WorkingCopy.catch_up(edit self, stored: Text?, today: FileNumber, is_unsaved: Bool) {
  claim @stored == stored and (stored == old @stored or not @is_own)

  // Unsaved moves stand until something else is stored.
  claim if stored == old @stored { identical(self, old self) }

  // A save that can be read always wins. Damage to the game alone costs no best score, whether it's
  // in the text or still unsaved.
  claim if stored != old @stored and stored is some(text) {
    match saves.read(text) {
      :sound(newer) => @damage is none and @career == newer
      :damaged_game(records) => @damage == :game
        and @career.game() == Career(today).game()
        and @career.keeps(records)
        and (not is_unsaved or @career.keeps(old @career.records))
      :damaged_scores => @damage == :scores(is_playing_on: true) and @career == old @career
    }
  }

  if stored == @stored { return }
  @stored = stored
  @is_own = false
  @damage = none
  text = stored else {
    // Storage may have been cleared to make room for this very game.
    if not is_unsaved { @career = Career(today) }
    return
  }

  match saves.read(text) {
    :sound(newer) => @career = newer
    :damaged_game(records) => {
      salvaged = Career.afresh(today, records)
      @career = if is_unsaved { salvaged.with_best_of(@career.records) } else { salvaged }
      @damage = :game
    }
    :damaged_scores => @damage = :scores(is_playing_on: true)
  }
}

// If the tab's save went through, it needn't be read back, and won't be taken for another's.
pub fn WorkingCopy.note_save(edit self, stored: Text?) {
  claim @career == old @career
  claim if stored == json.encode(@career) { @stored == stored } else { identical(self, old self) }

  if stored != json.encode(@career) { return }
  @stored = stored
  @is_own = true
  @damage = none
}

// Returns false if the request is refused.
pub fn WorkingCopy.handle(edit self, request: Request, seen: Game) -> Bool {
  @career.handle(request, seen)
}
