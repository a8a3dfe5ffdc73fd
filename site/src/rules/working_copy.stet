// One tab's copy of the save. It's ahead of the stored text while storage is full, and behind it
// once another tab has saved.
import json
import ./cards { FileNumber }
import ./career { Career, Request }
import ./game { Game }

// The part of the stored text that can't be read. Without its scores, none of it is used, and a tab
// that was already open plays on.
pub type Damage = game | scores(is_playing_on: Bool)

pub type WorkingCopy {
  pub readonly career: Career,
  pub readonly stored: Text? = none,  // What was in storage when the tab last looked.
  is_own: Bool = false,               // The tab wrote that text itself.
  pub readonly damage: Damage? = none,
}
  // Damage is always reported, and nothing else is.
  claim (@damage is not none)
    == (not @is_own and @stored is some(text) and career.read_save(text) is none)
  claim @career.is_lawful()

pub fn WorkingCopy.new(stored: Text?, today: FileNumber) -> WorkingCopy {
  claim result.stored == stored and not result.is_own
  claim if stored is some(text) and career.read_save(text) is some(found) { result.career == found }

  var opened = WorkingCopy { career: Career(today) }
  opened.catch_up(stored, today, is_unsaved: false)
  if opened.damage is some(:scores(_)) { opened.damage = :scores(is_playing_on: false) }
  opened
}

// Takes in what's stored now. `is_unsaved` says that the tab's own last save failed.
pub fn WorkingCopy.catch_up(edit self, stored: Text?, today: FileNumber, is_unsaved: Bool) {
  claim @stored == stored and (stored == old @stored or not @is_own)

  // Unsaved moves stand until something else is stored, and a save that can be read always wins.
  claim if stored == old @stored { identical(self, old self) }
  claim if stored != old @stored and stored is some(text) and @damage is none {
    career.read_save(text) == @career
  }

  // Damage to the game alone costs no best score, whether it's in the text or still unsaved.
  claim if stored != old @stored and stored is some(text) and @damage is not none {
    if career.salvage(text, today) is some(salvaged) {
      @damage == :game
        and @career.game() == salvaged.game()
        and @career.keeps(salvaged.records)
        and (not is_unsaved or @career.keeps(old @career.records))
    } else {
      @damage == :scores(is_playing_on: true) and @career == old @career
    }
  }

  if stored == @stored { return }
  @stored = stored
  @is_own = false
  @damage = none
  text = stored else {
    // Storage may have been cleared to make room for this very game.
    if not is_unsaved { @career = Career(today) }
    return
  }

  if career.read_save(text) is some(newer) {
    @career = newer
  } else if career.salvage(text, today) is some(salvaged) {
    @career = if is_unsaved { salvaged.with_best_of(@career.records) } else { salvaged }
    @damage = :game
  } else {
    @damage = :scores(is_playing_on: true)
  }
}

// If the tab's save went through, it needn't be read back, and won't be taken for another's.
pub fn WorkingCopy.note_save(edit self, stored: Text?) {
  claim @career == old @career
  claim if stored == json.encode(@career) { @stored == stored } else { identical(self, old self) }

  if stored != json.encode(@career) { return }
  @stored = stored
  @is_own = true
  @damage = none
}

// Returns false if the request is refused.
pub fn WorkingCopy.handle(edit self, request: Request, seen: Game) -> Bool {
  @career.handle(request, seen)
}
