// One tab's copy of the save. It's ahead of the stored text while storage is full, and behind it
// once another tab has saved.
import json
import ./cards { FileNumber }
import ./career { Career, Request }
import ./game { Game }

// The part of the stored text that can't be read. Without its scores, none of it is used.
pub type Damage = game | scores

pub type WorkingCopy {
  pub readonly career: Career,
  pub readonly stored: Text? = none,  // What was in storage when the tab last looked.
  pub readonly damage: Damage? = none,
}
  // Damage is always reported, and nothing else is.
  claim (@damage is not none) == (@stored is some(text) and json.try_decode<Career>(text) is none)

pub fn WorkingCopy.new(stored: Text?, today: FileNumber) -> WorkingCopy {
  var opened = WorkingCopy { career: Career(today) }
  opened.catch_up(stored, today, is_unsaved: false)
  opened
}

// Takes in what's stored now. `is_unsaved` says that the tab's own last save failed.
pub fn WorkingCopy.catch_up(edit self, stored: Text?, today: FileNumber, is_unsaved: Bool) {
  claim @stored == stored

  // Unsaved moves stand until something else is stored, and a save that can be read always wins.
  claim if stored == old @stored { identical(self, old self) }
  claim if stored != old @stored and stored is some(text) and @damage is none {
    json.try_decode<Career>(text) == @career
  }

  // Damage to the game alone costs no best score, whether it's in the text or still unsaved.
  claim if stored != old @stored and stored is some(text) and @damage is not none {
    if career.salvage(text, today) is some(salvaged) {
      @damage == :game
        and @career.keeps(salvaged.records)
        and (not is_unsaved or @career.keeps(old @career.records))
    } else {
      @damage == :scores and @career == old @career
    }
  }

  if stored == @stored { return }
  @stored = stored
  @damage = none
  text = stored else {
    // Storage may have been cleared to make room for this very game.
    if not is_unsaved { @career = Career(today) }
    return
  }

  if json.try_decode<Career>(text) is some(newer) {
    @career = newer
  } else if career.salvage(text, today) is some(salvaged) {
    @career = if is_unsaved { salvaged.with_best_of(@career.records) } else { salvaged }
    @damage = :game
  } else {
    @damage = :scores
  }
}

// Returns false if the request is refused.
pub fn WorkingCopy.handle(edit self, request: Request, seen: Game) -> Bool {
  @career.handle(request, seen)
}
