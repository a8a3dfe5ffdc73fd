// The clerks at the other counters. They play the same file by the same rules, and see no more than
// the player does, so their scores show how much of the player's was luck.
import ./cards { FileNumber, Permit }
import ./circles { Paper, desk_size, grants }
import ./game { Game, Move }
import ./offers

pub table Clerk | title: Str      | habit: Str {
  hasty         | "Mr. Hastings"  | "stamps at once"
  careful       | "Ms. Prudence"  | "waits while it's safe"
  grand         | "Dr. Grandison" | "holds out for nine"
}

pub data Rival { clerk: Clerk, finished: Game }

pub fn rivals(file: FileNumber) -> List<Rival> {
  Clerk.all.map(clerk => Rival { clerk, finished: clerk.play_through(file) })
}

fn Clerk.play_through(self, file: FileNumber) -> Game {
  var current = Game(cards.shuffled(file))
  while not current.is_over() {
    if not current.play(@choose(current)) { panic("a clerk chose a move that isn't allowed") }
  }

  current
}

fn Clerk.choose(self, current: Game) -> Move {
  if @would_stamp(current) { return Move.stamp_of(current.circle()) }
  if not current.can_draw() { return :shred(least_useful(current).card.id) }
  if worth_a_slip(current) is some(permit) { :expedite(permit) } else { :draw }
}

// A clerk spends a slip only to be sure of a circle that's at least this large.
const circle_worth_a_slip = 7

// On a tie, it's the earliest permit.
fn worth_a_slip(current: Game) -> Permit? {
  var best: Permit? = none, size_to_beat: Int = max(circle_worth_a_slip - 1, current.circle().size)

  // A draw adds only one card, so on most days there's no need to work out the offers.
  if current.desk.lasting().size < size_to_beat { return none }
  for offer in offers.of(current) {
    if offer.sizes is some(sizes) and sizes.least > size_to_beat {
      best = offer.permit
      size_to_beat = sizes.least
    }
  }

  best
}

fn Clerk.would_stamp(self, current: Game) -> Bool {
  size = current.circle().size
  if size == 0 { return false }
  if size == desk_size or current.cards_left() == 0 { return true }

  match self {
    :hasty => true
    :careful => circles.largest(current.desk.lasting()).size < size
    :grand => false
  }
}

// A demand that nothing grants counts against a paper as much as this many days of age.
const days_per_missing_permit = 4

fn least_useful(current: Game) -> Paper {
  (papers, circle) = (current.desk.papers, current.circle())
  worst: read Paper? = papers.min_by(paper => {
    missing = paper.card.demands.count(demand => not grants(papers, demand))
    (circle.has(paper), paper.days_left() - days_per_missing_permit * missing)
  })

  worst else panic("a jammed desk isn't empty")
}

// The player's own standing has no clerk.
pub data Standing { clerk: Clerk?, score: Int, circles: List<Int> }

// Where everyone stands on the day that the player has reached, best first. The player wins a tie.
pub fn standings(current: Game, others: [Rival]) -> List<Standing> {
  var all: List<Standing> = [standing(none, current, current.day)]
  for rival in others { all.push(standing(rival.clerk, rival.finished, current.day)) }
  all.sorted_by(it => -it.score)
}

fn standing(clerk: Clerk?, played: Game, day: Int) -> Standing {
  so_far = played.stampings.filter(stamping => stamping.day <= day)
  Standing {
    clerk,
    score: so_far.sum(it => it.points()),
    circles: so_far.map(it => it.papers.size),
  }
}
