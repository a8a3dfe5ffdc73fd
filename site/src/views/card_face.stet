// What's printed on a card.
import icons { Icon }
import ../rules/cards { Permit }
import ../rules/circles { Paper, grants }
import ./emblem { Emblem }

// A demand is pending if the only papers that grant it are held up themselves.
type State = met | pending | missing

fn state_of(demand: Permit, papers: [Paper]) -> State {
  if grants(circles.largest(papers), demand) { return :met }
  if grants(papers, demand) { :pending } else { :missing }
}

// `beside` has the papers that may meet this one's demands.
pub view CardFace(paper: Paper, beside: [Paper]) {
  card = paper.card

  <span class="face" class.last-day={paper.is_expiring()}>
    <span class="grant" style.background-color={emblem.color(card.grant)}>
      <Emblem permit={card.grant}/>
      <span><b>{card.grant.label}</b><small>"Permit"</small></span>
    </span>
    <span class="demands">
      for demand in card.demands {
        <Demand permit={demand} state={state_of(demand, beside)}/>
      }
    </span>
    <span class="term">
      <b>{time_left(paper)}</b>
      <span class="pips">
        for day in 0..card.term { <span class.left={day < paper.days_left()}></span> }
      </span>
    </span>
  </span>
}

view Demand(permit: Permit, state: State) {
  <span class="demand {state.name}" style.color={emblem.color(permit)}>
    <i>"needs"</i>
    <Emblem permit={permit}/>
    <b>{permit.label}</b>
    <span class="box">
      if state == :met { <Icon name={icons.check}/> }
      if state == :pending { <Icon name={icons.hourglass}/> }
    </span>
  </span>
}

fn time_left(paper: Paper) -> Text {
  if paper.is_expiring() { "Last day" } else { "{paper.days_left()} days" }
}

// The same, for a screen reader.
pub fn describe(paper: Paper, beside: [Paper]) -> Text {
  demands = paper.card.demands.map(demand => {
    state = state_of(demand, beside)
    if state == :met { "{demand.label}" } else { "{demand.label} ({state.name})" }
  })

  "{paper.card.grant.label} Permit, needs {demands.join(" and ")}, {time_left(paper)}"
}
