// What's printed on a card.
import icons { Icon }
import ../rules/circles { Paper, grants }
import ./emblem { Emblem }

// A demand is ticked if one of the papers in `beside` grants it.
pub view CardFace(paper: Paper, beside: [Paper]) {
  card = paper.card

  <span class="face" class.last-day={paper.days_left() == 1}>
    <span class="grant" style.background-color={emblem.color(card.grant)}>
      <Emblem permit={card.grant}/>
      <span><b>{card.grant.label}</b><small>"Permit"</small></span>
    </span>
    <span class="demands">
      for demand in card.demands {
        <span class="demand" class.met={grants(beside, demand)} style.color={emblem.color(demand)}>
          <i>"needs"</i>
          <Emblem permit={demand}/>
          <b>{demand.label}</b>
          <span class="box">
            if grants(beside, demand) { <Icon name={icons.check}/> }
          </span>
        </span>
      }
    </span>
    <span class="term">
      <b>{time_left(paper)}</b>
      <span class="pips">
        for day in 0..card.term { <span class.left={day < paper.days_left()}></span> }
      </span>
    </span>
  </span>
}

fn time_left(paper: Paper) -> Text {
  if paper.days_left() == 1 { "Last day" } else { "{paper.days_left()} days" }
}

// The same, for a screen reader.
pub fn describe(paper: Paper, beside: [Paper]) -> Text {
  demands = paper.card.demands.map(demand => if grants(beside, demand) {
    "{demand.label}"
  } else {
    "{demand.label} (missing)"
  })

  "{paper.card.grant.label} Permit, needs {demands.join(" and ")}, {time_left(paper)}"
}
