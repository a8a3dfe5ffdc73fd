// Cards on their way off the desk. These are only for show.
import ../effects { Departure }
import ../rules/circles { Paper, payout }
import ../rules/links
import ./card_face { CardFace }
import ./layout { Shape }
import ./seal { Seal }
import ./tape { Tape }

pub view LeavingCard(paper: Paper, departure: Departure) {
  <div class="leaving {departure.fate.name}" aria-hidden="true">
    <CardFace paper={paper} beside={departure.papers}/>
    if departure.fate != :shredded { <span class="imprint">{departure.fate.name}</span> }
  </div>
}

// The tape is pulled tight, and the seal comes down on the knot.
pub view Approval(papers: [Paper], shape: Shape) {
  <div class="approval" aria-hidden="true">
    <div class="knot"><Tape links={links.between(papers)} shape={shape}/></div>
    <div class="verdict">
      <Seal size={papers.size}/>
      <b>{seal.verdict(papers.size)}</b>
      <strong>"+{payout(papers.size)}"</strong>
    </div>
  </div>
}
