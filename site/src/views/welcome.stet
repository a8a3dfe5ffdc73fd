// How to play: a notice for the empty desk, and a handbook that has the details.
import widgets/dialog
import widgets/shortcuts
import ../commands
import ../rules/cards { Card, Permit, deck }
import ../rules/circles { Paper, desk_size, payout }
import ../rules/game { cards_for_a_slip, most_slips }
import ../session
import ./card_face { CardFace }
import ./seal { Seal }

const example = [specimen(:castle, :ghost), specimen(:ghost, :castle)]

fn specimen(grant: Permit, demand: Permit) -> Paper {
  Paper { card: Card { id: Int(grant), grant, demands: [demand], term: 7 }, seat: 0 }
}

pub view Welcome() {
  <article class="notice">
    <p class="issuer">"Department of Circular Affairs"</p>
    <h2>"Every permit requires a permit."</h2>
    <Example/>
    <p>
      <b>"Draw"</b>
      " until some cards meet all of each other's needs, and they light up. "
      <b>"Stamp"</b>
      " that circle, or wait for a bigger one that pays far more. But each draw takes a day, and cards expire. "
      <b>"Expedite"</b>
      " spends a scarce express slip, to send for the permit you need."
    </p>
    <button class="primary" on.click={session.draw()}>"Draw the first card"</button>
  </article>
}

view Example() {
  <div
    class="example"
    role="img"
    aria-label="A Castle Permit needs a Ghost Permit, which needs a Castle Permit"
  >
    <div><CardFace paper={example[0]} beside={example}/></div>
    <svg viewBox="0 0 80 70">
      <path d="M0 35Q40-15 80 35Q40 85 0 35" fill="none" stroke="#e63e30" stroke-width="9"/>
      <path d="M34 2l15 8-15 8 4-8ZM46 52l-15 8 15 8-4-8Z" fill="white" stroke="#45100c"/>
    </svg>
    <div><CardFace paper={example[1]} beside={example}/></div>
  </div>
}

pub view Handbook(on.close) {
  <dialog.Dialog class="handbook" aria-label="How to play" on.close={on.close()}>
    <h2 tabindex="-1" autofocus>"The clerk's handbook"</h2>
    <ol class="rules">
      <li>"Each of the {deck.size} cards grants one permit, and needs one or two others."</li>
      <li>
        "A group can be stamped exactly when every need in it is granted by another card in it. One card can vouch for any number of others."
      </li>
      <li>
        "The largest such group is lit up and tied in red tape. To stamp only part of it, pick those cards first."
      </li>
      <li>
        "A tick marks a need that's met. An hourglass means that the permit is on the desk, but is held up by needs of its own."
      </li>
      <li>
        "Each draw ages every waiting card by one day. A card on its last day expires just before the new one arrives."
      </li>
      <li>
        "The desk holds nine. If there's no room for the next card, stamp a circle or shred a card."
      </li>
      <li>
        "The office closes when there's nothing left to draw or to stamp. Try to beat the other three clerks, who get the same cards."
      </li>
    </ol>
    <h3>"Express slips"</h3>
    <ul class="rules">
      <li>
        "You start with one slip. Each stamp of {cards_for_a_slip} or more cards earns another, unless you already hold {most_slips}. Taking the stamp back takes its slip back too. Unused slips pay nothing."
      </li>
      <li>
        "Whenever you could draw, you can spend a slip to expedite a permit instead. You get the first card in the in-tray that grants it, and the others keep their order. Like any draw, it takes a day and can't be taken back."
      </li>
      <li>
        "Before you choose, you see how many cards of each permit are left, and how large the circle would be. A range, such as 3 to 4, means that it depends on which card comes."
      </li>
      <li>
        "Point at a permit, or Tab to it, and “Would be in” tags each waiting card that's sure to be in the circle, whichever of that permit's cards comes."
      </li>
      <li>"The other clerks get slips by the same rules."</li>
    </ul>
    <h3>"What a circle pays"</h3>
    <ul class="payouts">
      for size in 2..=desk_size { <li><Seal size={size}/><b>"{payout(size)}"</b></li> }
    </ul>
    <details>
      <summary>"Keyboard shortcuts"</summary>
      <shortcuts.Sheet commands={commands.all}/>
    </details>
    <footer><button class="primary" on.click={on.close()}>"Understood"</button></footer>
  </dialog.Dialog>
}
