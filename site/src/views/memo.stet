// The fine print of the card that was drawn last.
import ../session
import ../words/fine_print

pub view Memo() {
  <section class="sheet memo">
    if session.current.last_drawn() is some(card) {
      <h2>"The fine print" <small>"Form {card.id + 1}-B"</small></h2>
      <p>{fine_print.of(card)}</p>
    } else {
      <h2>"The fine print"</h2>
      <p>"No permit shall be issued without a permit. Thank you for your patience."</p>
    }
  </section>
}
