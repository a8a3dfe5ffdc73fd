// The filing cabinet, for starting another game and looking at past ones.
import extra/data_table
import widgets/dialog
import ../rules/cards { FileNumber }
import ../session

pub view Cabinet(on.close) {
  var typed: FileNumber? = none

  fn open(file: FileNumber) {
    if session.open(file) { on.close() }
  }

  <dialog.Dialog aria-label="New game" on.close={on.close()}>
    <h2 tabindex="-1" autofocus>"The filing cabinet"</h2>
    <p>
      "A file is one order of the deck. Give a friend its number, and they'll get the same cards."
    </p>
    if session.current.day > 0 and not session.current.is_over() {
      <p class="alert warning">
        "Opening a file abandons your game, which is on day {session.current.day}."
      </p>
    }
    <div class="row">
      <button on.click={open(session.todays_file())}>"Today's file"</button>
      <button on.click={open(session.random_file())}>"A random file"</button>
      <button on.click={open(session.file)}>"This file again"</button>
    </div>
    <form class="by-number" on.submit={if @typed is some(file) { open(file) }}>
      <label for="file-number">"File number"</label>
      // The browser's own complaint would cover this if it were below the field.
      <small id="file-range">"File numbers run from 1 to 99999999."</small>
      <input
        id="file-number"
        aria-describedby="file-range"
        inputmode="numeric"
        required
        value={edit @typed}
      />
      <button>"Open"</button>
    </form>
    <h3>"Your best scores"</h3>
    <Records/>
    <footer><button on.click={on.close()}>"Back to the desk"</button></footer>
  </dialog.Dialog>
}

view Records() {
  live columns = [
    data_table.column("file", "File", width: 96),
    data_table.column("largest_circle", "Circle", width: 84, numeric: true),
    data_table.column("score", "Points", width: 92, numeric: true),
  ]
  live table = data_table.table(
    session.records,
    record => "{record.file}",
    @columns,
    default_sort: "-score",
    is_paged: false,
  )

  <data_table.Table
    table={@table}
    label="Your best scores"
    empty="Finish a file, and it will be kept here."
    cards={false}
    style.max-height="14rem"
  >
    view cell(record, field) {
      if field == "score" {
        "{record.score.with_commas()}"
      } else {
        "{@table.cell_text(record, field)}"
      }
    }
  </data_table.Table>
}
