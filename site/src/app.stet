import icons { Icon }
import widgets/tooltips
import ./session
import ./views/controls { Controls, Totals }
import ./views/desktop { Desktop }
import ./views/memo { Memo }
import ./views/standings { Standings }
import ./views/tray { Tray }
import ./views/welcome { Handbook }

var shows_handbook = false

view Page() {
  <main class="office light">
    <header>
      <h1>"Permit Office Patience"</h1>
      <Tool
        label="Take back"
        icon={icons.undo_2}
        disabled={not session.can_take_back}
        on.click={session.take_back()}
      />
      <Tool
        label="How to play"
        icon={icons.circle_question_mark}
        on.click={@shows_handbook = true}
      />
    </header>
    <div class="desk-area"><Desktop/></div>
    <div class="counter">
      <Totals/>
      <Controls/>
      <Tray/>
      <Memo/>
      <Standings/>
    </div>
    if @shows_handbook { <Handbook on.close={@shows_handbook = false}/> }
    <tooltips.Tooltips/>
  </main>
}

view Tool(label: Str, icon: icons.Drawing, ...button) {
  <button class="ghost icon small" aria-label={label} data-tip={label} ...>
    <Icon name={icon}/>
  </button>
}
