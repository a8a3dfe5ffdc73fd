import icons { Icon }
import widgets/toasts
import widgets/tooltips
import ./session
import ./views/cabinet { Cabinet }
import ./views/controls { Controls, Totals }
import ./views/desktop { Desktop }
import ./views/memo { Memo }
import ./views/standings { Standings }
import ./views/tray { Tray }
import ./views/welcome { Handbook }

type Panel = cabinet | handbook

var panel: Panel? = none

view Page() {
  <main class="office light">
    <header>
      <h1>"Permit Office Patience"</h1>
      <Tool
        label="Take back"
        icon={icons.undo_2}
        disabled={not session.can_take_back}
        on.click={session.take_back()}
      />
      <Tool label="New game" icon={icons.folder_open} on.click={@panel = :cabinet}/>
      <Tool label="How to play" icon={icons.circle_question_mark} on.click={@panel = :handbook}/>
    </header>
    <div class="desk-area"><Desktop/></div>
    <div class="counter">
      <Totals/>
      <Controls/>
      <Tray/>
      <Memo/>
      <Standings/>
    </div>
    if @panel == :cabinet { <Cabinet on.close={@panel = none}/> }
    if @panel == :handbook { <Handbook on.close={@panel = none}/> }
    <toasts.ToastList/>
    <tooltips.Tooltips/>
  </main>
}

view Tool(label: Str, icon: icons.Drawing, ...button) {
  <button class="ghost icon small" aria-label={label} data-tip={label} ...>
    <Icon name={icon}/>
  </button>
}
