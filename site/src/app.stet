import icons { Icon }
import widgets/shortcuts
import widgets/toasts
import widgets/tooltips
import ./commands
import ./selection
import ./session
import ./sound
import ./views/cabinet { Cabinet }
import ./views/controls { Controls, Totals }
import ./views/desktop { Desktop }
import ./views/memo { Memo }
import ./views/standings { Standings }
import ./views/tray { Tray }
import ./views/welcome { Handbook }

type Panel = cabinet | handbook

var panel: Panel? = none
var listener = shortcuts.Listener()

fn press(event: KeyEvent) {
  // Holding a key down would otherwise draw the whole deck.
  if event.repeat { return }
  order = @listener.press(event, commands.all) else return
  match order {
    :draw => session.draw()
    :expedite => selection.open_choice()
    :stamp => session.stamp()
    :put_back => if selection.is_choosing { selection.close_choice() } else { selection.put_back() }
    :take_back => session.take_back()
    :new_game => @panel = :cabinet
    :help => @panel = :handbook
  }
}

view Page() {
  <main class="office light" on.keydown={press(event)}>
    <Header/>
    <div class="desk-area"><Desktop/></div>
    <div class="counter">
      if session.damage is some(damage) {
        <p class="alert warning" role="alert">
          if damage == :game {
            "Your saved game couldn't be read, but your best scores were kept."
          } else {
            "Your saved game and best scores couldn't be read."
          }
          if damage == :scores(is_playing_on: true) {
            " Play goes on with this tab's game and scores,"
          } else {
            " Playing starts afresh,"
          }
          " and this browser keeps a copy of the old save."
        </p>
      }
      <Totals/>
      <Controls/>
      <Tray/>
      <Memo/>
      <Standings/>
    </div>
    if @panel == :cabinet { <Cabinet on.close={@panel = none}/> }
    if @panel == :handbook { <Handbook on.close={@panel = none}/> }
    <toasts.ToastList/>
    <tooltips.Tooltips/>
  </main>
}

view Header() {
  <header>
    <h1>"Permit Office Patience"</h1>
    <Tool
      label="Take back"
      icon={icons.undo_2}
      disabled={not session.can_take_back}
      on.click={session.take_back()}
    />
    <Tool
      label={if sound.is_muted { "Turn sound on" } else { "Turn sound off" }}
      icon={if sound.is_muted { icons.volume_x } else { icons.volume_2 }}
      on.click={sound.toggle()}
    />
    <Tool label="New game" icon={icons.folder_open} on.click={@panel = :cabinet}/>
    <Tool label="How to play" icon={icons.circle_question_mark} on.click={@panel = :handbook}/>
  </header>
}

view Tool(label: Str, icon: icons.Drawing, ...button) {
  <button class="ghost icon small" aria-label={label} data-tip={label} ...>
    <Icon name={icon}/>
  </button>
}
