// Your Turn in Front: a bicycle race about shelter, and about who has paid for it.
import widgets/shortcuts
import ./controls
import ./finish { Finish }
import ./game
import ./hud { Hud }
import ./menu { Menu, Paused }
import ./stage { Stage }

type Shortcut = pause

const commands = [
  shortcuts.Command { id: Shortcut.pause, label: "Pause", keys: "escape" },
  shortcuts.Command { id: Shortcut.pause, label: "Pause", keys: "p" },
]

var listener = shortcuts.Listener()

fn press(event: KeyEvent) {
  if not game.is_riding { return }
  if @listener.press(event, commands) is some(:pause) { game.pause() }

  // These belong to the browser, and on a Mac their letters are never reported as let go.
  if event.ctrl or event.meta or event.alt { return }
  control = controls.control_for(event.code) else return
  event.prevent_default()
  controls.hold(event.code, control)
}

view Page() {
  <main
    class="dark"
    tabindex="-1"
    on.keydown={press(event)}
    on.keyup={controls.release(event.code)}
  >
    <Stage/>
    if game.is_riding { <Hud/> }
    match game.phase {
      :menu => <Menu/>
      :countdown(seconds) => <p class="countdown" role="timer">{seconds.ceil().to_fixed(0)}</p>
      :racing => {}
      :finished(race) => <Finish race={race}/>
    }
    if game.is_paused { <Paused/> }
  </main>
}
