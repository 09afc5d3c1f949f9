// Your Turn in Front: a bicycle race about shelter, and about who has paid for it.
import widgets/shortcuts
import ./canvas { RaceCanvas }
import ./controls
import ./finish { Finish, Standings, TourMovedOn }
import ./game
import ./hud { Hud }
import ./menu { DiscardTour, Menu, Paused }
import ./sound

type Shortcut = pause | sound

const commands = [
  shortcuts.Command { id: Shortcut.pause, label: "Pause", keys: "escape" },
  shortcuts.Command { id: Shortcut.pause, label: "Pause", keys: "p" },
  shortcuts.Command { id: Shortcut.sound, label: "Sound on or off", keys: "m" },
]

var listener = shortcuts.Listener()

fn press(event: KeyEvent) {
  controls.mute_repeat(event)
  if not game.is_riding { return }
  if event.repeat { return steer_or_pedal(event) }
  match @listener.press(event, commands) {
    some(:pause) => if game.is_paused { game.resume() } else { game.pause() }
    some(:sound) => sound.toggle()
    none => steer_or_pedal(event)
  }
}

fn steer_or_pedal(event: KeyEvent) {
  if game.is_paused { return }

  // These belong to the browser, and on a Mac their letters are never reported as let go.
  if event.ctrl or event.meta or event.alt { return }
  control = controls.control_for(event.code) else return
  event.prevent_default()
  controls.hold(event.code, control)
}

view Page() {
  <main
    class="dark"
    tabindex="-1"
    on.keydown={press(event)}
    on.keyup={controls.release(event.code)}
  >
    <RaceCanvas/>
    if game.is_riding { <Hud/> }
    match game.phase {
      :menu => <Menu/>
      :countdown(_) => <p class="countdown" role="timer">{game.count}</p>
      :racing => {}
      :finished(race) => <Finish race={race}/>
      :standings(tour) => <Standings tour={tour}/>
      :tour_moved_on(was_riding) => <TourMovedOn was_riding={was_riding}/>
    }
    if game.is_paused { <Paused on.key={press(value)}/> }
    if game.proposed_road is not none { <DiscardTour/> }
  </main>
}
