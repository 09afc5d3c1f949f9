// The first screen, and the dialogs for a pause and for discarding a tour.
import icons { Icon }
import widgets/dialog
import ./controls
import ./game
import ./kept
import ./rules/road { Seed }
import ./tap { TapButton }

pub view Menu() {
  var road: Seed? = game.road_number

  fn choose(seed: Seed) {
    @road = seed
    game.open_menu(seed)
  }

  <section class="panel menu">
    <p class="kicker">"Five riders · 1.6 km · one crosswind"</p>
    <h1>"Your Turn " <em>"in Front"</em></h1>
    <p class="lede">
      "You're in the breakaway, and the pack is closing. You need the other four to stay away, and you need to beat them at the line."
    </p>
    <ul class="lessons">
      <li>
        <Icon name={icons.wind}/>
        <p>
          <strong>"Find the shelter."</strong>
          " It trails behind each rider, and a crosswind blows it to one side."
        </p>
      </li>
      <li>
        <Icon name={icons.timer}/>
        <p>
          <strong>"Take your turn."</strong>
          " The others count every second. Shirk, and they'll ride you into the gutter."
        </p>
      </li>
      <li>
        <Icon name={icons.zap}/>
        <p><strong>"Save something."</strong> " What's left in your legs is your sprint."</p>
      </li>
    </ul>
    <Keys/>
    <form on.submit={if @road is some(seed) { game.start(seed) }}>
      <button class="primary" autofocus disabled={@road is none}>"Start the race"</button>
      <label>
        "Road"
        <input
          inputmode="numeric"
          value={edit @road}
          on.change={if @road is some(seed) { choose(seed) }}
        />
      </label>
      <button
        type="button"
        class="icon"
        aria-label="Another road"
        on.click={choose(game.another_road())}
      >
        <Icon name={icons.dices}/>
      </button>
    </form>
    <div class="tours">
      if kept.tour is not none {
        <button class="continue" on.click={game.continue_tour()}>"Continue the tour"</button>
      }
      <button disabled={@road is none} on.click={if @road is some(seed) { game.start_tour(seed) }}>
        "Start a tour"
      </button>
    </div>
    if @road is none {
      <p role="alert" class="warning">"Pick a road from 1 to 99999."</p>
    }
  </section>
}

view Keys() {
  <dl class="keys">
    <div><dt><kbd>"←"</kbd><kbd>"→"</kbd></dt><dd>"Steer"</dd></div>
    <div><dt><kbd>"↑"</kbd></dt><dd>"Pedal harder"</dd></div>
    <div><dt><kbd>"↓"</kbd></dt><dd>"Ease off"</dd></div>
    <div><dt><kbd>"Space"</kbd></dt><dd>"Sprint"</dd></div>
  </dl>
}

// A key that's pressed in a dialog never leaves it, so this passes each one on.
pub view Paused(on.key: KeyEvent) {
  <dialog.Dialog
    class="paused"
    aria-label="Paused"
    on.close={game.resume()}
    on.keydown={on.key(event)}
  >
    <h2>"Paused"</h2>
    <Keys/>
    <p class="muted">
      "With nothing held, you keep pace with the wheel in front. P pauses, and M switches the sound."
    </p>
    <div class="row">
      <TapButton class="primary" autofocus on.press={game.resume()}>"Ride on"</TapButton>
      <TapButton on.press={game.start_again()}>"Start again"</TapButton>
      <TapButton on.press={game.open_menu(game.road_number)}>"Give up"</TapButton>
      if game.can_go_back {
        <TapButton class="go-back" on.press={game.ride_finish_again()}>
          "Ride the finish again"
        </TapButton>
      }
    </div>
  </dialog.Dialog>
}

// An Enter that's still held mustn't answer this, and `dialog.confirm` takes no handler for keys.
pub view DiscardTour() {
  <dialog.AlertDialog
    class="question"
    aria-label="Start another tour?"
    on.close={game.answer_proposal(false)}
    on.keydown={controls.mute_repeat(event)}
  >
    <h2>"Start another tour?"</h2>
    <p>"The tour that you haven't finished will be discarded, with its points."</p>
    <div class="row">
      <button class="primary" autofocus on.click={game.answer_proposal(false)}>
        "Keep my tour"
      </button>
      <button on.click={game.answer_proposal(true)}>"Discard it and start"</button>
    </div>
  </dialog.AlertDialog>
}
