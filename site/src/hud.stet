// The figures around the edge of the picture while the player is riding.
import icons { Icon }
import ./canvas { PackCamera }
import ./game
import ./pads { Pads }
import ./rules/fairness { Opinion, opinion }
import ./rules/help { grudge }
import ./rules/riders { Rider, seconds_of }
import ./rules/road { race_length }
import ./rules/shelter { FeltWind }
import ./rules/tour { stage_count }
import ./sound
import ./tap { TapButton }

pub view Hud() {
  <div class="hud">
    <figure class="rear"><PackCamera/><figcaption>"The pack"</figcaption></figure>
    <Progress/>
    <div class="buttons">
      <TapButton
        class="icon"
        aria-label="Sound"
        aria-pressed={sound.is_on}
        on.press={sound.toggle()}
      >
        if sound.is_on { <Icon name={icons.volume_2}/> } else { <Icon name={icons.volume_x}/> }
      </TapButton>
      <TapButton class="icon" aria-label="Pause" on.press={game.pause()}>
        <Icon name={icons.pause}/>
      </TapButton>
    </div>
    <Turns/>
    <p class="plate coach {game.advice.tone.name}" role="status">{game.advice.words}</p>
    // It's empty, but the camera in canvas.stet fits the race into whatever width hud.css gives it.
    <div class="clearing"></div>
    <Gauges/>
    <Pads/>
  </div>
}

fn percent_of_race(along: F64) -> F64 {
  (along / race_length * 100.0).clamp(0.0, 100.0).round_to(1)
}

view Progress() {
  live to_go = game.ride.race.meters_to_go(:you).ceil().to_int_clamped()
  live gap = game.ride.race.seconds_clear(:you)

  <section class="plate progress" aria-label="The race">
    <p class="gap" class.close={@gap < 2.0}>
      "Pack " <strong>"{@gap.to_fixed(1)} s"</strong> " behind"
    </p>
    <p class="to-go"><strong>"{@to_go.with_commas()} m"</strong> " to go"</p>
    <div class="way">
      if game.tour is some(tour) {
        <p class="kicker stage">"Stage {tour.next_stage()} of {stage_count}"</p>
      }
      <div class="route" aria-hidden="true">
        <span class="pack" style.width="{percent_of_race(game.ride.race.pack.along)}%"></span>
        <span class="you" style.left="{percent_of_race(game.ride.race.bike(:you).along)}%"></span>
      </div>
    </div>
  </section>
}

table mood(thinks: Opinion) -> Str {
  :content => "Happy"
  :wary    => "Wary"
  :fed_up  => "Fed up"
}

// The ledger as it stands, and what each companion makes of the player's part in it and of each
// other's.
view Turns() {
  live ledger = game.ride.race.ledger
  live leader = game.ride.race.leader()
  live longest = max(Rider.all.map(rider => @ledger.ticks_led_or_carried(rider)).max() else 0, 500)

  <section class="plate turns" aria-label="Time in front">
    <h3 class="kicker">"Time in front"</h3>
    if game.tour is some(tour) and tour.next_stage() > 1 {
      <p class="carried">"Carried time + this stage"</p>
    }
    <ul>
      for rider in Rider.all {
        ticks = @ledger.ticks_led_or_carried(rider)
        <li class.leading={@leader == rider} style.--rider={rider.color}>
          <span class="name">{rider.label}</span>
          <span class="seconds">"{seconds_of(ticks).floor().to_fixed(0)} s"</span>
          <span class="bar"><span style.width="{ticks * 100 / @longest}%"></span></span>
          if rider != :you {
            <Mood thinks={opinion(@ledger, rider, :you)}/>
            <span class="grudge">
              if grudge(game.ride.race, rider) is some(shirker) {
                <span>"Fed up with {shirker.label}"</span>
              }
            </span>
          }
        </li>
      }
    </ul>
  </section>
}

pub view Mood(thinks: Opinion) {
  <span class="mood {thinks.name}"><Face thinks={thinks}/><span>{mood(thinks)}</span></span>
}

view Face(thinks: Opinion) {
  match thinks {
    :content => <Icon name={icons.smile}/>
    :wary => <Icon name={icons.meh}/>
    :fed_up => <Icon name={icons.angry}/>
  }
}

view Gauges() {
  live bike = game.ride.race.bike(:you)
  live air = game.ride.race.air(:you)

  <section class="plate gauges" aria-label="Your bike">
    <WindDial wind={@air.felt}/>
    <Gauge label="Shelter" percent={@air.shelter} is_low={false}/>
    <Gauge
      label="Legs"
      percent={(@bike.legs * 100.0).round().to_int_clamped()}
      is_low={@bike.legs < 0.2}
    />
    <p class="speed">
      <span>"{(@bike.speed * 3.6).to_fixed(0)} km/h"</span>
      <span>"{((@bike.watts / 10.0).round() * 10.0).to_fixed(0)} W"</span>
    </p>
  </section>
}

view Gauge(label: Literal, percent: Int, is_low: Bool) {
  <p class="gauge {label}" class.low={is_low}>
    <span>{label}</span>
    <strong>"{percent}%"</strong>
    <span class="bar"><span style.width="{percent}%"></span></span>
  </p>
}

// The arrow points the way that the wind blows past the rider, who faces the top of the dial.
view WindDial(wind: FeltWind) {
  live degrees = F64(wind.cross).atan2(F64(wind.head)).to_degrees().round().to_int_clamped()
  live side = if @degrees > 0 { "left" } else { "right" }

  <figure class="dial">
    <svg
      viewBox="-30 -30 60 60"
      role="img"
      aria-label="The wind is {@degrees.abs()}° from the {@side}"
    >
      <circle r="28"/>
      <path class="ahead" d="M 0 -28 V -22 M 0 28 V 22"/>
      <path class="arrow" transform="rotate({-@degrees})" d="M 0 -18 V 18 M -8 9 L 0 18 L 8 9"/>
    </svg>
    <figcaption>"Wind"</figcaption>
  </figure>
}
