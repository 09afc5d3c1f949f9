// The placings, a tour's standings, and the chart of who really did the work.
import fields
import extra/data_table
import ./game
import ./hud { Mood }
import ./kept
import ./rules/ledger { Ledger }
import ./rules/race { Race }
import ./rules/report { headline, ordinal, outcome, verdict }
import ./rules/results { finishing_order, percent_led, place_of, timeline, workers }
import ./rules/riders { Rider, rider_count, seconds_of }
import ./rules/standings {
  opinion_now, place_in_tour, stage_points, standings_order, total_points, tour_headline,
}
import ./rules/tour { Tour, stage_count }

// The focus goes to the panel and not to a button, which a Space that's still held would press.
pub view Finish(race: Race) {
  <section class="panel finish" aria-label="Results" tabindex="-1" autofocus>
    <header>
      <p class="kicker">
        "Road {race.road.seed}"
        if game.tries.number > 1 {
          " · " <span class="try">"Try {game.tries.number} at the finish"</span>
        }
      </p>
      <h2>{headline(race)}</h2>
      <p class="verdict">{verdict(race)}</p>
    </header>
    <Placings race={race}/>
    <Work ledger={race.ledger}/>
    <footer class="row">
      if game.tour is some(tour) {
        <button class="primary" on.click={game.open_standings(tour)}>"Standings"</button>
      } else {
        <button class="primary" on.click={game.start(race.road.seed)}>"Ride it again"</button>
        <button on.click={game.start(game.another_road())}>"Try another road"</button>
        <button class="ghost" on.click={game.open_menu(race.road.seed)}>"Menu"</button>
      }
      if game.can_go_back {
        <button class="go-back" on.click={game.ride_finish_again()}>"Ride the finish again"</button>
      }
    </footer>
  </section>
}

data PlacingsRow { place: Text, rider: Rider, time: Text }
PlacingsRow is fields.Fields

fn placings_rows(race: Race) -> List<PlacingsRow> {
  finishing_order(race).map(rider => PlacingsRow {
    place: ordinal(place_of(race, rider)),
    rider,
    time: outcome(race, rider),
  })
}

view Placings(race: Race) {
  live columns = [
    data_table.column("place", "Place", sortable: false),
    data_table.column("rider", "Rider", sortable: false),
    data_table.column("time", "Time", sortable: false, numeric: true),
  ]
  live table = data_table.table(placings_rows(race), row => row.rider.name, @columns)

  <data_table.Table table={@table} label="Placings" cards={false} class="placings">
    view cell(row, field) {
      match field {
        "place" => "{row.place}"
        "rider" => <Name rider={row.rider}/>
        else => "{row.time}"
      }
    }
  </data_table.Table>
}

view Name(rider: Rider) {
  <span class="name {rider.name}" style.--rider={rider.color}>{rider.label}</span>
}

pub view Standings(tour: Tour) {
  <section class="panel finish standings" aria-label="Standings" tabindex="-1" autofocus>
    <header>
      <p class="kicker">"Tour from road {tour.first_road} · after stage {tour.stages.size}"</p>
      <h2>{tour_headline(tour)}</h2>
      if not kept.is_saved {
        <p class="unsaved" role="status">
          "This tour isn't being saved, so it lasts only until this page closes."
        </p>
      }
    </header>
    <Points tour={tour}/>
    if tour.is_over() { <Work ledger={tour.ledger()} is_whole_tour={true}/> }
    <footer class="row">
      if tour.is_over() {
        <button class="primary" on.click={game.start_tour(game.another_road())}>
          "Another tour"
        </button>
      } else {
        <button class="primary" on.click={game.start_stage(tour)}>
          "Start stage {tour.next_stage()}"
        </button>
      }
      <button class="ghost" on.click={game.open_menu(game.road_number)}>"Menu"</button>
    </footer>
  </section>
}

pub view TourMovedOn(was_riding: Bool) {
  live heading = if was_riding { "This ride didn't count" } else { "The tour has moved on" }

  <section class="panel finish" aria-label={@heading} tabindex="-1" autofocus>
    <header>
      <h2>{@heading}</h2>
      <p class="verdict">
        "Another tab has already counted this stage, or replaced the tour. That stands."
      </p>
    </header>
    <footer class="row">
      <button class="primary" on.click={game.open_menu(game.road_number)}>"Menu"</button>
    </footer>
  </section>
}

data StandingsRow {
  place: Text,
  rider: Rider,
  stage_1: Text,
  stage_2: Text,
  stage_3: Text,
  total: Int,
}

StandingsRow is fields.Fields

fn standings_row(tour: Tour, rider: Rider) -> StandingsRow {
  scored = stage_points(tour, rider)
  cells = List.filled_by(stage_count, i => scored.get(i).map(points => "{points}") else "–")
  StandingsRow {
    place: ordinal(place_in_tour(tour, rider)),
    rider,
    stage_1: cells[0],
    stage_2: cells[1],
    stage_3: cells[2],
    total: total_points(tour, rider),
  }
}

view Points(tour: Tour) {
  live columns = [
    data_table.column("place", "Place", sortable: false),
    data_table.column("rider", "Rider", sortable: false),
    data_table.column("stage_1", "Stage 1", sortable: false, numeric: true),
    data_table.column("stage_2", "Stage 2", sortable: false, numeric: true),
    data_table.column("stage_3", "Stage 3", sortable: false, numeric: true),
    data_table.column("total", "Total", sortable: false),
    data_table.column("mood", "Thinks of you", has_data: false),
  ]
  live rows = standings_order(tour).map(rider => standings_row(tour, rider))
  live table = data_table.table(@rows, row => row.rider.name, @columns)

  <data_table.Table table={@table} label="Points" cards={false} class="placings points">
    view cell(row, field) {
      match field {
        "rider" => <Name rider={row.rider}/>
        "total" => <strong>"{row.total}"</strong>
        "mood" => if row.rider != :you { <Mood thinks={opinion_now(tour, row.rider)}/> }
        else => "{@table.cell_text(row, field)}"
      }
    }
  </data_table.Table>
}

view Work(ledger: Ledger, is_whole_tour: Bool = false) {
  // The bars are scaled to the longest, which is never shorter than an equal share.
  live longest = F64(max(ledger.ticks_led(workers(ledger)[0]), 1))
  live equal_share = F64(ledger.ticks) / F64(rider_count) / @longest * 100.0

  <figure class="work">
    <figcaption>
      <h3>"Who really did the work"</h3>
      <span class="legend">"An equal share"</span>
      if is_whole_tour {
        <span class="scope">"Over all three stages, sprints included"</span>
      }
    </figcaption>
    <ol>
      for rider in workers(ledger) {
        ticks = ledger.ticks_led(rider)
        <li style.--rider={rider.color}>
          <span class="name">{rider.label}</span>
          <span class="lane">
            <span class="led" style.width="{F64(ticks) / @longest * 100.0}%"></span>
            <span class="equal" style.left="{@equal_share}%"></span>
          </span>
          <span class="seconds">"{seconds_of(ticks).to_fixed(1)} s"</span>
          <span class="percent">"{percent_led(ledger, rider)}%"</span>
        </li>
      }
    </ol>
    <Timeline ledger={ledger}/>
  </figure>
}

// The player's turns stand taller than the rest.
view Timeline(ledger: Ledger) {
  <svg
    class="timeline"
    viewBox="0 0 {ledger.ticks} 10"
    preserveAspectRatio="none"
    role="img"
    aria-label="In front, in order: {ledger.turns.map(turn => turn.rider.label).join(", ")}"
  >
    for spell in timeline(ledger) key spell.start {
      top = if spell.rider == :you { 0 } else { 4 }
      <rect x={spell.start} y={top} width={spell.ticks} height={10 - top} fill={spell.rider.color}/>
    }
  </svg>
  <p class="axis">
    <span>"Start"</span><span>"Who was in front, turn by turn"</span><span>"End"</span>
  </p>
}
