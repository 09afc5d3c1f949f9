// The page's state: which race is on, and the clock that drives it.
import page
import router
import ./controls
import ./kept
import ./rules/bike { tick_seconds }
import ./rules/coach { Advice }
import ./rules/keeping { is_still_to_count }
import ./rules/player { Input }
import ./rules/race { Race }
import ./rules/ride { Ride }
import ./rules/road { Seed }
import ./rules/tour { Tour }
import ./rules/tries { Tries }

// After a longer gap between frames than this, the race slows down and doesn't jump.
const longest_frame_seconds = 0.25
const countdown_seconds = 3.0

// The race behind the menu starts afresh with this many meters to go, so that it never ends.
const menu_restart_meters = 250.0

// Behind the menu, the riders race by themselves. At the finish the picture freezes where the
// player's race ended, and `result` is the race as it went on to end for everyone. A tour has moved
// on when another tab has counted the stage that this one is on, or has replaced the tour.
pub type Phase =
  | menu
  | countdown(seconds: F64)
  | racing
  | finished(result: Race)
  | standings(Tour)
  | tour_moved_on(was_riding: Bool)

pub var phase = Phase.menu
pub var is_paused = false
pub var ride = Ride(first_road())
pub var advice = Advice.sheltered
pub var tries = Tries()

// The tour that `ride` is a stage of. It gains that stage when the results appear.
pub var tour: Tour? = none

// The road of a new tour, while the player is asked whether to discard the kept one for it.
pub var proposed_road: Seed? = none

// The time that has passed since the last tick.
pub var spare_seconds = 0.0

pub live road_number = @ride.race.road.seed
pub live is_riding = @phase is :countdown(_) | :racing
pub live is_frozen = not @is_riding and @phase is not :menu

// A stage has counted once its results appear, and so its finish stands.
pub live can_go_back = @tries.moment is not none and (@is_riding or @tour is none)

// The number that the countdown has got to.
pub live count = if @phase is :countdown(seconds) { seconds.ceil().to_int_clamped() } else { 0 }

fn first_road() -> Seed {
  linked = router.query("road")?.to_int() else 0
  Seed.of(linked) else random_road()
}

fn random_road() -> Seed { 1 + Random.below(9999) }

task keep_road_in_address {
  restart on @road_number

  router.replace("?road={@road_number}")
}

pub fn open_menu(seed: Seed) {
  @ride = Ride(seed)
  @tour = none
  @tries = Tries()
  @phase = :menu
  @is_paused = false
}

pub fn start(seed: Seed) { line_up(Ride(seed), none) }

pub fn start_tour(seed: Seed) {
  kept.look_again()
  if kept.tour is none { start_stage(Tour(page.uuid(), seed)) } else { @proposed_road = seed }
}

pub fn answer_proposal(is_accepted: Bool) {
  seed = @proposed_road.take() else return
  if not is_accepted { return }
  kept.discard()
  start_tour(seed)
}

pub fn start_stage(so_far: Tour) {
  if has_tour_moved_on(so_far) { show_tour_moved_on() } else { line_up(so_far.next_ride(), so_far) }
}

fn has_tour_moved_on(so_far: Tour) -> Bool {
  kept.look_again()
  not is_still_to_count(so_far, kept.tour)
}

fn show_tour_moved_on() {
  @phase = :tour_moved_on(was_riding: @is_riding)
  @is_paused = false
}

pub fn start_again() {
  if @tour is some(so_far) { start_stage(so_far) } else { start(@road_number) }
}

pub fn ride_finish_again() {
  if @tour is some(so_far) and has_tour_moved_on(so_far) { return show_tour_moved_on() }
  count_down(@tries.go_back())
}

fn line_up(take next: Ride, take stage_of: Tour?) {
  @tour = stage_of
  @tries = Tries()
  count_down(next)
}

fn count_down(take next: Ride) {
  @ride = next
  @phase = :countdown(countdown_seconds)
  @is_paused = false
  @advice = coach.advice(@ride, Input {})
  @spare_seconds = 0.0
  controls.release_all()
}

pub fn open_standings(take so_far: Tour) { @phase = :standings(so_far) }

pub fn continue_tour() {
  kept.look_again()
  if kept.tour is some(so_far) { open_standings(so_far) }
}

pub fn another_road() -> Seed {
  loop {
    seed = random_road()
    if seed != @road_number { return seed }
  }
}

// A key that's let go during a pause may never be reported, so this lets go of them all.
pub fn pause() {
  controls.release_all()
  if @is_riding { @is_paused = true }
}

pub fn resume() { @is_paused = false }

task pause_when_left {
  loop {
    await Window.wait_for(["blur", "visibilitychange"])
    pause()
  }
}

pub fn pass_time(frame_seconds: F64) {
  if @is_paused { return }
  seconds = min(frame_seconds, longest_frame_seconds)
  match @phase {
    :countdown(left) => @phase = if left > seconds { :countdown(left - seconds) } else { :racing }
    :finished(_) | :standings(_) | :tour_moved_on(_) => return
    :menu => run_menu_race(seconds)
    :racing => run_players_race(seconds)
  }
}

// Takes the time for one tick out of what's spare, if there's that much.
fn take_tick() -> Bool {
  if @spare_seconds < tick_seconds { return false }
  @spare_seconds -= tick_seconds
  true
}

fn run_menu_race(seconds: F64) {
  @spare_seconds += seconds
  while take_tick() {
    @ride.tick(none)
    if @ride.race.meters_to_go(:you) < menu_restart_meters { @ride = Ride(@road_number) }
  }
}

fn run_players_race(seconds: F64) {
  @spare_seconds += seconds
  while take_tick() {
    @ride.tick(controls.input)
    @tries.watch(@ride)
    @advice = coach.advice_after_tick(@advice, @ride, controls.input)
    if not @ride.race.is_racing(:you) { return end_players_race() }
  }
}

fn end_players_race() {
  @spare_seconds = 0.0
  race = @ride.played_out()
  if @tour is some(so_far) {
    @tour = kept.count(so_far, race)
    if @tour is none {
      @phase = :tour_moved_on(was_riding: true)
      return
    }
  }

  @phase = :finished(race)
}
