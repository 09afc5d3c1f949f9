import ./banter { remark }
import ./bike { Bike }
import ./fairness { Opinion, opinion, worst_opinion }
import ./fixtures { finale_with, race_with, ride_of }
import ./ledger { Ledger }
import ./players { Player, Style, ridden_by }
import ./results { place_of }
import ./riders { seconds_of }
import ./riding { is_player_done, is_race_over, ridden_until }

// Only this file can fill in a Ride, so it does that for fixtures.tests.
pub fn ride_from_parts(take race: Race, take roles: List<Role>) -> Ride {
  require roles.size == rider_count

  Ride { race, roles }
}

fn seconds_led(ride: Ride, rider: Rider) -> F64 { seconds_of(ride.race.ledger.ticks_led(rider)) }

fn expect_shared_work(seed: Seed) {
  var player = Player(:fair)
  before_sprint = player.ride(
    Ride(seed),
    now => companions.any(rider => now.role(rider) == :sprinting) or is_race_over(now),
  )

  // Nobody swings off once the sprint has begun, so its 20 seconds or so may all go to one rider.
  expect Rider.all.all(rider => seconds_led(before_sprint, rider) < 36.0)

  ride = player.ride(before_sprint, is_race_over)
  first_turns = ride.race.ledger.turns[..5].map(turn => turn.rider)
  expect first_turns == [:anouk, :chiara, :you, :dawit, :bram]
  expect ride.race.fates.all(fate => fate is :finished(_))
  expect Rider.all.all(rider => seconds_led(ride, rider) > 15.0)
}

test "five who share the work take turns in order and stay away" (seed: Seed) {
  expect_shared_work(seed)
}

// On roads 1007 and 2065 one rider leads for most of the sprint, and 20124 has the most uneven
// shares before it.
test "a long sprint from the front isn't a failure to share" {
  expect_shared_work(each(1007, 2065, 20_124))
}

test "left to themselves, the riders are in shelter for most of the way" (seed: Seed) {
  var ride = Ride(seed), sheltered = 0
  for _ in 0..5000 {
    ride.tick(none)
    sheltered += Rider.all.count(rider => ride.race.air(rider).shelter > 70)
  }

  // At any moment one of the five is leading, and often another is dropping back.
  expect sheltered > 5000 * 5 / 2
}

fn expect_martyrdom(seed: Seed) {
  var player = Player(:martyr)
  spent = player.ride(Ride(seed), is_player_done)
  expect spent.race.bike(:you).legs < 0.1

  ride = player.ride(spent, is_race_over)
  expect companions.all(rider => seconds_led(ride, rider) < seconds_led(ride, :you))
}

test "a player who never swings off does the most work, and ends with empty legs" (seed: Seed) {
  expect_martyrdom(seed)
}

test "that holds for one who's caught early, and then rests while the others ride on" {
  expect_martyrdom(14_683)
}

data Sample { is_in_gutter: Bool, shelter: Int }

// Where the player is on each tick that they spend following in a crosswind, once the companions
// have had time to form an opinion. In a plain headwind neither edge is any worse than the middle.
fn crosswind_samples(style: Style, seed: Seed) -> List<Sample> {
  var ride = ridden_by(style, seed, seconds: 65.0), player = Player(style), samples = List<Sample>()
  for _ in 0..2000 {
    input = player.input(ride)
    ride.tick(input)
    cross = ride.race.wind(:you).cross
    if cross.abs() < 4.0 or input.pedaling == :easing or ride.race.leader() == Rider.you {
      continue
    }

    is_in_gutter = ride.race.bike(:you).across * cross.sign() > 2.7
    samples.push(Sample { is_in_gutter, shelter: ride.race.air(:you).shelter })
  }

  samples
}

// One road may have hardly any crosswind in those 40 seconds, so this takes three in a row.
fn expect_squeeze(first: Seed) {
  seeds: List<Seed> = List.filled_by(3, i => (first + i - 1) % 99_999 + 1)
  shirker = seeds.flat_map(seed => crosswind_samples(:shirker, seed))
  worker = seeds.flat_map(seed => crosswind_samples(:fair, seed))
  expect shirker.count(sample => sample.is_in_gutter) * 100 > shirker.size * 40
  expect worker.count(sample => sample.is_in_gutter) * 100 < worker.size * 20
  expect shirker.sum(sample => sample.shelter) / shirker.size
    < worker.sum(sample => sample.shelter) / worker.size
}

test "a shirker is squeezed into the lee gutter, and a worker isn't" (seed: Seed) {
  set_time_limit(2m)
  expect_squeeze(seed)
}

// The worker never follows in a crosswind on road 600, and on 1877 only while coming to the front.
test "the squeeze still shows when one of the roads has little crosswind" {
  expect_squeeze(each(600, 1877))
}

fn reputation(ride: Ride) -> Opinion { worst_opinion(ride.race.ledger, companions, :you) }

// The ledger when a companion first stops helping the fair player, if one does before the finale.
fn falling_out(seed: Seed) -> Ledger? {
  var player = Player(:fair)
  ride = player.ride(
    Ride(seed),
    now => reputation(now) == :fed_up or now.race.meters_to_go(:you) <= 300.0,
  )
  if reputation(ride) == :fed_up { ride.race.ledger } else { none }
}

// On this one road of them all, the scripted player loses the wheel in a gust and so misses a turn.
const road_of_the_missed_turn = 51_719

test "a player who takes every turn never has a companion stop helping" (seed: Seed) {
  expect (falling_out(seed) is none) == (seed != road_of_the_missed_turn)
}

test "a player who misses a turn is judged by the record, however willing they were" {
  ledger = falling_out(road_of_the_missed_turn) else panic("Anouk gets fed up")
  expect ledger.turns.count(turn => turn.rider == :you) == 2
  expect ledger.turns.count(turn => turn.rider == :anouk) == 4
}

fn expect_forgiveness(seed: Seed) {
  shirked = ridden_by(:shirker, seed, seconds: 50.0)
  expect reputation(shirked) == :fed_up

  var penitent = Player(:penitent)
  ride = penitent.ride(shirked, now => now.race.seconds() >= 90.0 or reputation(now) == :content)
  expect reputation(ride) == :content
}

test "a shirker who goes to the front for long enough is forgiven" (seed: Seed) {
  expect_forgiveness(seed)
}

test "a rider who swings off in the gutter doesn't trap the one behind" { expect_forgiveness(343) }

// On road 18 a rider once swung off across the line, on 5170 one was pinned behind the player, and
// on 99999 one took the player's place. On 8109, 10154 and 12566, two who were dropping back walled
// in the next leader.
test "the rotation keeps its order through awkward changeovers" {
  turns =
    ridden_by(:fair, each(18, 5170, 99_999, 8109, 10_154, 12_566), seconds: 100.0).race.ledger.turns
  for i in 5..turns.size { expect turns[i].rider == turns[i - 5].rider }
}

// Two who were dropping back once rode abreast in front of the line for half a minute.
test "riders who swing off together don't block the road" {
  turns = ridden_by(:martyr, 16_619).race.ledger.turns
  expect turns.all(turn => turn.rider == :you or seconds_of(turn.ticks) < 13.0)
}

test "the same road and the same keys make the same race" {
  expect ridden_by(:fair, 5) == ridden_by(:fair, 5)
}

type Presses = List<(i8, player.Pedaling)> where 1 <= it.size <= 30

test "whatever the player does, the race ends and every tick is credited" (
  seed: Seed,
  presses: Presses,
) {
  var ride = Ride(seed), contested_ticks = 0
  while not ride.race.is_over() {
    (steer, pedaling) = presses[ride.race.ticks / 40 % presses.size]
    if not ride.race.is_won() { contested_ticks += 1 }
    ride.tick(Input { steer: F64(steer), pedaling })
    expect ride.race.seconds() < 240.0
    expect ride.race.bikes.all(bike => bike.across.abs() <= 3.1 and 0.0 <= bike.legs <= 1.0)
  }

  expect Rider.all.sum(rider => ride.race.ledger.ticks_led(rider)) == contested_ticks
}

test "a player who shares the work and times the sprint wins on some roads, but not on most" {
  races = List.filled_by(20, i => ridden_by(:fair, i + 1).race)
  expect 2 <= races.count(race => place_of(race, :you) == 1) <= 10
}

fn opinions(race: Race) -> List<Opinion> {
  companions.flat_map(judge => Rider.all.map(rider => opinion(race.ledger, judge, rider)))
}

test "from the last 310 m to the end of a race, no opinion changes and no remark begins" (
  seed: Seed,
  style: Style,
) {
  var player = Player(style)
  var ride = player.ride(
    Ride(seed),
    now => not (now.race.leader() is some(leader) and now.race.bike(leader).along <= 1290.0),
  )

  settled = opinions(ride.race)
  while not ride.race.is_over() {
    said = remark(ride.race)
    ride.tick(player.input(ride))
    expect opinions(ride.race) == settled
    expect remark(ride.race) is none or remark(ride.race) == said
  }
}

const far_back = Bike { along: 1400.0, across: 0.0, speed: 10.0 }

// The player is sprinting at 14 m/s, and is 1.5 m behind Dawit, who's doing 8.
fn closing_on_dawit(along: F64) -> Ride {
  (you, dawit) =
    (Bike { along, across: 0.0, speed: 14.0 }, Bike { along: along + 1.5, across: 0.0, speed: 8.0 })
  ride_of(finale_with([you, far_back, far_back, far_back, dawit]))
}

test "a rider who has finished doesn't hold up the player, but still shelters them" {
  var ride = closing_on_dawit(1599.0)
  expect ride.race.air(:you).shelter > 0
  while ride.race.is_racing(:you) {
    ride.tick(Input { pedaling: :sprinting })
    expect ride.race.bike(:you).speed >= 14.0 and ride.race.bike(:you).across.abs() < 0.01
  }
}

test "one who's still racing does" {
  var ride = closing_on_dawit(1499.0)
  ride.tick(Input { pedaling: :sprinting })
  expect ride.race.bike(:you).speed == 8.0
}

// Where the player crosses the line, having sprinted beside Bram, with Dawit this far along.
fn player_across_with_dawit_at(along: F64) -> F64 {
  you = Bike { along: 1596.7, across: 0.7, speed: 14.0 }
  bram = Bike { along: 1597.0, across: 0.1, speed: 14.0 }
  dawit = Bike { along, across: 0.0, speed: 8.0 }
  start = ride_of(finale_with([you, far_back, bram, far_back, dawit]))
  ridden_until(start, is_player_done, _ => Input { pedaling: :sprinting }).race.bike(:you).across
}

test "a rider who has finished doesn't make a companion swerve into the player" {
  // The wind is from the left, so his shelter can only leave the player further to the left.
  expect 0.7 <= player_across_with_dawit_at(1600.1) <= player_across_with_dawit_at(1700.0)
}

// In decimeters, short of the line or past it, and across the road.
type FromLine = Int where 1 <= it <= 35
type Across = Int where -8 <= it <= 8
type Near = (FromLine, Across)

fn bike_near_line(place: Near, side: F64, speed: F64) -> Bike {
  Bike { along: 1600.0 + side * F64(place.0) / 10.0, across: F64(place.1) / 10.0, speed }
}

test "a rider who has finished makes no difference to the others, except by their wake" (
  you: Near,
  bram: Near,
  dawit: Near,
  pedaling: player.Pedaling,
) {
  racers = [bike_near_line(you, -1.0, 14.0), far_back, bike_near_line(bram, -1.0, 13.0), far_back]
  var near = ride_of(finale_with(racers + [bike_near_line(dawit, 1.0, 8.0)]))
  var gone = ride_of(finale_with(racers + [Bike { ..far_back, along: 1700.0 }]))
  out_of_wake = [Rider.you, :bram].filter(rider => near.race.air(rider) == gone.race.air(rider))
  near.tick(Input { pedaling })
  gone.tick(Input { pedaling })
  for rider in out_of_wake { expect near.race.bike(rider) == gone.race.bike(rider) }
}

// Anouk is this far straight upwind of the player, and Bram is 1 m ahead and 2.5 m to the side.
fn wheel_with_anouk_ahead(gap: F64) -> Rider? {
  felt = race_with([(50.0, 0.0); 5], Ledger()).felt_wind(:you)
  anouk = (50.0 + gap, -gap * F64(felt.cross) / F64(felt.head))
  places = [(50.0, 0.0), anouk, (51.0, -2.5), (30.0, 0.0), (20.0, 0.0)]
  ride_of(race_with(places, Ledger())).wheel_for_player()
}

// Her wake gives 60% at 4.18 m.
test wheel_with_anouk_ahead {
  2.1  => some(Rider.anouk)
  4.18 => some(Rider.anouk)
  4.19 => some(Rider.bram)
  8.0  => some(Rider.bram)
}

test "of two who shelter the player equally, the nearer has the ring" {
  felt = race_with([(50.0, 0.0); 5], Ledger()).felt_wind(:you)
  (anouk, bram, nearer) = each((2.2, 1.6, Rider.bram), (1.6, 2.2, Rider.anouk))
  upwind = [anouk, bram].map(gap => (50.0 + gap, -gap * F64(felt.cross) / F64(felt.head)))
  race = race_with([(50.0, 0.0), upwind[0], upwind[1], (51.0, -2.5), (20.0, 0.0)], Ledger())
  expect ride_of(race).wheel_for_player() == nearer
}

// How far behind the pack is when the turns stop, if everyone has shared the work.
fn gap_before_sprint(seed: Seed) -> F64 {
  var player = Player(:fair)
  player.ride(Ride(seed), now => now.race.are_opinions_settled()).race.seconds_clear(:you)
}

test "the pack closes to about 4 seconds before the sprint" {
  gaps = List.filled_by(20, i => gap_before_sprint(i + 1))
  expect (gaps.sum() / 20.0).is_near(4.0, 0.5) and gaps.all(gap => gap.is_near(4.0, 1.5))
}
