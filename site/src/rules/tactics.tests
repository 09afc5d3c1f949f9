import ./fixtures { ledger_of, race_with }

// Whether Bram swings off after a turn of so many ticks, when Anouk has led for `owed` more than he
// has in all.
fn bram_swings_off(turn: Int, owed: Int) -> Bool {
  ledger = ledger_of([(:anouk, turn + owed), (:bram, turn)])
  race = race_with([(42.0, 0.0), (48.0, 0.0), (50.0, 0.0), (46.0, 0.0), (44.0, 0.0)], ledger)
  next_role(race, [:anouk, :chiara], :bram, :pulling(race.ticks - turn)) == :dropping_back
}

// He likes a turn of 3.5 seconds and dares to owe 6.5, and nobody stays for more than 13.
test bram_swings_off {
  175, 0   => false
  176, 0   => true
  176, 325 => true
  176, 326 => false
  650, 326 => false
  651, 326 => true
}

test "a leader doesn't swing off with nobody there to come through" {
  places = [(10.0, 0.0), (41.0, 0.0), (50.0, 0.0), (30.0, 0.0), (20.0, 0.0)]
  race = race_with(places, ledger_of([(:bram, 700)]))
  expect next_role(race, [:anouk, :chiara], :bram, :pulling(0)) == :pulling(0)
}

// Bram is 2.1 m behind Anouk, with the player just ahead on his left, where the shelter is.
fn bram_beside_player(player_ticks: Int) -> Controls {
  ledger =
    ledger_of([(:you, player_ticks), (:bram, 900), (:chiara, 900), (:dawit, 900), (:anouk, 900)])
  race = race_with([(48.5, -0.8), (50.0, 0.0), (47.9, -0.2), (30.0, 0.0), (20.0, 0.0)], ledger)
  controls(race, [:anouk], :bram, :following)
}

test "a follower gives way to a worker, but holds the line and edges ahead of a shirker" {
  (fair, unfair) = (bram_beside_player(900), bram_beside_player(0))
  expect fair.speed.is_near(10.0, 1e-9) and unfair.speed.is_near(10.3, 1e-9)
  expect fair.steer > 0.0 and unfair.steer < 0.0
}

test "a follower closes a gap to the wheel, and backs off from one that's too near" {
  (along, speed) = each((44.0, 11.0), (47.4, 10.4), (48.4, 9.6))
  race =
    race_with([(10.0, 0.0), (50.0, 0.0), (along, 0.0), (30.0, 0.0), (20.0, 0.0)], ledger_of([]))
  expect controls(race, [:anouk], :bram, :following).speed.is_near(speed, 1e-9)
}

test "a rider who's dropping back makes way for a new leader who's stuck on their wheel" {
  // Dawit is dropping back too, and is the nearer to Bram. He shuts off Anouk's way by on the left.
  places = [(44.2, -2.0), (48.3, -2.3), (50.0, -2.0), (46.2, -2.1), (48.6, -3.1)]
  race = race_with(places, ledger_of([]))
  expect controls(race, [:anouk, :chiara, :you], :bram, :dropping_back).steer > 1.0
}

test "a rider who carries a debt stays in front for longer" {
  (bram, role) = each((0, Role.pulling(0)), (1, Role.dropping_back))
  ledger = ledger_of([(:bram, 176)], carried: [0, 502, bram, 0, 0])
  race = race_with([(42.0, 0.0), (48.0, 0.0), (50.0, 0.0), (46.0, 0.0), (44.0, 0.0)], ledger)
  expect next_role(race, [:anouk, :chiara], :bram, :pulling(0)) == role
}

test "a tick adds to a debt the same, whether it was carried or led in this stage" (
  earlier: [u8; 5],
  now: [u8; 5],
  other: Rider,
  rider: Rider,
) {
  (before, after) = (earlier.map(it => Int(it) * 4), now.map(it => Int(it) * 4))
  stage = ledger_of(Rider.all.map(it => (it, after[Int(it)])), carried: before)
  single = ledger_of(Rider.all.map(it => (it, before[Int(it)] + after[Int(it)])))
  expect debt(stage, other, rider) == debt(single, other, rider)
}
