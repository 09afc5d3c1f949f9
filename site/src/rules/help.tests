import ./echelon
import ./fixtures { faces, ledger_of, race_with }

// Anouk leads Bram, Chiara and Dawit, with the player last and this far behind her.
fn anouk_leading(player_ticks: Int, player_gap: F64) -> Race {
  ledger =
    ledger_of([(:you, player_ticks), (:bram, 900), (:chiara, 900), (:dawit, 900), (:anouk, 900)])
  race_with([(50.0 - player_gap, 0.0), (50.0, 0.0), (48.0, 0.0), (46.0, 0.0), (44.0, 0.0)], ledger)
}

const behind_anouk: List<Rider> = [:bram, :chiara, :dawit, :you]

test "the leader makes room for a worker, and puts the last wheel in the gutter for a shirker" {
  fair = anouk_leading(900, 8.0)
  step = echelon.stagger(fair.felt_wind(:anouk))
  expect step.abs() > 20
  expect pull(fair, behind_anouk, :anouk) == Pull { across: -2 * step, watts: 400.0 }

  unfair = anouk_leading(0, 8.0)
  squeeze = pull(unfair, behind_anouk, :anouk)
  next_step = echelon.stagger(unfair.felt_wind(:anouk))
  expect squeeze.across + 3 * next_step == 310 * next_step / next_step.abs()
  expect squeeze.watts == 345.0
}

test "a shirker who has been dropped is forgotten" {
  expect shirkers(anouk_leading(0, 8.0), :anouk) == [Rider.you]
  expect shirkers(anouk_leading(0, 20.0), :anouk).is_empty()
}

test "a companion who shirks is treated just as the player would be" {
  ledger = ledger_of([(:you, 900), (:chiara, 900), (:dawit, 900), (:anouk, 900)])
  race = race_with([(48.0, 0.0), (50.0, 0.0), (42.0, 0.0), (46.0, 0.0), (44.0, 0.0)], ledger)
  expect shirkers(race, :anouk) == [Rider.bram]
  expect pull(race, behind_anouk, :anouk) == pull(anouk_leading(0, 8.0), behind_anouk, :anouk)
}

test "nobody follows a shirker, unless the shirker is leading" {
  everyone = behind_anouk + [Rider.anouk]
  expect not worth_following(anouk_leading(0, 3.0), everyone, :dawit).has(:you)
  expect worth_following(anouk_leading(0, -2.0), everyone, :dawit).has(:you)
}

test "a shirker in the middle of the line isn't left the room that was meant for those behind" {
  race = anouk_leading(0, 3.5)
  step = echelon.stagger(race.felt_wind(:anouk))
  line: List<Rider> = [:bram, :dawit]
  expect pull(race, line, :anouk).across + step == 310 * step / step.abs()
}

test "a worker who's up the road doesn't earn a shirker a place behind the leader" {
  // Bram is 10 m clear, and the player is on Anouk's wheel.
  ledger = ledger_of([(:bram, 900), (:chiara, 900), (:dawit, 900), (:anouk, 900)])
  race = race_with([(48.0, 0.0), (50.0, 0.0), (60.0, 0.0), (46.0, 0.0), (44.0, 0.0)], ledger)
  step = echelon.stagger(race.felt_wind(:anouk))
  expect pull(race, [:bram, :chiara, :dawit], :anouk).across == 310 * step / step.abs()
}

test "a companion chases a worker who's up the road, but won't chase for a shirker" {
  expect pull(anouk_leading(900, -10.0), behind_anouk, :anouk).watts == 450.0
  expect pull(anouk_leading(0, -10.0), behind_anouk, :anouk).watts == 345.0
}

// With 350 m to go, Anouk leads the player, Chiara and Dawit, and Bram is this far behind her.
fn with_bram_behind(gap: F64) -> Race {
  ledger = ledger_of([(:bram, 600), (:you, 1210), (:dawit, 1260), (:chiara, 1310), (:anouk, 1325)])
  race_with([1248.0, 1250.0, 1250.0 - gap, 1246.0, 1244.0].map(along => (along, 0.0)), ledger)
}

test "only a companion who's shutting Bram out is fed up with him, whatever they think of the player" {
  race = with_bram_behind(8.0)
  expect faces(race) == [:content, :content, :content, :content]
  expect companions.map(judge => grudge(race, judge)) == [some(Rider.bram), none, none, none]
  expect companions.all(judge => grudge(with_bram_behind(17.0), judge) is none)
}

test "of several shirkers, the first companion is named, and never the player" {
  ledger = ledger_of([(:anouk, 900), (:bram, 900), (:chiara, 100)])
  race = race_with([(48.0, 0.0), (50.0, 0.0), (42.0, 0.0), (44.0, 0.0), (46.0, 0.0)], ledger)
  expect shirkers(race, :anouk) == [:you, :chiara, :dawit] and grudge(race, :anouk) == Rider.chiara
  expect grudge(anouk_leading(0, 8.0), :anouk) is none
}

test "a shirker in an earlier stage is shut out from the start, whoever they are" {
  race = Race(7, carried: [0, 900, 900, 100, 900])
  expect shirkers(race, :anouk) == [:you, :chiara] and grudge(race, :anouk) == Rider.chiara
  expect pull(race, behind_anouk, :anouk).watts == 345.0
}
