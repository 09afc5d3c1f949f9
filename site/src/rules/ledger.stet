// The record of who has been at the front, which is all that the riders remember of each other.
import ./riders { Rider, rider_count }

// An unbroken spell at the front. Of its ticks, `judged` are the ones that sway opinions.
pub data Turn { rider: Rider, ticks: Int, judged: Int } where ticks > 0 and 0 <= judged <= ticks

// Each rider's judged ticks from the earlier stages of a tour, in the order of `Rider.all`.
pub type Carried = List<Int> where it.size == rider_count and it.all(ticks => ticks >= 0)

pub const nothing_carried: Carried = [0, 0, 0, 0, 0]

// What's carried was credited in another race, so it's no part of `turns` or `ticks`.
pub type Ledger {
  pub readonly carried: Carried,
  pub readonly turns: List<Turn> = [],
  pub readonly ticks: Int = 0,
}
  // Every tick that has been recorded is in exactly one turn.
  claim @turns.sum(turn => turn.ticks) == @ticks
  // A turn isn't over until somebody else leads.
  claim every i in 1..@turns.size { @turns[i - 1].rider != @turns[i].rider }

pub fn Ledger.new(carried: Carried = nothing_carried) -> Ledger { Ledger { carried } }

pub fn Ledger.ticks_carried(self, rider: Rider) -> Int { @carried[Int(rider)] }

// In this race alone, with the sprint.
pub fn Ledger.ticks_led(self, rider: Rider) -> Int {
  claim result >= 0
  claim result == @turns.filter(turn => turn.rider == rider).sum(turn => turn.ticks)

  @turns.sum(turn => if turn.rider == rider { turn.ticks } else { 0 })
}

// The part of `ticks_led` that sways opinions.
pub fn Ledger.ticks_judged(self, rider: Rider) -> Int {
  claim 0 <= result <= @ticks_led(rider)

  @turns.sum(turn => if turn.rider == rider { turn.judged } else { 0 })
}

// What "Time in front" shows, which in a tour includes the earlier stages.
pub fn Ledger.ticks_led_or_carried(self, rider: Rider) -> Int {
  claim result == @carried[Int(rider)] + @ticks_led(rider)

  @ticks_carried(rider) + @ticks_led(rider)
}

pub fn Ledger.all_ticks_led_or_carried(self) -> Int {
  claim result == Rider.all.sum(rider => @ticks_carried(rider)) + @ticks

  proof totals_add_up(self)
  Rider.all.sum(rider => @ticks_led_or_carried(rider))
}

// All that opinions go by. A tick counts the same, whichever stage it was in.
pub fn Ledger.ticks_remembered(self, rider: Rider) -> Int {
  claim result == @carried[Int(rider)] + @ticks_judged(rider)

  @ticks_carried(rider) + @ticks_judged(rider)
}

// This is 0 while their turn is going on, and none if they haven't led in this race.
pub fn Ledger.ticks_since_led(self, rider: Rider) -> Int? {
  latest = try @turns.find_last_where(turn => turn.rider == rider)
  @turns[latest + 1..].sum(turn => turn.ticks)
}

// Records one more tick, with `leader` at the front.
pub fn Ledger.credit(edit self, leader: Rider, is_judged: Bool) {
  claim @ticks == old @ticks + 1 and @carried == old @carried
  claim every rider: Rider {
    @ticks_led(rider) == (old self).ticks_led(rider) + (if rider == leader { 1 } else { 0 })
  }

  claim every rider: Rider {
    @ticks_judged(rider)
      == (old self).ticks_judged(rider) + (if rider == leader and is_judged { 1 } else { 0 })
  }

  // The tick goes on the end, and the turns before it stay as they were.
  claim @turns.last()?.rider == leader
  claim old @turns.size <= @turns.size <= old @turns.size + 1
  claim @turns[..@turns.size - 1] == (old @turns)[..@turns.size - 1]

  claim @is_a_tick_on_from(old self, is_judged)

  @add(Turn { rider: leader, ticks: 1, judged: if is_judged { 1 } else { 0 } })
}

// Puts a spell on the end, as part of the last turn if that was the same rider's.
fn Ledger.add(edit self, spell: Turn) {
  claim every rider: Rider {
    led_in(@turns, rider)
      == led_in(old @turns, rider) + (if rider == spell.rider { spell.ticks } else { 0 })
  }

  claim every rider: Rider {
    judged_in(@turns, rider)
      == judged_in(old @turns, rider) + (if rider == spell.rider { spell.judged } else { 0 })
  }

  @ticks += spell.ticks
  if @turns.last() is some(turn) and turn.rider == spell.rider {
    @turns[@turns.size - 1] = Turn {
      ..turn,
      ticks: turn.ticks + spell.ticks,
      judged: turn.judged + spell.judged,
    }
  } else {
    @turns.push(spell)
  }
}

// The ledger of these turns, one after another.
pub fn Ledger.of_turns(turns: [Turn]) -> Ledger {
  claim result.ticks == turns.sum(turn => turn.ticks) and result.carried == nothing_carried
  claim every rider: Rider { led_in(result.turns, rider) == led_in(turns, rider) }
  claim every rider: Rider { judged_in(result.turns, rider) == judged_in(turns, rider) }

  var ledger = Ledger()
  for at, next in turns {
    invariant every rider: Rider { led_in(ledger.turns, rider) == led_in(turns[..at], rider) }
    invariant every rider: Rider {
      judged_in(ledger.turns, rider) == judged_in(turns[..at], rider)
    }

    ledger.add(next)
  }

  ledger
}

pub spec fn led_in(turns: [Turn], rider: Rider) -> Int {
  turns.sum(turn => if turn.rider == rider { turn.ticks } else { 0 })
}

pub spec fn judged_in(turns: [Turn], rider: Rider) -> Int {
  turns.sum(turn => if turn.rider == rider { turn.judged } else { 0 })
}

// Whether a turn of `rider`'s is going on, or ended at most so many ticks ago.
pub spec fn Ledger.has_led_within(self, rider: Rider, ticks: Int) -> Bool {
  any i, turn in @turns {
    turn.rider == rider and @turns[i + 1..].sum(it => it.ticks) <= ticks
  }
}

// Whether this is `earlier` with one more tick, in its last turn or in a new one.
pub spec fn Ledger.is_a_tick_on_from(self, earlier: Ledger, is_judged: Bool) -> Bool {
  turn = @turns.last() else return false
  judged = if is_judged { 1 } else { 0 }
  if @turns[..@turns.size - 1] == earlier.turns { return turn.ticks == 1 and turn.judged == judged }
  was = earlier.turns.last() else return false
  @turns[..@turns.size - 1] == earlier.turns[..earlier.turns.size - 1]
    and (turn.rider, turn.ticks, turn.judged) == (was.rider, was.ticks + 1, was.judged + judged)
}

// The riders' totals add up to the time recorded, so no tick is lost and none is counted twice.
pub proof fn totals_add_up(ledger: Ledger) {
  claim ledger.ticks_led(:you)
      + ledger.ticks_led(:anouk)
      + ledger.ticks_led(:bram)
      + ledger.ticks_led(:chiara)
      + ledger.ticks_led(:dawit)
    == ledger.ticks
}
