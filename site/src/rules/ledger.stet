// The record of who has been at the front, which is all that the riders remember of each other.
import ./riders { Rider }

// An unbroken spell at the front.
pub data Turn { rider: Rider, ticks: Int } where ticks > 0

pub type Ledger { pub readonly turns: List<Turn> = [], pub readonly ticks: Int = 0 }
  // Every tick that has been recorded is in exactly one turn.
  claim @turns.sum(turn => turn.ticks) == @ticks
  // A turn isn't over until somebody else leads.
  claim every i in 1..@turns.size { @turns[i - 1].rider != @turns[i].rider }

pub fn Ledger.new() -> Ledger { Ledger {} }

pub fn Ledger.ticks_led(self, rider: Rider) -> Int {
  claim result >= 0
  claim result == @turns.filter(turn => turn.rider == rider).sum(turn => turn.ticks)

  @turns.sum(turn => if turn.rider == rider { turn.ticks } else { 0 })
}

// Records one more tick, with `leader` at the front.
pub fn Ledger.credit(edit self, leader: Rider) {
  claim @ticks == old @ticks + 1
  claim every rider: Rider {
    @ticks_led(rider) == (old self).ticks_led(rider) + (if rider == leader { 1 } else { 0 })
  }

  // The tick goes on the end, and the turns before it stay as they were.
  claim @turns.last()?.rider == leader
  claim old @turns.size <= @turns.size <= old @turns.size + 1
  claim @turns[..@turns.size - 1] == (old @turns)[..@turns.size - 1]

  @ticks += 1
  if @turns.last() is some(turn) and turn.rider == leader {
    @turns[@turns.size - 1] = Turn { rider: leader, ticks: turn.ticks + 1 }
  } else {
    @turns.push(Turn { rider: leader, ticks: 1 })
  }
}

// The riders' totals add up to the time recorded, so no tick is lost and none is counted twice.
pub proof fn totals_add_up(ledger: Ledger) {
  claim ledger.ticks_led(:you)
      + ledger.ticks_led(:anouk)
      + ledger.ticks_led(:bram)
      + ledger.ticks_led(:chiara)
      + ledger.ticks_led(:dawit)
    == ledger.ticks
}
