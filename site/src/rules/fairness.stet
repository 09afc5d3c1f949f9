// What the companions think of each other and of the player. They go by the ledger's carried and
// judged ticks, and nothing else.
import ./ledger { Ledger }
import ./riders { Rider, ticks_per_second }

pub type Opinion = content | wary | fed_up

// How much longer than somebody else a rider will lead before they start to watch that person.
pub table patience_seconds(judge: Rider) -> Int {
  :anouk  => 10
  :bram   => 13
  :chiara => 11
  :dawit  => 12
  :you    => 11
}

// How much longer again they'll lead before they stop helping.
pub const warning_seconds = 4

pub fn opinion(ledger: Ledger, judge: Rider, rider: Rider) -> Opinion {
  spec owed = ledger.ticks_remembered(judge) - ledger.ticks_remembered(rider)

  // Nobody is blamed over a single ordinary turn, and nobody gets away with two long ones.
  claim if owed <= 10 * ticks_per_second { result == :content }
  claim if owed <= 14 * ticks_per_second { result != :fed_up }
  claim if owed > 17 * ticks_per_second { result == :fed_up }

  overdue = ledger.ticks_remembered(judge)
    - ledger.ticks_remembered(rider)
    - patience_seconds(judge) * ticks_per_second
  if overdue > warning_seconds * ticks_per_second {
    :fed_up
  } else if overdue > 0 {
    :wary
  } else {
    :content
  }
}

// The worst that any of `judges` thinks of `rider`.
pub fn worst_opinion(ledger: Ledger, judges: [Rider], rider: Rider) -> Opinion {
  claim (result == :fed_up) == judges.any(judge => opinion(ledger, judge, rider) == :fed_up)
  claim (result == :content) == judges.all(judge => opinion(ledger, judge, rider) == :content)

  if judges.any(judge => opinion(ledger, judge, rider) == :fed_up) { return :fed_up }
  if judges.any(judge => opinion(ledger, judge, rider) == :wary) { return :wary }
  :content
}

// The player gets no favors, and no extra blame: whoever has led for longer is thought of at least
// as well.
pub proof fn work_is_all_that_counts(ledger: Ledger, judge: Rider, worker: Rider, other: Rider) {
  require ledger.ticks_remembered(worker) >= ledger.ticks_remembered(other)

  claim Int(opinion(ledger, judge, worker)) <= Int(opinion(ledger, judge, other))
}
