import ./ledger { ledger_of }
import ./riders { companions }

fn anouk_after_leading(ticks: Int) -> Opinion {
  opinion(ledger_of([(:you, 100), (:anouk, 100 + ticks)]), :anouk, :you)
}

test anouk_after_leading {
  -50 => :content
  500 => :content
  501 => :wary
  700 => :wary
  701 => :fed_up
}

test "each companion judges by their own work and their own patience" {
  ledger = ledger_of([(:anouk, 750), (:bram, 750), (:chiara, 400)])
  expect companions.map(judge => opinion(ledger, judge, :you))
    == [:fed_up, :wary, :content, :content]
  expect standing(ledger, companions, :you) == :fed_up
  expect standing(ledger, [:bram, :chiara], :you) == :wary
  expect standing(ledger, companions, :chiara) == :content
  expect standing(ledger, [], :you) == :content
}

test "a turn at the front wins a companion back" {
  expect opinion(ledger_of([(:anouk, 800), (:you, 300)]), :anouk, :you) == :content
}
