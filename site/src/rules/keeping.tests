import ./fixtures { after_dawits_sprint, close_stages, ended, fates_of, tour_of }
import ./riders { Rider }
import ./standings { stage_points }

test "a tour reads back as it was, if it's under way" {
  tour = after_dawits_sprint(42)
  expect read_kept(json.encode(tour)) == tour
  for counted in 0..=3 {
    expect (read_kept(json.encode(tour_of(close_stages()[..counted]))) is none)
      == (counted is 0 | 3)
  }
}

test "a damaged tour isn't read" {
  (good, bad) = each(
    (`"first_road":42`, `"first_road":0`),
    (`"place":5`, `"place":6`),
    (`{"place":1,"has_finished":true},`, ""),
    (`"rider":"bram"`, `"rider":"eddy"`),
    (`"judged":1525`, `"judged":1526`),
    (`"judged":1525`, `"judged":-1`),
    (`"ticks":1525`, `"ticks":9223372036854775807`),
    ("]}]}", ""),
  )
  text = json.encode(after_dawits_sprint(42))
  expect text.contains(good) and read_kept(text.replace(good, bad)) is none
}

test "nor is nonsense" {
  expect read_kept(each("", "null", "\{}", "[]", "cobbles")) is none
}

test "nor is a tour of four stages" {
  (start, some(rest)) =
    json.encode(after_dawits_sprint(42)).cut_text(`"stages":[`) else panic("it has stages")
  stage = rest[..rest.size - 2]
  for count in [2, 4] {
    text = start + `"stages":[` + List.filled(count, stage).join(",") + "]}"
    expect (read_kept(text) is none) == (count == 4)
  }
}

fn next_stage(tour: Tour, order: List<List<Rider>>) -> Race {
  start = tour.next_ride().race
  ended(start, fates_of(order), start.ledger)
}

test "a player who's 4th in one tab, and afterward wins in another, has 2 points" {
  tour = after_dawits_sprint(42)
  fourth = next_stage(tour, [[:anouk], [:bram], [:chiara], [:you]])
  kept = counted(tour, fourth, tour) else panic("the first ride counts")
  expect counted(tour, next_stage(tour, [[:you]]), kept) is none
  expect stage_points(kept, :you) == [10, 2] and is_still_to_count(kept, kept)
}

type Tab = Int where 0 <= it <= 2
type Step = begin(Tab) | resume(Tab) | ride(Tab)

// The model numbers the tours as they're begun, and lists each stage that has counted.
test "whatever three tabs do, each tour's stages count once each, and in order" (
  steps: List<Step>,
) {
  var tabs: List<(Int, Tour)?> = [none, none, none], kept: (Int, Tour)? = none
  var stages = List<(Int, Int)>(), discarded = List<Int>()
  for number, step in steps {
    match step {
      :begin(tab) => {
        if kept.take() is some((old_number, _)) { discarded.push(old_number) }
        tabs[tab] = (number, Tour("{number}", 42))
      }
      :resume(tab) => if kept is not none { tabs[tab] = kept }
      :ride(tab) => {
        (id, tour) = tabs[tab] else continue
        if tour.is_over() { continue }
        is_next = stages.count(((other, _)) => other == id) == tour.stages.size
        is_replaced = discarded.has(id) or (kept is some((other, _)) and other != id)
        next = counted(tour, next_stage(tour, [[:you]]), kept.map(it => it.1))
        expect (next is not none) == (is_next and not is_replaced)
        if next is some(now) {
          stages.push((id, now.stages.size))
          tabs[tab] = (id, now)
          kept = to_keep(now).map(it => (id, it))
        }
      }
    }
  }

  expect Set.of(stages).size == stages.size
}
