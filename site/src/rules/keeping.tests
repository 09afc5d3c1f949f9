import ./standings { close_stages, tour_of }
import ./tour { after_dawits_sprint }

test "a tour reads back as it was, if it's under way" {
  tour = after_dawits_sprint(42)
  expect read_kept(json.encode(tour)) == tour
  for counted in 0..=3 {
    expect (read_kept(json.encode(tour_of(close_stages()[..counted]))) is none)
      == (counted is 0 | 3)
  }
}

test "a damaged tour isn't read" {
  (good, bad) = each(
    (`"first_road":42`, `"first_road":0`),
    (`"place":5`, `"place":6`),
    (`{"place":1,"has_finished":true},`, ""),
    (`"rider":"bram"`, `"rider":"eddy"`),
    (`"judged":1525`, `"judged":1526`),
    (`"judged":1525`, `"judged":-1`),
    (`"ticks":1525`, `"ticks":9223372036854775807`),
    ("]}]}", ""),
  )
  text = json.encode(after_dawits_sprint(42))
  expect text.contains(good) and read_kept(text.replace(good, bad)) is none
}

test "nor is nonsense" {
  expect read_kept(each("", "null", "\{}", "[]", "cobbles")) is none
}

test "nor is a tour of four stages" {
  (start, some(rest)) =
    json.encode(after_dawits_sprint(42)).cut_text(`"stages":[`) else panic("it has stages")
  stage = rest[..rest.size - 2]
  for count in [2, 4] {
    text = start + `"stages":[` + List.filled(count, stage).join(",") + "]}"
    expect (read_kept(text) is none) == (count == 4)
  }
}
