import ./desk as desks { Desk, dialog_lines, page_down, page_up }
import ./plain_day
import ./small_day
import ./timetable { Cars, Distance }

// More than any of these days has of one line in a row, so that such a run isn't taken for the end.
const max_repeats = 14

// The lines that the open dialog shows as this key is pressed until it has no effect.
fn lines_seen(edit desk: Desk, key: Str) -> Set<Text> {
  var page = dialog_lines(desk.press("")), seen = Set<Text>(), repeats = 0
  while repeats < max_repeats {
    seen.extend(page)
    next = dialog_lines(desk.press(key))
    repeats = if next == page { repeats + 1 } else { 0 }
    page = next
  }

  seen
}

test "a short terminal pages through both nights and all five faults of an exchange" {
  trips = List.filled_by(6, at => {
    hour = (6 + at).zero_pad(2)
    "{201 + at},KYN,{hour}:00,TNA,{hour}:40"
  })

  train: (Cars, Distance) = (12, 100)
  day = plain_day.day("6x12", List.filled(6, train), trips.map(trip => trip[..]), tomorrow: [])
  var desk = Desk.on(small_day.plan_on(day, "201 202 203 204 205 206"), (80, each(8..=24)))
  _ = desk.press("x")
  for key in [page_down, page_up] {
    seen = lines_seen(edit desk, key)
    for start in ["R1 now", "R1 after", "R2 now", "R2 after"] {
      expect seen.any(line => line.starts_with(start))
    }

    for trip in 202..=206 {
      expect seen.has("Carries over: {trip} leaves from KYN, but R2 is at TNA")
    }
  }
}
