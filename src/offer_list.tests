import ./desk as desks { Desk, page_down, page_up }
import ./drawn_day { DrawnDay }
import ./plain_day
import ./row_notation { plan_on }
import ./timetable { Cars, Distance }

test "a short terminal pages through both nights and all five faults of an exchange" {
  trips = List.filled_by(6, at => {
    hour = (6 + at).zero_pad(2)
    "{201 + at},KYN,{hour}:00,TNA,{hour}:40"
  })

  train: (Cars, Distance) = (12, 100)
  day = plain_day.day("6x12", List.filled(6, train), trips.map(trip => trip[..]), tomorrow: [])
  var desk = Desk.on(plan_on(day, "201 202 203 204 205 206"), (80, each(8..=24)))
  _ = desk.press("x")
  for key in [page_down, page_up] {
    seen = desk.paged_lines(key)
    for start in ["R1 now", "R1 after", "R2 now", "R2 after"] {
      expect seen.any(line => line.starts_with(start))
    }

    for trip in 202..=206 {
      expect seen.has("Carries over: {trip} leaves from KYN, but R2 is at TNA")
    }
  }
}

// With six rows, each of the dialogs has room for one line of its preview.
type Rows = Int where 6 <= it <= 24

test "at any height, PgDn and PgUp each show all that a tall terminal does" (
  drawn: DrawnDay,
  rows: Rows,
) {
  set_time_limit(120s)
  for keys in ["x", "X", "r", "r47:59", "R"] {
    var tall = Desk.on(drawn.plan(), (80, 24)), short = Desk.on(drawn.plan(), (80, rows))
    _ = tall.press(keys)
    _ = short.press(keys)
    wanted = tall.paged_lines()
    for key in [page_down, page_up] {
      // A scroll bar may wrap the end of a long line.
      seen = short.paged_lines(key)
      for line in wanted {
        expect seen.any(shown => shown.contains(line.first_bytes(60)))
      }
    }
  }
}

// The text of a screen that has just these lines, after this key.
fn page_after(edit session: ui.Session, key: Str, lines: [Text]) -> Text {
  session.send_keys(key)
  frame = session.render((edit provider) => with ui.View = edit provider {
    scroll("lines", () => for line in lines { ui.text(line) })
  })

  frame.text()
}

type WordCount = Size where 1 <= it <= 8
type WordCounts = List<WordCount> where it.size <= 5

test "paging shows every word of lines that wrap" (counts: WordCounts, rows: WordCount) {
  words = List.filled_by(counts.size, at => List.filled_by(counts[at], word => "w{at}.{word}"))
  lines = words.map(line => line.join(" "))
  var session = ui.Session.new((12, rows))
  for key in [page_down, page_up] {
    var seen = page_after(edit session, "", lines)
    for _ in 0..counts.sum() { seen.add(page_after(edit session, key, lines)) }
    expect words.all(line => line.all(word => seen.contains(word)))
  }
}

test "PgDn moves by four lines, if that many are in view" {
  lines = List.filled_by(20, at => "line {at}")
  var session = ui.Session.new((12, each(4, 5, 11)))
  expect page_after(edit session, page_down, lines).starts_with("line 4")
}
