// The night: a count for each station, then the problems, and then where each train stands.
import extra/term_ui as ui
import extra/tui { Style }
import ./night { Problem }
import ./review { Review }
import ./styles
import ./timetable { Station }
import ./wording

type Line = heading(Text) | station(Size) | problem(Problem) | train(Size)

// Returns the train to show in the grid, if the user has just chosen one.
pub fn show(review: Review, edit selected: Size) -> Size? {
  lines = list_lines(review)
  selected = ui.list("night", lines.size, selected, at => show_line(review, lines[at]))
  if not ui.is_pressed(:enter) { return none }
  match lines[selected] {
    :train(train) | :problem(:no_siding(train) | :not_inspected(train)) => train
    :heading(_) | :station(_) | :problem(:no_train(_)) => none
  }
}

fn list_lines(review: Review) -> List<Line> {
  stations = review.plan.day.stations
  var lines = List<Line>()
  lines.push(:heading(columns("Station", "In sidings", "Inspected", "Departures", "Siding space")))
  for at in 0..stations.size { lines.push(:station(at)) }

  lines.extend([
    :heading(" "),
    :heading(if review.problems.is_empty() { "No problems" } else { "Problems" }),
  ])
  for problem in review.problems { lines.push(:problem(problem)) }

  lines.extend([:heading(" "), :heading("Trains")])
  for station in stations {
    for train, stabled in review.night.trains {
      if stabled.station == station.code { lines.push(:train(train)) }
    }
  }

  lines
}

fn columns(station: Str, trains: Str, inspected: Str, departures: Str, space: Str) -> Text {
  "{station.pad_end(8)} {trains.pad_end(12)} {inspected.pad_end(12)} {departures.pad_end(12)} {space}"
}

fn show_line(review: Review, line: Line) {
  (day, tonight) = (review.plan.day.value, review.night)
  match line {
    :heading(text) => ui.label(text, style: styles.strong)
    :station(at) => show_station(review, day.stations[at])
    :problem(problem) => ui.label("! {wording.problem(day, tonight, problem)}", style: styles.bad)
    :train(at) => {
      train = day.trains[at]
      ui.label("{train.name.pad_end(8)} {train.cars} cars · {wording.night_of(day, tonight, at)}")
    }
  }
}

// How many of those that need something have it.
type Tally { served: Size = 0, needed: Size = 0 }

fn Tally.add(edit self, is_served: Bool) {
  @needed += 1
  if is_served { @served += 1 }
}

fn Tally.is_short(self) -> Bool { @served < @needed }

fn Tally.text(self) -> Text {
  if @needed == 0 { "-" } else { "{@served} of {@needed}{if @is_short() { "!" } else { "" }}" }
}

fn show_station(review: Review, station: Station) {
  var stabled = Tally {}, inspected = Tally {}, departures = Tally {}
  for at, train in review.night.trains {
    if train.station != station.code { continue }
    stabled.add(review.night.has_siding(at))
    if train.inspection is not :not_due { inspected.add(train.inspection is :booked) }
  }

  for at, trip in review.plan.day.tomorrow {
    if trip.from == station.code { departures.add(review.night.train_for(at) is not none) }
  }

  var space = station.sidings.map(group => "{group.count}x{group.cars}").join(" ")
  if space.is_empty() { space.add("none") }
  if station.inspections > 0 { space.add(" · can inspect {station.inspections}") }
  is_short = stabled.is_short() or inspected.is_short() or departures.is_short()
  style: Style = if is_short { styles.bad } else { styles.plain }
  ui.label(
    columns(station.code, stabled.text(), inspected.text(), departures.text(), space),
    style: style,
  )
}
