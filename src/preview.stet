// What a change would do to the night, for the dialogs that offer one.
import extra/term_ui as ui
import ./night { Night, Problem }
import ./plan { Plan }
import ./review { Review }
import ./styles
import ./wording

const max_scroll_rows = 4

// The plan and the night as they would be after the change.
pub data Preview { plan: Plan, night: Night, problems: List<Problem> }

pub fn Preview.new(take plan: Plan) -> Preview {
  night = Night.new(plan)
  Preview { problems: night.problems(plan.day.value), night, plan }
}

pub fn Preview.show_night(self, before: Review, train: Size) {
  day = @plan.day.value
  name = day.trains[train].name
  ui.text("{name} now    {wording.night_of(day, before.night, train)}", style: styles.muted)
  ui.text("{name} after  {wording.night_of(day, @night, train)}")
}

pub fn Preview.show_problems(self, before: Review) {
  day = @plan.day.value

  // Problems are compared by their words, since those name the station too.
  had = before.problems.map(problem => wording.problem(day, before.night, problem))
  has = @problems.map(problem => wording.problem(day, @night, problem))
  for problem in has.filter(text => not had.has(text)) {
    ui.text("Causes: {problem}", style: styles.bad)
  }

  for problem in had.filter(text => not has.has(text)) {
    ui.text("Solves: {problem}", style: styles.good)
  }

  if had == has {
    ui.text("It solves no problem tonight, and causes none.", style: styles.muted)
  }
}

// A preview and the refusals can be of any length, so they wrap, and PgUp and PgDn scroll them.
// Under a new name, they start at the top.
pub fn scroll(name: Str, lines: fn()) {
  // With the default height, a short terminal would leave this no row at all.
  ui.with_size(height: :auto, (_, rows_in_view) => {
    step = min(rows_in_view, max_scroll_rows)
    ui.intercept_keys(event => {
      match event {
        :key(:page_up, :plain) => ui.scroll_by(name, -step)
        :key(:page_down, :plain) => ui.scroll_by(name, step)
        else => return false
      }

      true
    })

    ui.scroll(name, takes_focus: false, lines)
  })
}
