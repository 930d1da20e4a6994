// What a change would do to the night, for the dialogs that offer one.
import extra/term_ui as ui
import ./night { Night, Problem }
import ./plan { Plan }
import ./review { Review }
import ./styles
import ./wording

// An exchange or a run that's on offer.
pub trait Change { preview(self, plan: Plan) -> Preview }

// The plan and the night as they would be after the change.
pub data Preview { plan: Plan, night: Night, problems: List<Problem> }

pub fn Preview.new(take plan: Plan) -> Preview {
  night = Night.new(plan)
  Preview { problems: night.problems(plan.day.value), night, plan }
}

pub fn Preview.show_night(self, before: Review, train: Size) {
  day = @plan.day.value
  name = day.trains[train].name
  ui.text("{name} now    {wording.night_of(day, before.night, train)}", style: styles.muted)
  ui.text("{name} after  {wording.night_of(day, @night, train)}")
}

pub fn Preview.show_problems(self, before: Review) {
  day = @plan.day.value

  // Problems are compared by their words, since those name the station too.
  had = before.problems.map(problem => wording.problem(day, before.night, problem))
  has = @problems.map(problem => wording.problem(day, @night, problem))
  for problem in has.filter(text => not had.has(text)) {
    ui.text("Causes: {problem}", style: styles.bad)
  }

  for problem in had.filter(text => not has.has(text)) {
    ui.text("Solves: {problem}", style: styles.good)
  }

  if had == has {
    ui.text("It solves no problem tonight, and causes none.", style: styles.muted)
  }
}
