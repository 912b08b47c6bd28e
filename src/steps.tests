// Takes the same steps in a real record and in the plain model, so that a test can compare them.
import ./catalog { Traffic }
import ./estimate { Mark }
import ./model { Model }
import ./record { Correction, Record }
import ./samples { DayNumber, Drill, Run, day, small_school }

// Plain results have a case of their own, so that marks are often shared, and so do passes, so that
// skills often become ready. `position` picks one of the marks so far, and so its session.
pub type Step =
  | marked(Run)
  | plain(Drill, DayNumber, Mark, Traffic?)
  | pass(Drill, DayNumber, Traffic?)
  | remove(position: u8)
  | correct(position: u8, DayNumber?, Traffic?)

// A test that needs many poor marks draws only these.
pub type MarkingStep = Step where it is :marked(_) | :plain(..)

pub fn Step.take_in(self, edit record: Record, edit model: Model) {
  run = match self {
    :marked(given) => given
    :plain(drill, number, result, traffic) => Run { drill, day: number, result, traffic }
    :pass(drill, number, traffic) => Run { drill, day: number, result: :pass, traffic }
    :remove(position) => {
      number = session_at(position, model) else return
      _ = record.remove(number)
      model.marks.retain(given => given.session != number)
      return
    }
    :correct(position, on, traffic) => {
      number = session_at(position, model) else return
      fix = Correction { date: on.map(given => day(given)), traffic }
      _ = record.correct(small_school(), number, fix)
      model.correct(number, on, traffic)
      return
    }
  }

  run.enter_in(edit record)
  model.enter(run)
}

fn session_at(position: u8, model: Model) -> Int? {
  if model.marks.is_empty() { return none }
  model.marks[Int(position) % model.marks.size].session
}

pub fn after_steps(steps: [Step]) -> (Record, Model) {
  var record = Record.new(), model = Model {}
  for step in steps { step.take_in(edit record, edit model) }
  (record, model)
}
