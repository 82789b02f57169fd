// Which lineups a day may have, given the subject that goes last. Like the planner, this knows
// nothing of the store or the clock.
import ./day { Interview }
import ./planner { keeps_times }

// `subject_id` is none if the day may end with any of its subjects.
pub data Ending { subject_id: Text? = none, is_confirmed: Bool = false }

// Filling a confirmed day's gaps doesn't put it in order, so that's allowed wherever the subject
// is.
pub fn Ending.allows(self, current: [Interview], lineup: [Interview]) -> Bool {
  @subject_id is none
    or lineup.last()?.subject_id == @subject_id
    or (@is_confirmed and keeps_times(current, lineup))
}
