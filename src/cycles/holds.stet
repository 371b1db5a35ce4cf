// Tells whether a voltage hold ran until its current had fallen to its taper.
import ../samples { is_change_of_rate, least_distance }
import ../steps { Step }
import ./definitions

// A hold's current falls slowly, so a change of rate within this many seconds is it shutting off.
const max_shut_off_seconds = 1.0

pub fn has_tapered(step: Step, taper: F64?) -> Bool {
  claim result == definitions.has_tapered(step, taper)

  amperes = taper else return true
  step.end.current.abs() <= amperes
    and (step.before_end.current.abs() <= amperes or not ends_in_shut_off(step))
}

// The step's last sample may have caught the current on its way to 0.
fn ends_in_shut_off(step: Step) -> Bool {
  (before, last) = (step.before_end, step.end)
  (before.current > 0.0) == (last.current > 0.0)
    and is_change_of_rate(before.current, last.current)
    and least_distance(before.time, last.time) <= max_shut_off_seconds
}
