// Holds a call to a budget of memory and time.

import tasks { Limits }

pub data OverBudget { label: Text }

// Returns what `work` does, and fails if that's stopped or fails. `memory` is in bytes, and counts
// the result. Limited work runs on one core, so its time is more than a caller would wait.
pub fn run<T: Copy + Owned, E: Copy>(
  label: Str,
  memory: Int,
  time: Duration? = none,
  work: concurrent fn() -> T fails E,
) -> T {
  limits = Limits { memory, cpu: if time is some(total) { :total(total) } else { :unset } }
  tasks.isolated(limits: limits, work) catch _ { fail OverBudget { label } }
}
