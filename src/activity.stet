// The kinds of work that the log tells apart.
import ./runs { Run }

pub table Activity | label: Str       | is_hoist_empty: Bool {
  drilling         | "drilling"       | false
  sliding          | "slide drilling" | false
  circulating      | "circulating"    | false
  pulling_out      | "pulling out"    | false
  running_in       | "running in"     | false
  adding_pipe      | "adding pipe"    | true
  removing_pipe    | "removing pipe"  | true
  in_slips         | "in slips"       | true
  out_of_hole      | "out of hole"    | true
  idle             | "idle"           | false
  unknown          | "unknown"        | false
}

// The seconds between one job and the next aren't worth a line of their own.
pub const longest_changeover = 30s

pub fn is_drilling(activity: Activity) -> Bool { activity is :drilling | :sliding }

// Within the run, puts `to` in place of each `from`.
pub fn relabel(edit work: List<Activity>, run: Run, from: Activity, to: Activity) {
  for i in run.first..run.end {
    if work[i] == from { work[i] = to }
  }
}
