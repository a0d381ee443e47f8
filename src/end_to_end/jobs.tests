// Scripts and histories that the end-to-end tests of several subjects start from.
import ../sacct { ran }
import ./helpers { Script, moved }

pub const one_cpu = "cpu=1,mem=64G,node=1"

// Three successes on one CPU. The first took `longest`, and used the most memory.
pub fn small_runs(name: Str = "fit.sh", longest: Str = "01:00:00") -> List<Text> {
  [
    ran("1", "2027-01-02", longest, "10G", name, requested: one_cpu),
    ran("2", "2027-01-03", "00:50:00", "9G", name, requested: one_cpu),
    ran("3", "2027-01-04", "00:40:00", "8G", name, requested: one_cpu),
  ]
}

pub const small_time = "3 successful runs, peak 01:00:00 (job 1)"
pub const small_memory = "3 successful runs, peak 10G (job 1)"

// jobs/fit.sh has no job name, so its history is small_runs(), which calls for these changes.
pub const unnamed = Script { options: "", commands: "run\n" }
pub const oversized = "-p long -t 48:00:00 --mem=64G"
pub const resized = "-p short -t 01:15:00 --mem=12G"

pub const changes: List<Text> = [
  "time 48:00:00 -> 01:15:00: {small_time}",
  "memory 64G -> 12G: {small_memory}",
  moved("long", "short"),
]

pub const original = unnamed.asking(oversized)
pub const rewritten = unnamed.asking(resized, changes)

// Three successes on 8 CPUs, as in example/history.txt. The second took `longest`.
pub fn align_runs(longest: Str = "02:41:37") -> List<Text> {
  requested = "cpu=8,mem=120G,node=1"
  [
    ran("4101", "2026-12-14", "02:10:05", "9122304K", "align", requested: requested),
    ran("4138", "2026-12-18", longest, "11744051K", "align", requested: requested),
    ran("4175", "2027-01-04", "01:58:52", "8808038K", "align", requested: requested),
  ]
}

pub const align = Script { options: "-J align -c 8", commands: "bwa mem\n" }
pub const align_time = "3 successful runs, peak 02:41:37 (job 4138)"
pub const align_memory = "3 successful runs, peak 11.2G (job 4138)"

// What becomes of a day's request after three runs of two hours, which is sacct.ran's default.
pub const time_cut = "time 24:00:00 -> 02:25:00: 3 successful runs, peak 02:00:00 (job 1)"
