// jobtrim: reads the history and the queue limits, and then trims each script in place.
import cli
import diff
import io
import printf
import system
import time { Date }
import zone
import ./history { BadHistory }
import ./links { SecondNames }
import ./queues { BadQueues }
import ./script { BadScript }
import ./sizing { CutPercent, Percent, Policy, RunCount }
import ./trim { SeveralUsers, Trimmed, Trimmer }

type Scripts = List<cli.File> where it.size > 0

// Adjusts the time, memory and queue in Slurm batch scripts to suit their past runs.
data Options {
  scripts: Scripts,
  history: cli.File,        // past runs, from sacct --parsable2
  queues: cli.File,         // the queue limits, as CSV
  dry_run: Bool,            // show the changes, and don't make them
  user: Text?,              // whose runs to use, if the history has several people's
  headroom: Percent = 20,   // the room to leave above the peak
  min_cut: CutPercent = 0,  // leave a request as it is if it would be cut by less than this
  min_runs: RunCount = 3,   // the fewest comparable runs that allow a change
  recent_days: Size = 30,   // for how long a resource that ran out isn't reduced
  today: Date?,             // the date to count those days from, if it isn't now
}

Options is cli.Cli {
  scripts as "SCRIPT"
  history as "--history FILE"
  queues as "--queues FILE"
  dry_run as "-n --dry-run"
  user as "--user NAME"
  headroom as "--headroom PERCENT"
  min_cut as "--min-cut PERCENT"
  today as "--today YYYY-MM-DD"
}

const script_failed = 1
const bad_input = 2

fn complain(exit_code: u8, message: Str) -> u8 {
  io.report(exit_code, "jobtrim: {system.unquoted_line(message)}")
}

// sacct prints local times, so today has to be a local date too.
fn local_date() -> Date { zone.local(system.time_zone()).to_local(Clock.now()).date }

fn load(options: Options) -> Trimmer {
  claim if succeeds {
    any io.read(path, _) returned contents {
      path == options.history.path()
        and history.read(contents.utf8_lossy()) returns all_runs
        and result.runs == trim.runs_of(options.user, all_runs)
    }
  }

  claim if succeeds {
    any io.read_text(path, _) returned text {
      path == options.queues.path() and queues.read(text) returns limits and result.center == limits
    }
  }

  claim if succeeds {
    result.policy.min_runs == options.min_runs
      and result.policy.recent_days == options.recent_days
      and result.policy.min_cut == options.min_cut
      and (options.today is none or options.today == result.policy.today)
  }

  center = queues.read(io.read_text(options.queues.path()))
  runs = history.read(io.read(options.history.path()).utf8_lossy())
  policy = Policy {
    today: options.today else local_date(),
    headroom: options.headroom,
    min_runs: options.min_runs,
    recent_days: options.recent_days,
    min_cut: options.min_cut,
  }

  Trimmer.new(runs, options.user, center, policy)
}

fn file_name(file: cli.File) -> Str { links.file_name(file.text()) }

fn print(line: Str) { Console.print(printf.replace_control_chars(line)) }

fn report(file: cli.File, trimmed: Trimmed, verb: Str) {
  is_changed = trimmed.remarks.any(remark => remark.is_change)
  print("{file.text()}: {if is_changed { verb } else { "no change" }}")
  for remark in trimmed.remarks { print("  {remark.text}") }
}

fn preview(trimmer: Trimmer, second_names: SecondNames, file: cli.File) {
  source = io.read(file.path())
  second_names.require_one_job(file, source)
  trimmed = trimmer.trim(source, file_name(file))
  report(file, trimmed, "would change")
  for line in diff.unified(source, trimmed.script, 1).utf8_lossy().lines() { print(line) }
}

fn rewrite_in_place(trimmer: Trimmer, second_names: SecondNames, file: cli.File) {
  var outcome: Trimmed? = none
  io.update(file.path(), contents => {
    claim if succeeds {
      contents is some(old_script)
        and trimmer.trim(old_script, file_name(file)) returns made
        and result == made.script
    }

    source = contents else fail io.error(file.path(), :missing)
    second_names.require_one_job(file, source)
    trimmed = trimmer.trim(source, file_name(file))
    outcome = trimmed
    trimmed.script
  })

  report(file, outcome else panic("an update that succeeds has called its function"), "changed")
}

fn run(options: Options) -> u8 {
  claim if options.dry_run { io.update never called }
  claim never uses files except [files.read, io.update]
  claim never uses io.update except [rewrite_in_place]
  claim before rewrite_in_place(used, _, _) {
    any load(given) returned loaded { given == options and identical(loaded, used) }
  }

  trimmer = load(options) catch e {
    return complain(bad_input, match e {
      io.Error(error) => error.unquoted()
      BadQueues(bad) => "{options.queues.text()}: {bad.problem}"
      BadHistory(bad) => "{options.history.text()}: line {bad.line}: {bad.problem}"
      zone.UnknownZone(unknown) => "{unknown}"
      SeveralUsers(_) => "the history has several people's runs, so choose one with --user"
    })
  }

  second_names = SecondNames.among(options.scripts)
  var exit_code: u8 = 0
  for file in options.scripts {
    {
      if options.dry_run {
        preview(trimmer, second_names, file)
      } else {
        rewrite_in_place(trimmer, second_names, file)
      }
    } catch e {
      exit_code = complain(script_failed, match e {
        io.Error(error) => error.unquoted()
        BadScript(bad) => "{file.text()}: left alone: {bad.problem}"
      })
    }
  }

  exit_code
}

fn main() -> u8 {
  options = cli.read<Options>("jobtrim") catch e { return cli.report(e) }
  run(options)
}
