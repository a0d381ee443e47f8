// Scripts that are given by symbolic links.
import file_details
import server/scenarios { CommandResult, main_host, read_file, run_command, write_file }
import ../main { with_tool }
import ../sacct { ran, three_times }
import ./helpers { Script, inputs, write_runs }
import ./jobs { changes, original, oversized, resized, rewritten, unnamed }

fn make_link(at: Path, target: Path) {
  main_host().run_function(() => {
    file_details.make_symlink(target, at) catch _ { panic("the link's name is free") }
  })
}

test "a link's runs don't cut the script that it leads to" with scenarios {
  with_tool(() => {
    write_runs(three_times(id => {
      ran(id, "2026-12-20", "20:00:00", "50G", "full.sh")
        + ran("1{id}", "2026-12-20", "00:10:00", "1G", "quick.sh")
    }))

    source = "#!/bin/bash\n#SBATCH -c 8 -t 24:00:00 --mem=64G\nsrun work\n"
    write_file("full.sh", source)
    make_link("quick.sh", "full.sh")
    outcome = run_command("{inputs} full.sh quick.sh")
    expect read_file("full.sh") == source

    why = "left alone: it needs a --job-name, since the link quick.sh gives it a second name"
    expect outcome == CommandResult {
      exit_code: 1,
      stderr: "jobtrim: full.sh: {why}\njobtrim: quick.sh: {why}\n",
    }
  })
}

// Ways to name jobs/fit.sh. With some of them, Slurm would give its job another name.
table Route      | path: Str               | renames: Bool {
  own            | "jobs/fit.sh"           | false
  roundabout     | "./jobs/../jobs/fit.sh" | false
  linked_folder  | "work/fit.sh"           | false
  same_name      | "fit.sh"                | false
  other_name     | "quick.sh"              | true
  link_to_a_link | "more/quick.sh"         | true
  renamed_back   | "more/fit.sh"           | false
}

type Routes = List<Route> where 1 <= it.size <= 3

test "however a script is named, it's trimmed as one job, or else it's refused and untouched" (
  routes: Routes,
  has_job_name: Bool,
  is_dry_run: Bool,
) with scenarios {
  with_tool(() => {
    fit = Script { ..unnamed, options: if has_job_name { "-J fit.sh" } else { "" } }
    source = fit.asking(oversized)
    write_file("jobs/fit.sh", source)
    write_file("more/copy/fit.sh", original)
    make_link("work", "jobs")
    make_link("fit.sh", "jobs/fit.sh")
    make_link("quick.sh", "work/fit.sh")
    make_link("more/quick.sh", "../quick.sh")
    make_link("more/fit.sh", "../quick.sh")

    paths = routes.map(route => route.path).join(" ")
    outcome = run_command("{inputs} {if is_dry_run { "-n" } else { "" }} {paths} more/copy/fit.sh")
    is_refused = not has_job_name and routes.any(route => route.renames)
    expect outcome.exit_code == Int(is_refused)
    expect outcome.stderr.count("--job-name") == if is_refused { routes.size } else { 0 }
    expect outcome.stdout.starts_with("more/copy/fit.sh: ") == is_refused
    trimmed = fit.asking(resized, changes)
    expect read_file("jobs/fit.sh") == if is_refused or is_dry_run { source } else { trimmed }
    expect read_file("more/copy/fit.sh") == if is_dry_run { original } else { rewritten }
  })
}
