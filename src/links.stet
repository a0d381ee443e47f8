// Without a --job-name, Slurm names a job by the path that it was submitted by. So a symbolic link
// of another name makes a second job of one file, whose requests can't be trimmed to suit both.
import cli
import io
import ./script { BadScript }

// The links that give scripts a second name, by the real path of each script.
pub type SecondNames { links: Map<Text, Text> }

pub fn file_name(path: Str) -> Str { path.split('/').last() else path }

fn is_second_name(file: cli.File) -> Bool {
  if io.stat_no_follow(file.path())?.kind != :link { return false }

  // /dev/stdin may lead to a pipe, which has no name of its own.
  target = io.real_path(file.path()) catch io.Error { reason: :missing, .. } { return false }
  file_name(target) != file_name(file.text())
}

// This has to come before any script is trimmed, since a link may be given after its file.
pub fn SecondNames.among(files: [cli.File]) -> SecondNames {
  var links = Map<Text, Text>()
  for file in files {
    // A path that can't be followed is tried again, and reported, in its own turn.
    {
      if is_second_name(file) { links[io.real_path(file.path())] = file.text() }
    } catch _ {}
  }

  SecondNames { links }
}

fn SecondNames.link_to(self, file: cli.File) -> Text? {
  if is_second_name(file) { return file.text() }
  if @links.is_empty() { none } else { @links.get(io.real_path(file.path())) }
}

// Refuses a script that has a second name, unless its `source` gives a job name.
pub fn SecondNames.require_one_job(self, file: cli.File, source: [u8]) {
  if script.options(source).has(:job_name) { return }
  link = @link_to(file) else return
  fail BadScript { problem: "it needs a --job-name, since the link {link} gives it a second name" }
}
