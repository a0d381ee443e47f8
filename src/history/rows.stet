// Splits the history's rows into cells, and reads those that jobs and steps share.
part of history

table Column | heading: Str {
  id         | "JobID"
  name       | "JobName"
  user       | "User"
  state      | "State"
  end        | "End"
  elapsed    | "Elapsed"
  time_limit | "Timelimit"
  requested  | "ReqTRES"
  tasks      | "NTasks"
  nodes      | "NNodes"
  max_rss    | "MaxRSS"
}

// `positions` says where each Column is.
type Header { positions: List<Size>, width: Size }

type Row { line: Int, cells: List<Str> }

fn read_header(line: Str) -> Header {
  headings = line.trim_prefix("\u{feff}").split('|').list()
  var positions = List<Size>()
  for column in Column.all {
    position = headings.find(column.heading)
      else fail BadHistory { line: 1, problem: "there's no column {column.heading}" }
    positions.push(position)
  }

  Header { positions, width: headings.size }
}

// sacct doesn't escape a | in a job's name, so any extra cells are taken to be part of the name.
fn Header.row(self, text: Str, line: Int) -> Row {
  cells = text.split('|').list()
  extra = cells.size - @width
  if extra < 0 {
    fail BadHistory { line, problem: "the row has too few cells" }
  }

  name_at = @positions[Int(Column.name)]
  var row = Row {
    line,
    cells: @positions.map(at => cells[if at > name_at { at + extra } else { at }]),
  }

  name_start = cells[..name_at].sum(cell => cell.size + 1)
  name_size = cells[name_at..=name_at + extra].sum(cell => cell.size) + extra
  row.cells[Int(Column.name)] = text[name_start..name_start + name_size]
  row
}

fn Row.cell(self, column: Column) -> Str { @cells[Int(column)] }

fn Row.invalid(self, column: Column) -> BadHistory {
  BadHistory { line: @line, problem: "can't read {column.heading} \"{@cell(column)}\"" }
}

fn Row.count(self, column: Column) -> Count { read_count(@cell(column)) else fail @invalid(column) }

fn Row.elapsed(self) -> Amount {
  units.read_time(@cell(:elapsed))?.amount else fail @invalid(:elapsed)
}

fn Row.has_ended(self) -> Bool { @cell(:end) is not "Unknown" | "None" }

// Returns none if it's still running. The time is the cluster's own, which is read as if in UTC.
fn Row.end(self) -> Moment? {
  if not @has_ended() { return none }
  some(time.parse("{@cell(:end)}Z") else fail @invalid(:end))
}

fn Row.end_date(self) -> Date { time.date(@end() else fail @invalid(:end)) }

fn Row.never_started(self) -> Bool {
  @cell(:state) == "PENDING" or (@cell(:state).starts_with("CANCELLED") and @elapsed() == 0)
}

fn Row.ran_out_of_memory(self) -> Bool { @cell(:state).starts_with("OUT_OF_ME") }

// The extern step is Slurm's own. It usually holds nothing, and may be canceled as the job ends.
fn Row.is_extern(self) -> Bool { @cell(:id).ends_with(".extern") }
