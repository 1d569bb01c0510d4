// Decides what an output may replace. A log can look like anything, so a file is only replaced if
// it's empty, or is known to be earlier output of the same kind.
import io
import ./failures { bad_command }
import ./readings
import ./report
import ./sources

pub table Output | described: Str {
  chart          | "a chart"
  curves         | "saved curves"
}

// What's at a path now. An empty file is as good as nothing, and a log that has no header we know
// is something else.
pub type Occupant = nothing | stream | chart | curves | log | something_else

table may_replace(output: Output, occupant: Occupant) -> Bool {
  _       | :nothing => true
  :chart  | :stream  => true  // Writing to a pipe or a terminal replaces nothing.
  :chart  | :chart   => true
  :curves | :curves  => true
  _       | _        => false
}

// Only a regular file is read, since reading a pipe would wait.
fn occupant_of(path: Path) -> Occupant {
  stat = io.stat(path) else return :nothing
  if stat.kind is :pipe | :socket | :char_device { return :stream }
  if stat.kind != :file { return :something_else }
  if stat.size == 0 { return :nothing }

  // A log may start as a chart does, so it's looked for first.
  bytes = io.read(path)
  if report.is_sheet(bytes) { return :curves }
  if readings.has_header(bytes.utf8_lossy()) { return :log }
  if bytes.starts_with("<svg") { :chart } else { :something_else }
}

pub fn stats_of(paths: [Path]) -> List<io.Stat> { paths.filter_map(path => io.stat(path)) }

pub fn is_one_of(path: Path, files: [io.Stat]) -> Bool {
  io.stat(path) is some(stat) and files.any(file => file.is_same_file(stat))
}

// Whatever it holds, a path is a log's if it has a log's kind of name, or is one of the run's
// inputs. That can't apply to the curves, which have such a name, and may be saved among the logs.
fn is_meant_for_log(path: Path, inputs: [Path]) -> Bool {
  sources.has_log_name(path) or is_one_of(path, stats_of(inputs))
}

fn check(output: Output, path: Path, occupant: Occupant) {
  if may_replace(output, occupant) { return }
  lost = if occupant is :log { "a log" } else { "something that isn't {output.described}" }
  fail bad_command("{path.display()}: the {output.name} would replace {lost}")
}

pub fn check_chart(path: Path, inputs: [Path]) {
  check(:chart, path, if is_meant_for_log(path, inputs) { :log } else { occupant_of(path) })
}

pub fn check_curves(path: Path) { check(:curves, path, occupant_of(path)) }
