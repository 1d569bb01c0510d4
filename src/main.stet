// The command: it reads the logs, prints what they show and saves the chart and the curves.
import cli
import io
import ./chart
import ./failures { Failure, bad_command, print_problem }
import ./flexes
import ./per_switch { Refusal }
import ./readings
import ./report
import ./sources { Given }
import ./switches { Switch }
import ./travels
import ./units

// The chart and the curves are all that's ever written, and only where it was found that they can
// replace no log.
claim never uses files except [files.read, io.save_or_print, io.save]

claim before io.save(path, _, _) { can_take_curves(path) returned true }

claim before io.save_or_print(out, _) {
  if out is some(path) {
    is_log(path, _) returned false and can_take_chart(path) returned true
  }
}

// Measures keyboard switches from logs of force, travel and contact.
data Options {
  switches: List<cli.File>,  // a log, or a folder with a log for each sample of the switch
  out: cli.FileOrDash?,  // where to save the chart, as SVG
  curves: cli.FileOrDash?,  // the folder in which to save each switch's mean curves, as CSV
  title: Text = "Key switch force curves",  // the chart's heading
  noise: Grams = 0.0,  // take the rig's noise to be at least this
  tare: Grams = 0.0,  // about what the gauge reads with no load, if that's past ±15 gf
  travel: List<Text>,  // how far every key goes down, or just the one with that name
  flex: List<Text>,  // how far the rig bends under 100 gf, for every switch or the one named
  block: cli.File?,  // measure the flex from this log of a solid block, or with no SWITCH print it
}
  where noise >= 0.0, "--noise can't be negative",
    switches.size > 0 or block is not none, "too few arguments for SWITCH...: expected at least 1"

Options is cli.Cli {
  switches as "SWITCH",
  out as "-o --out FILE",
  curves as "--curves FOLDER",
  noise as "--noise GF",
  tare as "--tare GF",
  travel as "--travel [NAME=]MM",
  flex as "--flex [NAME=]MM",
  block as "--block LOG"
}

type Grams = F64 where -1e6 <= it <= 1e6, "has to be within a million gf of zero"

fn bad_option(name: Str, range: Str, refusal: Refusal) -> Failure {
  reason = refusal.reason.message(name, range)
  bad_command("--{name} {refusal.value}: {reason}")
}

fn bad_curves(curves: cli.FileOrDash, problem: Str) -> Failure {
  bad_command("--curves {curves.text()}: {problem}")
}

fn check_no_switch_is_needed(options: Options) {
  if options.curves is some(curves) { fail bad_curves(curves, "there's no switch") }
  if options.out is not none { fail bad_command("-o needs a switch to draw") }
}

fn force_of(grams: Grams) -> units.Measured {
  units.measure(grams, F64(units.gf)) else panic("Grams has the range of a measured force")
}

// Only a regular file is read, since reading a pipe would wait.
fn holds_log(path: Path) -> Bool {
  stat = io.stat(path) else return false
  stat.kind == :file and stat.size > 0 and readings.has_header(io.read(path).utf8_lossy())
}

fn stats_of(paths: [Path]) -> List<io.Stat> { paths.filter_map(path => io.stat(path)) }

fn is_one_of(path: Path, files: [io.Stat]) -> Bool {
  io.stat(path) is some(stat) and files.any(file => file.is_same_file(stat))
}

// A chart isn't given a log's kind of name, and doesn't replace a log that starts as a chart does.
fn is_log(path: Path, inputs: [Path]) -> Bool {
  sources.has_log_name(path) or is_one_of(path, stats_of(inputs)) or holds_log(path)
}

// A log can look like anything, so a file is only replaced if it's known to be earlier output.
fn can_take_curves(path: Path) -> Bool {
  stat = io.stat(path) else return true
  stat.kind == :file and (stat.size == 0 or report.is_sheet(io.read(path)))
}

// A pipe or a terminal takes a chart too, since writing there replaces nothing.
fn can_take_chart(path: Path) -> Bool {
  stat = io.stat(path) else return true
  if stat.kind is :pipe | :socket | :char_device { return true }
  stat.kind == :file and (stat.size == 0 or io.read(path).starts_with("<svg"))
}

fn would_replace(path: Path, output: Str, occupant: Str) -> Failure {
  bad_command("{path.display()}: the {output} would replace {occupant}")
}

// This comes before any switch is measured, so that a refusal has no warnings beside it.
fn check_curves(curves: cli.FileOrDash, names: [Text], out: cli.FileOrDash?) {
  if names.is_empty() { fail bad_curves(curves, "there's no switch") }
  if curves.path() is some(folder) {
    if io.stat(folder)?.kind != :folder { fail bad_curves(curves, "no such folder") }
    for at, name in names {
      if names[..at].has(name) {
        fail bad_curves(curves, "two switches are named {name}, so they would share a file")
      }
    }
  } else if names.size > 1 {
    fail bad_curves(curves, "only one switch can be printed")
  } else if out is some(chart_file) and chart_file.path() is none {
    fail bad_curves(curves, "-o - prints the chart, and only one of them can be printed")
  }
}

fn sheet_path(folder: Path, switch: Switch) -> Path {
  name = "{switch.name}.csv"  // A switch may be named . or .., which a path can't take by itself.
  "{folder}/{name}"
}

fn save_curves(folder: Path, all: [Switch]) {
  paths = all.map(switch => sheet_path(folder, switch))
  for path in paths {
    if not can_take_curves(path) {
      occupant = if holds_log(path) { "a log" } else { "something that isn't saved curves" }
      fail would_replace(path, "curves", occupant)
    }
  }

  var saved = List<io.Stat>()
  for at, path in paths {
    // Some disks take Red and red for one name, which only shows once the first is there.
    if is_one_of(path, saved) {
      fail bad_command("{path.display()}: two switches would share this file")
    }

    io.save(path, report.sheet(all[at].mean))
    saved += stats_of([path])
  }
}

// Nothing is saved until every file has been checked.
fn write_results(options: Options, all: [Switch], inputs: [Path]) {
  if options.out?.path() is some(path) {
    if is_log(path, inputs) { fail would_replace(path, "chart", "a log") }
    if not can_take_chart(path) {
      fail would_replace(path, "chart", "something that isn't a chart")
    }
  }

  if options.curves?.path() is some(folder) { save_curves(folder, all) }
  if options.out is some(out) {
    svg = chart.draw(options.title, all)
    io.save_or_print(out.path(), add => add(svg))
    if out.path() is none { return }
  }

  prints_curves = options.curves is some(curves) and curves.path() is none
  text = if prints_curves { report.sheet(all[0].mean) } else { report.summary(all) }
  io.with_stdout(add => add(text))
}

fn run(options: Options) {
  named = options.switches.map(file => sources.find(file))
  names = named.map(source => source.name)
  travel = travels.parse(options.travel, names) catch refusal {
    fail bad_option("travel", travels.range, refusal)
  }

  flex = flexes.parse(options.flex, names) catch refusal {
    fail bad_option("flex", flexes.range, refusal)
  }

  if options.block is not none and flex.plain is not none {
    fail bad_command("--block and a plain --flex can't both give every flex")
  }

  if named.is_empty() { check_no_switch_is_needed(options) }
  (tare, noise) = (force_of(options.tare), force_of(options.noise))
  block = options.block.map(file => sources.load_block(file.path(), tare))
  if options.curves is some(curves) {
    kept = named.filter(source => not source.is_left_out(block))
    check_curves(curves, kept.map(source => source.name), options.out)
  }

  measured = named.filter_map(source => {
    its_flex = flex.of(source.name) else block?.flex
    source.load(Given { tare, noise, travel: travel.of(source.name), flex: its_flex }, block)
  })

  if measured.is_empty() {
    check_no_switch_is_needed(options)
    solid = block else fail bad_command("there's no switch to measure")
    io.with_stdout(add => add("{flexes.text(solid.flex)}\n"))
    return
  }

  var inputs = named.flat_map(source => source.logs)
  if block is some(solid) { inputs.push(solid.path) }
  write_results(options, measured, inputs)
}

fn main() -> u8 {
  options = cli.read<Options>("forcecurve") catch e { return cli.report(e) }
  run(options) catch e {
    failure = match e {
      Failure(failure) => failure
      io.Error(error) => bad_command("{error.unquoted()}")
    }

    print_problem(failure.message)
    return failure.exit_code
  }

  0
}
