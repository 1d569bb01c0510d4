// The command: it reads the logs, prints what they show and saves the chart.
import cli
import io
import system
import ./batches { Batch }
import ./chart
import ./flexes { Flex }
import ./per_switch { Refusal }
import ./readings
import ./report
import ./samples { Flaw, Sample }
import ./switches { Switch }
import ./travels { Travel }
import ./units

// The chart is all that's ever written, and only to a file that was found not to be a log.
claim never uses files except [files.read, io.save_or_print]

claim before io.save_or_print(out, _) {
  if out is some(path) { is_log(path, _) returned false }
}

// Measures keyboard switches from logs of force, travel and contact.
data Options {
  switches: Sources,  // a log, or a folder with a log for each sample of the switch
  out: cli.FileOrDash?,  // where to save the chart, as SVG
  title: Text = "Key switch force curves",  // the chart's heading
  noise: Grams = 0.0,  // take the rig's noise to be at least this
  tare: Grams = 0.0,  // about what the gauge reads with no load, if that's past ±15 gf
  travel: List<Text>,  // how far every key goes down, or just the one with that name
  flex: List<Text>,  // how far the rig bends under 100 gf, for every switch or the one named
} where noise >= 0.0, "--noise can't be negative"

Options is cli.Cli {
  switches as "SWITCH",
  out as "-o --out FILE",
  noise as "--noise GF",
  tare as "--tare GF",
  travel as "--travel [NAME=]MM",
  flex as "--flex [NAME=]MM"
}

type Sources = List<cli.File> where it.size > 0
type Grams = F64 where -1e6 <= it <= 1e6, "has to be within a million gf of zero"

type Failure { exit_code: u8, message: Text }

fn bad_log(name: Str, problem: Str) -> Failure {
  Failure { exit_code: 1, message: "{name}: {problem}" }
}

fn bad_option(name: Str, range: Str, refusal: Refusal) -> Failure {
  reason = refusal.reason.message(name, range)
  Failure { exit_code: 2, message: "--{name} {refusal.value}: {reason}" }
}

fn print_problem(message: Str) { Log.line("forcecurve: {system.unquoted_line(message)}") }

fn force_of(grams: Grams) -> units.Measured {
  units.measure(grams, F64(units.gf)) else panic("Grams has the range of a measured force")
}

// A switch, as the command line names it.
data Source { name: Text, path: Path, logs: List<Path> }

fn last_name(path: Str) -> Text {
  path.split('/').filter(part => not part.is_empty()).last() else path
}

fn log_stem(name: Str) -> Str? {
  (stem, some(extension)) = name.cut_last('.') else return none
  if extension.lower_ascii() is "csv" | "tsv" { stem } else { none }
}

fn find_logs(file: cli.File) -> Source {
  path = file.path()
  name = last_name(file.text())
  if io.stat(path)?.kind != :folder {
    return Source { name: log_stem(name) else name, path, logs: [path] }
  }

  var logs = List<Path>()
  for entry in io.list_names(path) {
    if log_stem(entry) is not none and not entry.starts_with(".") { logs.push("{path}/{entry}") }
  }

  if logs.is_empty() {
    fail bad_log(path.display(), "the folder has no .csv or .tsv file")
  }

  Source { name, path, logs }
}

fn warn_about(name: Str, sample: Sample, travel: Travel?) {
  for flaw in Flaw.all {
    alike = sample.skipped.filter(skipped => skipped.flaw == flaw)
    first = alike.first() else continue
    others = if alike.size > 1 { ", and {alike.size - 1} more like it" } else { "" }
    print_problem("{name}: line {first.line}: skipped a stroke that {flaw.reason}{others}")
  }

  missed = sample.complete.count(stroke => stroke.press.closed_from is none)
  if 0 < missed < sample.complete.size {
    print_problem("{name}: the contact stayed open in {missed} of {sample.complete.size} strokes")
  }

  // A bottom that was guessed may be a click or a second spring, if the probe got well past it.
  deep = sample.complete.first_where(stroke => stroke.press.overrun > samples.same_place)
  if travel is none and deep is some(stroke) {
    doubt = "a press goes on {units.mm_text(stroke.press.overrun)} past its bottom"
    print_problem("{name}: line {stroke.line}: {doubt} (if that bottom is wrong, use --travel)")
  }

  backward = sample.complete.first_where(stroke => stroke.press.run_back > flexes.most_run_back)
  if backward is some(stroke) {
    doubt = "a press runs back by {units.mm_text(stroke.press.run_back)}"
    print_problem(
      "{name}: line {stroke.line}: {doubt} (the flex is probably too large: see --flex)"
    )
  }
}

fn load_sample(path: Path, bytes: [u8], travel: Travel?, flex: Flex, options: Options) -> Sample {
  log = readings.parse(bytes.utf8_lossy(), tare: force_of(options.tare)) catch problem {
    fail bad_log(path.display(), problem.message())
  }

  samples.analyze_either_way(log, force_of(options.noise), travel, flex)
}

fn load_switch(source: Source, travel: Travel?, flex: Flex?, options: Options) -> Switch {
  // A log is known by its bytes, so that a copy or a link isn't another sample.
  var names = Map<List<u8>, Text>(), loaded = List<Sample>()
  for path in source.logs {
    bytes = io.read(path)
    if names.get(bytes) is some(first) {
      print_problem("{path.display()}: skipped a log that's the same as {first}")
    } else {
      loaded.push(load_sample(path, bytes, travel, flex else 0, options))
      names[bytes] = path.display()
    }
  }

  batch = Batch(loaded)
  for at, name in names.values() { warn_about(name, batch.samples[at], travel) }
  switches.combine(source.name, batch, flex)
    else fail bad_log(source.path.display(), "no stroke is complete")
}

// Only a regular file is read, since reading a pipe would wait.
fn holds_log(path: Path) -> Bool {
  stat = io.stat(path) else return false
  stat.kind == :file and stat.size > 0 and readings.has_header(io.read(path).utf8_lossy())
}

// A log needn't be one of the inputs, since `-o *.txt` makes the first log the output.
fn is_log(path: Path, sources: [Source]) -> Bool {
  log_stem(last_name(path.display())) is not none
    or sources.any(source => source.logs.any(log => io.is_same_file(log, path)))
    or holds_log(path)
}

fn save_chart(out: Path?, svg: Str, sources: [Source]) {
  if out is some(path) and is_log(path, sources) {
    fail Failure { exit_code: 2, message: "{path.display()}: the chart would replace a log" }
  }

  io.save_or_print(out, add => add(svg))
}

fn run(options: Options) {
  sources = options.switches.map(file => find_logs(file))
  names = sources.map(source => source.name)
  travel = travels.parse(options.travel, names) catch refusal {
    fail bad_option("travel", travels.range, refusal)
  }

  flex = flexes.parse(options.flex, names) catch refusal {
    fail bad_option("flex", flexes.range, refusal)
  }

  measured = sources.map(source => {
    load_switch(source, travel.of(source.name), flex.of(source.name), options)
  })

  if options.out is some(out) {
    save_chart(out.path(), chart.draw(options.title, measured), sources)
    if out.path() is none { return }
  }

  io.with_stdout(add => add(report.summary(measured)))
}

fn main() -> u8 {
  options = cli.read<Options>("forcecurve") catch e { return cli.report(e) }
  run(options) catch e {
    failure = match e {
      Failure(failure) => failure
      io.Error(error) => Failure { exit_code: 2, message: "{error.unquoted()}" }
    }

    print_problem(failure.message)
    return failure.exit_code
  }

  0
}
