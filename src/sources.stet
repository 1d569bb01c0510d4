// Finds the logs that the command line names, and loads them as switches or as the block.
import cli
import io
import ./batches { Batch }
import ./blocks
import ./failures { bad_log, print_problem }
import ./flexes { Flex }
import ./readings { Reading }
import ./report
import ./samples { Sample }
import ./setups { Setup }
import ./switches { Switch }
import ./travels { Travel }
import ./units { Measured }
import ./warnings

// A switch, as the command line names it.
pub data Source { name: Text, path: Path, logs: List<Path> }

// The log of a solid block, and the flex that it shows.
pub data Block { path: Path, bytes: List<u8>, flex: Flex }

// What the options say about one switch and its rig.
pub data Given { tare: Measured, noise: Size, travel: Travel?, flex: Flex? }

fn last_name(path: Str) -> Text {
  path.split('/').filter(part => not part.is_empty()).last() else path
}

fn log_stem(name: Str) -> Str? {
  (stem, some(extension)) = name.cut_last('.') else return none
  if extension.lower_ascii() is "csv" | "tsv" { stem } else { none }
}

pub fn has_log_name(path: Path) -> Bool { log_stem(last_name(path.display())) is not none }

pub fn find(file: cli.File) -> Source {
  path = file.path()
  name = last_name(file.text())
  if io.stat(path)?.kind != :folder {
    return Source { name: log_stem(name) else name, path, logs: [path] }
  }

  var logs = List<Path>()
  for entry in io.list_names(path) {
    if log_stem(entry) is not none and not entry.starts_with(".") { logs.push("{path}/{entry}") }
  }

  if logs.is_empty() { fail bad_log(path, "the folder has no .csv or .tsv file") }
  Source { name, path, logs }
}

fn parse_log(path: Path, bytes: [u8], tare: Measured) -> List<Reading> {
  readings.parse(bytes.utf8_lossy(), tare) catch problem { fail bad_log(path, problem.message()) }
}

pub fn load_block(path: Path, tare: Measured) -> Block {
  bytes = io.read(path)
  flex = blocks.measure(parse_log(path, bytes, tare)) else {
    problem = "no press starts clear, and climbs to 50 gf in a straight line as on a solid block"
    fail bad_log(path, "{problem}, with a flex {flexes.option.range()}")
  }

  Block { path, bytes, flex }
}

// Says what a file is, if that makes it neither a sample nor a switch.
fn left_out_as(bytes: [u8], block: Block?) -> Text? {
  if block is some(solid) and bytes == solid.bytes {
    return "a log that's the same as the block log"
  }

  if report.is_sheet(bytes) { "a file of saved curves" } else { none }
}

// Whether it's plain that `load` will return none. Only a regular file is read, since a pipe can be
// read just once.
pub fn Source.is_left_out(self, block: Block?) -> Bool {
  @logs.all(path => {
    io.stat(path)?.kind == :file and left_out_as(io.read(path), block) is not none
  })
}

// Measures the switch, and prints its logs' warnings. Returns none if all its files are left out.
pub fn Source.load(self, given: Given, block: Block?) -> Switch? {
  setup = Setup { noise: given.noise, travel: given.travel, flex: given.flex else 0 }

  // A log is known by its bytes, so that a copy or a link isn't another sample.
  var names = Map<List<u8>, Text>(), loaded = List<Sample>()
  for path in @logs {
    bytes = io.read(path)
    if left_out_as(bytes, block) is some(kind) {
      print_problem("{path.display()}: skipped {kind}")
    } else if names.get(bytes) is some(first) {
      print_problem("{path.display()}: skipped a log that's the same as {first}")
    } else {
      log = parse_log(path, bytes, given.tare)
      loaded.push(samples.analyze_either_way(log, setup))
      names[bytes] = path.display()
    }
  }

  if loaded.is_empty() { return none }
  batch = Batch(loaded)
  for at, name in names.values() {
    for warning in warnings.about(batch.samples[at], given.travel) {
      print_problem("{name}: {warning}")
    }
  }

  switches.combine(@name, batch, given.flex) else fail bad_log(@path, "no stroke is complete")
}
