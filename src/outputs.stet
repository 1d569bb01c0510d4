// Saves or prints the chart, the curves and the table.
import cli
import io
import ./chart
import ./failures { Failure, bad_command }
import ./replacing
import ./report
import ./switches { Switch }

// Where the chart and the curves go, if they were asked for. A dash prints one in the table's
// place.
pub data Outputs { chart: cli.FileOrDash?, curves: cli.FileOrDash?, title: Text }

fn bad_curves(curves: cli.FileOrDash, problem: Str) -> Failure {
  bad_command("--curves {curves.text()}: {problem}")
}

fn is_printed(output: cli.FileOrDash?) -> Bool { output is some(place) and place.path() is none }

// Says why these outputs can't be made without a switch, if any was asked for.
pub fn Outputs.need_for_switch(self) -> Failure? {
  if @curves is some(curves) { return bad_curves(curves, "there's no switch") }
  if @chart is none { none } else { bad_command("-o needs a switch to draw") }
}

// Refuses a --curves that has no place for each of the switches with these names.
pub fn Outputs.check_room_for_curves(self, names: [Text]) {
  curves = @curves else return
  if curves.path() is some(folder) {
    if io.stat(folder)?.kind != :folder { fail bad_curves(curves, "no such folder") }
    for at, name in names {
      if names[..at].has(name) {
        fail bad_curves(curves, "two switches are named {name}, so they would share a file")
      }
    }
  } else if names.size > 1 {
    fail bad_curves(curves, "only one switch can be printed")
  } else if is_printed(@chart) {
    fail bad_curves(curves, "-o - prints the chart, and only one of them can be printed")
  }
}

fn sheet_path(folder: Path, switch: Switch) -> Path {
  name = "{switch.name}.csv"  // A switch may be named . or .., which a path can't take by itself.
  "{folder}/{name}"
}

fn save_curves(folder: Path, all: [Switch]) {
  paths = all.map(switch => sheet_path(folder, switch))
  for path in paths { replacing.check_curves(path) }

  var saved = List<io.Stat>()
  for at, path in paths {
    // Some disks take Red and red for one name, which only shows once the first is there.
    if replacing.is_one_of(path, saved) {
      fail bad_command("{path.display()}: two switches would share this file")
    }

    io.save(path, report.sheet(all[at].mean))
    saved += replacing.stats_of([path])
  }
}

// Nothing is saved until every file has been checked, the chart's first.
pub fn Outputs.write(self, all: [Switch], inputs: [Path]) {
  if @chart?.path() is some(path) { replacing.check_chart(path, inputs) }
  if @curves?.path() is some(folder) { save_curves(folder, all) }
  if @chart is some(place) {
    svg = chart.draw(@title, all)
    io.save_or_print(place.path(), add => add(svg))
    if is_printed(place) { return }
  }

  text = if is_printed(@curves) { report.sheet(all[0].mean) } else { report.summary(all) }
  io.with_stdout(add => add(text))
}
