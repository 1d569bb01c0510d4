// Runs the real main on a simulated machine, and words what it's expected to print.
import server/scenarios { CommandResult, read_file }
import ../main as command
import ./exact_rig { block_log, exact_tactile, firm_linear }
import ./rig { Key, Rig }

// Has the switches red.csv and brown from the flawed rig, and linear.csv and tactile from the exact
// one. The folder out has an earlier run's curves.
pub fn with_logs(scene: fn()) {
  files: List<(Text, Text)> = [
    ("red.csv", Rig {}.full_strokes(Key {}, 1)),
    ("brown/1.csv", Rig {}.full_strokes(Key { bump: 20.0, preload: 38.0 }, 2)),
    ("brown/2.CSV", Rig { touch: 7.0 }.full_strokes(Key { bump: 20.0, preload: 42.0 }, 1)),
    ("brown/._1.csv", "not a log"),
    ("brown/notes.txt", "not a log"),
    ("empty/notes.txt", "not a log"),
    ("linear.csv", firm_linear().log(0.0)),
    ("tactile/a.csv", exact_tactile(28.0).log(0.0, 2)),
    ("tactile/b.csv", exact_tactile(36.0).log(0.0)),
    ("block.csv", block_log(0.4)),
    ("out/linear.csv", old_sheet),
  ]
  scenarios.run(
    command.main,
    autostart: false,
    files: files.map(file => (file.0[..], file.1.bytes)),
    scene,
  )
}

pub const old_sheet = "travel_mm,press_gf,release_gf\n0.00,0.0,0.0\n0.01,3.2,2.8\n"

pub fn nothing_is_saved() -> Bool {
  read_file("out/linear.csv") == old_sheet
    and ["out/tactile.csv", "chart.svg"].all(path => read_file(path) is none)
}

pub fn refused(exit_code: u8, message: Str) -> CommandResult {
  CommandResult { exit_code, stderr: "forcecurve: {message}\n" }
}

pub fn copy_warning(name: Str, first: Str) -> Text {
  "forcecurve: {name}: skipped a log that's the same as {first}\n"
}

pub fn block_warning(name: Str) -> Text { copy_warning(name, "the block log") }

pub const plain = Key { preload: 40.02, reset: 1.8 }

// Logs a stroke down to each depth, in steps of 0.1 mm.
pub fn coarse_log(key: Key, depths: [F64] = [4.15]) -> Text {
  Rig { step: 0.1, touch: 1.0 }.log(key, [-0.25] + depths.flat_map(depth => [depth, -0.25]))
}

// The table for switches that each have one coarse stroke of the plain key.
pub fn plain_table(names: [Str]) -> Text {
  headings = "switch  samples  strokes  bump  drop             trigger    reset              bottom  spread         lost   noise\n"
  figures = "        1        1     -     -  52.0 gf at 2.00 mm  1.80 mm  61.8 gf at 3.95 mm       -  154 µJ (8%)  1.0 gf\n"
  headings + names.map(name => name.pad_end(6) + figures).join("")
}

pub fn sheet_warning(name: Str) -> Text { "forcecurve: {name}: skipped a file of saved curves\n" }

pub fn overrun_warning(place: Str, distance: Str) -> Text {
  "forcecurve: {place}: a press goes on {distance} mm past its bottom"
    + " (if that bottom is wrong, use --travel)\n"
}
