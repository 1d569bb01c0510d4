// The command: it reads the logs, prints what they show and saves the chart and the curves.
import cli
import io
import ./failures { Failure, bad_command, print_problem }
import ./flexes
import ./outputs { Outputs }
import ./replacing
import ./sources { Given }
import ./travels
import ./units

// The chart and the curves are all that's ever written, and only where it was found that they can
// replace no log.
claim never uses files except [files.read, io.save_or_print, io.save]

claim before io.save(path, _, _) { replacing.occupant_of(path) returned :nothing | :curves }

claim before io.save_or_print(out, _) {
  if out is some(path) {
    replacing.is_meant_for_log(path, _) returned false
      and replacing.occupant_of(path) returned :nothing | :stream | :chart
  }
}

// Measures keyboard switches from logs of force, travel and contact.
data Options {
  switches: List<cli.File>,  // a log, or a folder with a log for each sample of the switch
  out: cli.FileOrDash?,  // where to save the chart, as SVG
  curves: cli.FileOrDash?,  // the folder in which to save each switch's mean curves, as CSV
  title: Text = "Key switch force curves",  // the chart's heading
  noise: Grams = 0.0,  // take the rig's noise to be at least this
  tare: Grams = 0.0,  // about what the gauge reads with no load, if that's past ±15 gf
  travel: List<Text>,  // how far every key goes down, or just the one with that name
  flex: List<Text>,  // how far the rig bends under 100 gf, for every switch or the one named
  block: cli.File?,  // measure the flex from this log of a solid block, or with no SWITCH print it
}
  where noise >= 0.0, "--noise can't be negative",
    switches.size > 0 or block is not none, "too few arguments for SWITCH...: expected at least 1"

Options is cli.Cli {
  switches as "SWITCH",
  out as "-o --out FILE",
  curves as "--curves FOLDER",
  noise as "--noise GF",
  tare as "--tare GF",
  travel as "--travel [NAME=]MM",
  flex as "--flex [NAME=]MM",
  block as "--block LOG"
}

fn Options.outputs(self) -> Outputs { Outputs { chart: @out, curves: @curves, title: @title } }

type Grams = F64 where -1e6 <= it <= 1e6, "has to be within a million gf of zero"

fn force_of(grams: Grams) -> units.Measured {
  units.measure(grams, F64(units.gf)) else panic("Grams has the range of a measured force")
}

// With no switch, all that a run can do is to print the block's flex.
fn check_has_work(options: Options, switch_count: Size) {
  if switch_count > 0 { return }
  if options.outputs().need_for_switch() is some(failure) { fail failure }
  if options.block is none { fail bad_command("there's no switch to measure") }
}

// A run is refused by the first of these steps that fails. Whether it has a switch is asked again
// after each step that can leave one out, so that no later step's message comes first.
fn run(options: Options) {
  // 1. The switches that were named, and the options that refer to them.
  named = options.switches.map(file => sources.find(file))
  names = named.map(source => source.name)
  travel = travels.option.parse(options.travel, names)
  flex = flexes.option.parse(options.flex, names)
  if options.block is not none and flex.plain is not none {
    fail bad_command("--block and a plain --flex can't both give every flex")
  }

  check_has_work(options, named.size)

  // 2. The block's log.
  (tare, noise) = (force_of(options.tare), force_of(options.noise))
  block = options.block.map(file => sources.load_block(file.path(), tare))

  // 3. The place for the curves. This comes before measuring, so that a refusal has no warnings.
  if options.curves is not none {
    kept = named.filter(source => not source.is_left_out(block))
    check_has_work(options, kept.size)
    options.outputs().check_room_for_curves(kept.map(source => source.name))
  }

  // 4. Each switch's logs.
  measured = named.filter_map(source => {
    its_flex = flex.of(source.name) else block?.flex
    source.load(Given { tare, noise, travel: travel.of(source.name), flex: its_flex }, block)
  })

  check_has_work(options, measured.size)
  if measured.is_empty() and block is some(solid) {
    io.with_stdout(add => add("{flexes.text(solid.flex)}\n"))
    return
  }

  // 5. The files that would be replaced, which replacing.stet judges.
  var inputs = named.flat_map(source => source.logs)
  if block is some(solid) { inputs.push(solid.path) }
  options.outputs().write(measured, inputs)
}

fn main() -> u8 {
  options = cli.read<Options>("forcecurve") catch e { return cli.report(e) }
  run(options) catch e {
    failure = match e {
      Failure(failure) => failure
      io.Error(error) => bad_command("{error.unquoted()}")
    }

    print_problem(failure.message)
    return failure.exit_code
  }

  0
}
