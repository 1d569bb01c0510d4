import ./batches { Batch }
import ./readings { Reading }
import ./samples
import ./setups { Setup }
import ./testing/program { measure }
import ./testing/rig { Key, Rig }

fn switch_of(key: Key, name: Str = "test") -> Switch {
  measure([Rig {}.full_strokes(key, 2)], name)
}

// The heights of the corners of the last shape with this class.
fn heights(svg: Str, class: Str) -> List<F64> {
  rest = svg.replace("\"", "'").split_text("class='{class}' points='").map(part => Text(part))
  corners = rest[rest.size - 1].cut('\'').0
  corners.words().map(corner => corner.cut(',').1?.to_float() else panic("not a corner"))
}

test "the bump, the trigger and the bottom are labeled, with the sample size" {
  svg = draw("", [switch_of(Key { bump: 20.0 })])
  for label in [
    "Bump",
    "66.6 gf at 0.99 mm",
    "Trigger",
    "52.0 gf at 2.00 mm",
    "Bottom",
    "62.0 gf at 3.99 mm",
    "n = 2 strokes, 1 sample",
  ] {
    expect svg.count(">{label}</text>") == 1
  }
}

test "what wasn't found isn't labeled" {
  svg = draw("", [measure([Rig { noise: 1.0 }.full_strokes(Key { bump: 5.0, trigger: 9.0 }, 3)])])
  expect not svg.contains("Bump") and not svg.contains("Trigger") and svg.contains("Bottom")
}

test "the press is drawn above the release, which lies inside its band" {
  svg = draw("", [measure([38.0, 42.0].map(preload => Rig {}.full_strokes(Key { preload }, 1)))])
  (press, release, band) = (heights(svg, "press"), heights(svg, "release"), heights(svg, "band"))
  expect press.size == 400
  for at in 1..press.size {
    expect press[at] < release[at] and band[at] < release[at] < band[band.size - 1 - at]
  }
}

test "the picture is the same however tall the spike is" {
  expect draw("", [switch_of(Key { stop_stiffness: 900_000.0 })]) == draw("", [switch_of(Key {})])
}

test "a name can't break the SVG" {
  svg = draw("<b>\u{1}", [switch_of(Key {}, "R&D <i>\u{2}")])
  expect svg.contains("R&amp;D &lt;i&gt;")
  expect not svg.contains(each("<b>", "\u{1}", "\u{2}"))
}

test "several switches are also drawn together" {
  (red, brown) = (switch_of(Key {}, "red"), switch_of(Key { bump: 20.0 }, "brown"))
  expect draw("", [red]).count(">red</text>") == 1
  svg = draw("", [red, brown])
  expect svg.count(">red</text>") == 2 and svg.count(">brown</text>") == 2
  expect svg.count("<polyline") == 8
  expect svg.count(">70</text>") == 3 and svg.count(">80</text>") == 0  // They share a force axis.
}

test "any forces at all, on the way down and up, can be reported and drawn" (
  down: List<(units.Measured, Bool)>,
  up: [(units.Measured, Bool); 3],
  noise: u16,
) {
  (clear, stop) = (List.filled(9, (0, false)), List.filled(2, (1_000_000_000, true)))

  // Without a quiet stretch, such forces are nearly always all noise, and nothing is drawn.
  top = clear + List.filled_by(each(0, 60), at => (70_000 + at, false))
  press = top + down.map(pair => (Int(pair.0), pair.1)) + stop
  release = top + List.filled_by(down.size, at => (Int(up[at % 3].0), up[at % 3].1))
  step = each(1, 40, 250)
  var log = List<Reading>()
  for at, (force, contact) in press {
    log.push(Reading { line: 0, position: at * step, force, contact })
  }

  for at, (force, contact) in reverse release {
    log.push(Reading { line: 0, position: at * step, force, contact })
  }

  switch = switches.combine("odd", Batch([samples.analyze(log, Setup { noise })])) else return
  expect switch.stroke_count == 1
  expect not (report.summary([switch]) + draw("", [switch])).contains("NaN")
}
