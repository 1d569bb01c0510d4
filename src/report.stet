// Words a switch's results, for the table, the chart's labels and a spreadsheet.
import unicode
import ./curves
import ./loops { Loop }
import ./stats
import ./switches { Switch }
import ./units { gf_number, gf_text, mm_number, mm_text }

// The force of the mean press at this travel, as in "52.0 gf at 2.00 mm".
pub fn press_at(switch: Switch, travel: Int) -> Text {
  "{gf_text(curves.force_at(switch.mean.press, travel))} at {mm_text(travel)}"
}

pub fn energy_lost(switch: Switch) -> Text {
  lost = switch.mean.energy_lost()
  work = curves.work(switch.mean.press)
  share = if work > 0.0 { " ({(100.0 * lost / work).round_to(0)}%)" } else { "" }
  "{lost.round_to(0)} µJ{share}"
}

// The standard deviation of the force at the bottom.
fn spread(switch: Switch) -> Text? {
  forces = switch.members.map(member => curves.force_at(member.press, member.bottom()))
  "±{gf_text(try stats.deviation(forces))}"
}

const headings: List<Text> = [
  "switch", "samples", "strokes", "bump", "drop", "trigger", "reset", "bottom", "spread", "lost",
  "noise",
]

fn row(switch: Switch) -> List<Text> {
  [
    switch.name,
    "{switch.sample_count}",
    "{switch.stroke_count}",
    switch.bump.map(bump => press_at(switch, bump.peak * curves.step)) else "-",
    switch.bump.map(bump => gf_text(bump.drop)) else "-",
    switch.mean.trigger.map(travel => press_at(switch, travel)) else "-",
    switch.mean.reset.map(mm_text) else "-",
    press_at(switch, switch.mean.bottom()),
    spread(switch) else "-",
    energy_lost(switch),
    gf_text(switch.noise),
  ]
}

pub fn summary(all: [Switch]) -> Text {
  var rows = [headings] + all.map(row)
  if all.any(switch => switch.flex is not none) {
    rows[0].push("flex")
    for at, switch in all {
      rows[at + 1].push(switch.flex.map(flex => mm_text(flex)) else "-")
    }
  }

  alignments = List.filled_by(rows[0].size, at => if at == 0 { unicode.Align.left } else { :right })
  unicode.format_table(rows, alignments)
}

const sheet_header = "travel_mm,press_gf,release_gf"

// Whether a file holds saved curves. A spreadsheet may have changed their line ends.
pub fn is_sheet(file: [u8]) -> Bool {
  first_line = file.cut('\n').0
  (first_line.strip_suffix("\r") else first_line) == sheet_header.bytes
}

data SheetRow { travel: Text, press: Text, release: Text }

fn SheetRow.line(self) -> Text { "{@travel},{@press},{@release}\n" }

fn sheet_rows(mean: Loop) -> List<SheetRow> {
  // There's a row for every 0.01 mm up to the bottom, with the press and the release kept apart.
  claim 10 * (result.size - 1) == mean.bottom()
  claim every at, each in result {
    each.travel == mm_number(10 * at)
      and each.press == gf_number(mean.press[at])
      and each.release == gf_number(mean.release[at])
  }

  List.filled_by(mean.press.size, at => SheetRow {
    travel: mm_number(at * curves.step),
    press: gf_number(mean.press[at]),
    release: gf_number(mean.release[at]),
  })
}

// A loop as CSV, with a row for each step of travel.
pub fn sheet(mean: Loop) -> Text {
  "{sheet_header}\n" + sheet_rows(mean).map(each => each.line()).join("")
}

fn SheetRow.as_in_table(self) -> Text { "{@press} gf at {@travel} mm" }

// The last row reads as the table's bottom does, and the row at a bump as its bump.
pub proof fn sheet_agrees_with_table(switch: Switch, cells: List<Text>) {
  require cells == row(switch)
  claim headings[3] == "bump" and headings[7] == "bottom"
  claim sheet_rows(switch.mean)[sheet_rows(switch.mean).size - 1].as_in_table() == cells[7]
  claim if switch.bump is some(bump) {
    sheet_rows(switch.mean)[bump.peak].as_in_table() == cells[3]
  }
}
