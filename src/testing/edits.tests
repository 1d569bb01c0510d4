// Rewrites a simulated log, to add a fault or to give it another form. Like the rigs, this shares
// no code with the program. The row after the header is number 0.

const header = "travel,force,contact"

pub data LogRow { number: Int, travel: Str, force: Str, contact: Str }

pub fn LogRow.mm(self) -> F64 { @travel.to_float() else panic("the travel is a number") }
pub fn LogRow.gf(self) -> F64 { @force.to_float() else panic("the force is a number") }

pub fn rows_of(log: Str) -> List<LogRow> {
  var rows = List<LogRow>()
  for number, line in log.lines()[1..] {
    (travel, some(rest)) = line.cut(',') else panic("a row has a force")
    (force, some(contact)) = rest.cut(',') else panic("a row has a contact")
    rows.push(LogRow { number, travel, force, contact })
  }

  rows
}

pub fn rewritten(log: Str, first_line: Str, line_for: fn(LogRow) -> Text) -> Text {
  "{first_line}\n" + rows_of(log).map(row => line_for(row) + "\n").join("")
}

// Logs each row `count` times, as a rig does that stops to take several readings at each step.
pub fn with_pauses(log: Str, count: Size) -> Text {
  "{header}\n" + log.lines()[1..].map(line => "{line}\n".repeat(count)).join("")
}

// Overwrites the force in `count` rows.
pub fn with_wild_rows(log: Str, first: Int, count: Int, force: F64) -> Text {
  require 0 <= first and first + count < log.count("\n")

  rewritten(log, header, row => {
    read_as = if first <= row.number < first + count { "{force}" } else { row.force }
    "{row.travel},{read_as},{row.contact}"
  })
}

// Overwrites each row's contact with what's read for its number and position.
pub fn with_contact(log: Str, is_closed: fn(Int, F64) -> Bool) -> Text {
  rewritten(log, header, row => "{row.travel},{row.force},{is_closed(row.number, row.mm())}")
}

// Overwrites each row's force with what's read for its position and true force.
pub fn with_forces(log: Str, read_as: fn(F64, F64) -> F64) -> Text {
  rewritten(
    log,
    header,
    row => "{row.travel},{read_as(row.mm(), row.gf()).to_fixed(1)},{row.contact}",
  )
}
