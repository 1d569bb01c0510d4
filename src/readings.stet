// Reads a rig's log, which is CSV with a header that names the columns and their units.
import csv
import ./stats
import ./units { Measured }

pub data Reading {
  line: Int,
  position: Measured,  // On the rig's own scale. It grows as the probe goes down.
  force: Measured,
  contact: Bool,  // The level on the wire. Which level means "closed" depends on the rig.
}

pub table Quantity | known_units: Str {
  travel           | "mm, um or in"
  force            | "gf, kgf, cN, mN or N"
  contact          | "0 or 1"
}

pub type Problem =
  | not_csv(csv.ParseError)
  | no_column(Quantity)
  | two_columns(Quantity)
  | unknown_unit(Quantity)
  | bad_cell(line: Int, Quantity)
  | out_of_range(line: Int, Quantity)

pub fn Problem.message(self) -> Text {
  match self {
    :not_csv(error) => "{error}"
    :no_column(quantity) => "the header has no {quantity.name} column"
    :two_columns(quantity) => "the header has more than one {quantity.name} column"
    :unknown_unit(quantity) => "the {quantity.name} column has to be in {quantity.known_units}"
    :bad_cell(line, :contact) => "line {line}: the contact isn't 0 or 1"
    :bad_cell(line, quantity) => "line {line}: the {quantity.name} isn't a number"
    :out_of_range(line, quantity) => "line {line}: the {quantity.name} is out of range"
  }
}

table quantity_named(word: Str) -> Quantity? {
  "travel" or "position" or "displacement" or "distance" or "z" => :travel
  "force" or "load" or "weight"       => :force
  "contact" or "closed" or "actuated" => :contact
  else                                => none
}

// How many micrometers or milligrams-force the unit is.
table scale_of(quantity: Quantity, unit: Str) -> F64? {
  :travel  | "" or "mm"                   => 1000.0
  :travel  | "um" or "µm" or "μm"         => 1.0
  :travel  | "in"                         => 25_400.0
  :force   | "" or "g" or "gf" or "grams" => 1000.0
  :force   | "kg" or "kgf"                => 1_000_000.0
  :force   | "mn"                         => 101.971621
  :force   | "cn"                         => 1019.71621
  :force   | "n"                          => 101_971.621
  :contact | _                            => 1.0
  _        | _                            => none
}

table contact_level(word: Str) -> Bool? {
  "1" or "true" or "on" or "closed" or "high" => true
  "0" or "false" or "off" or "open" or "low"  => false
  else                                        => none
}

data Column { quantity: Quantity, index: Int, scale: F64 }

const punctuation = ascii_set(" _-/()[]")

// A heading is a quantity and then a unit, as in "Force (cN)" or "travel_mm".
fn find_column(headings: [Text], quantity: Quantity) -> Column? {
  var found: Column? = none, is_named = false
  for index, heading in headings {
    lower = heading.lower_ascii()
    words = lower.split_in(punctuation).filter(word => not word.is_empty())
    if words.is_empty() or quantity_named(words[0]) != quantity { continue }
    is_named = true
    scale = scale_of(quantity, words[1..].join(" ")) else continue
    if found is not none { fail Problem.two_columns(quantity) }
    found = Column { quantity, index, scale }
  }

  if is_named and found is none { fail Problem.unknown_unit(quantity) }
  found
}

fn Column.number(self, row: [Text], line: Int) -> Measured {
  cell = row[@index].trim().replace(",", ".")
  number = cell.to_float() else fail Problem.bad_cell(line, @quantity)
  units.measure(number, @scale) else fail Problem.out_of_range(line, @quantity)
}

fn Column.level(self, row: [Text], line: Int) -> Bool {
  contact_level(row[@index].trim().lower_ascii()) else fail Problem.bad_cell(line, @quantity)
}

// Leaves an empty line for each comment, so that messages have the file's own line numbers.
fn without_comments(text: Str) -> Text {
  var kept = ""
  for line in text.trim_prefix("\u{feff}").lines() {
    if not line.is_blank() and not line.trim_start().starts_with("#") { kept.add(line) }
    kept.add("\n")
  }

  kept
}

const word_breaks = ascii_set_where(byte => not byte.is_letter())

// Whether the text has a log's header. It may still have a unit or a row that can't be read.
pub fn has_header(text: Str) -> Bool {
  header = without_comments(text).trim_start().cut('\n').0.lower_ascii()
  named = header.split_in(word_breaks).filter_map(word => quantity_named(word))
  named.has(:travel) and named.has(:force)
}

// A logger that's killed may stop within a number, and only a line end shows that it didn't. A
// header that's all there is stays, since it has no number to get wrong.
fn whole_lines(text: Str) -> Text {
  kept = without_comments(text[..text.find_last('\n').map(at => at + 1) else 0])
  if kept.is_blank() { without_comments(text) } else { kept }
}

// A row that was cut within a cell of several lines has no line end either. It's told from a stray
// quote by having swallowed no other row.
fn has_next_row(edit rows: csv.Reader, text: Str, separator: csv.Separator) -> Bool {
  rows.next() catch error {
    swallowed = text.lines()[error.line..]
    if error.kind != :unclosed_quote or swallowed.any(line => line.has(separator)) { fail error }
    false
  }
}

fn read_rows(text: Str) -> List<Reading> {
  separator = csv.guess_separator(text)
  var rows = csv.named_reader(text, separator)
  travel = find_column(rows.names, :travel) else fail Problem.no_column(:travel)
  force = find_column(rows.names, :force) else fail Problem.no_column(:force)
  contact = find_column(rows.names, :contact)

  var readings = List<Reading>()
  while has_next_row(edit rows, text, separator) {
    readings.push(Reading {
      line: rows.line,
      position: travel.number(rows.row, rows.line),
      force: force.number(rows.row, rows.line),
      contact: contact is some(column) and column.level(rows.row, rows.line),
    })
  }

  readings
}

// A rig that's built on a 3D printer logs a height, so the key is pressed at the low end. Only the
// ends tell, since a tactile switch may get lighter over most of its travel.
fn logs_height(readings: [Reading]) -> Bool {
  forces = readings.sorted_by(reading => reading.position).map(reading => Int(reading.force))
  count = 1 + forces.size / 200
  low_end = stats.median(forces.first_items(count)) else return false
  high_end = stats.median(forces.last_items(count)) else return false
  low_end > high_end
}

fn turn_over(edit readings: [Reading]) {
  for edit reading in readings { reading.position = -reading.position }
}

// Which way is down is guessed from a few readings at each end of a log, and those may be wild. So
// the log is turned over if only that gives a usable result.
pub fn either_way<T: Owned>(
  take log: List<Reading>,
  measure: fn([Reading]) -> T,
  is_usable: fn(T) -> Bool,
) -> T {
  as_guessed = measure(log)
  if is_usable(as_guessed) { return as_guessed }

  turn_over(edit log)
  turned = measure(log)
  if is_usable(turned) { turned } else { as_guessed }
}

// `tare` is taken off every force.
pub fn parse(text: Str, tare: Measured = 0) -> List<Reading> fails Problem {
  var readings = read_rows(whole_lines(text)) catch csv.ParseError(error) {
    fail Problem.not_csv(error)
  }

  for edit reading in readings {
    reading.force =
      Measured.of(reading.force - tare) else fail Problem.out_of_range(reading.line, :force)
  }

  if logs_height(readings) { turn_over(edit readings) }
  readings
}
