fn log_of(positions: [Int]) -> List<Reading> {
  List.filled_by(positions.size, line => {
    Reading { line, position: positions[line], force: 0, contact: false }
  })
}

fn split_text(positions: [Int]) -> Text {
  split(log_of(positions))
    .map(stroke => "{stroke.press.map(r => r.position)}{stroke.release.map(r => r.position)}")
    .join(" ")
}

test "a pause belongs to the movement before it" {
  expect split_text([0, 500, 900, 900, 500, 0, 0, 500]) == "[0, 500, 900, 900][500, 0, 0] [500][]"
}

test "jitter isn't a turn, and its readings are left out" {
  expect split_text([0, 500, 301, 450, 900, 500, 699, 0, 20, 10]) == "[0, 500, 900][500, 0]"
  expect split_text([0, 500, 300, 900]) == "[0, 500][300] [900][]"
}

test "a log may be empty, or begin on the way up" {
  expect split_text([]) == ""
  expect split_text([900, 500, 0, 500]) == "[900][500, 0] [500][]"
}

type Step = Int where -300 <= it <= 300

test "no reading is used twice, or against the way that the probe was going" (steps: List<Step>) {
  positions = List.filled_by(steps.size, at => steps[..at + 1].sum())
  var lines = List<Int>()
  for stroke in split(log_of(positions)) {
    expect stroke.press.all(reading => reading.line == 0 or steps[reading.line] >= 0)
    expect stroke.release.all(reading => steps[reading.line] <= 0)

    // The origin ended a release, so it mustn't share a position, and a mean, with the press.
    if stroke.origin is some(origin) { expect origin.position < stroke.press[0].position }
    lines += (stroke.press + stroke.release).map(reading => reading.line)
  }

  expect lines.is_sorted() and Set.of(lines).size == lines.size
}
