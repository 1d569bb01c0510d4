// Words what a user should know about one log. Each kind of warning is given once for a log.
import ./flexes
import ./judging { Flaw }
import ./samples { Sample }
import ./travels { Travel }
import ./units { mm_text }

pub fn about(sample: Sample, travel: Travel?) -> List<Text> {
  doubts: List<Text?> = [
    contact_stays_open(sample),
    contact_opens_again(sample),
    if travel is none { bottom_may_be_early(sample) } else { none },
    flex_may_be_too_large(sample),
  ]

  Flaw.all.filter_map(flaw => skipped_for(flaw, sample)) + doubts.filter_map(doubt => doubt)
}

fn skipped_for(flaw: Flaw, sample: Sample) -> Text? {
  alike = sample.skipped.filter(skipped => skipped.flaw == flaw)
  first = try alike.first()
  others = if alike.size > 1 { ", and {alike.size - 1} more like it" } else { "" }
  "line {first.line}: skipped a stroke that {flaw.reason}{others}"
}

fn contact_stays_open(sample: Sample) -> Text? {
  missed = sample.complete.count(stroke => stroke.press.closed_from is none)
  if missed == 0 or missed == sample.complete.size { return none }
  "the contact stayed open in {missed} of {sample.complete.size} strokes"
}

fn contact_opens_again(sample: Sample) -> Text? {
  stroke = try sample.complete.first_where(each => each.press.opens_again)
  "line {stroke.line}: the contact opens again before the bottom"
}

// A bottom that was guessed may be a click or a second spring, if the probe got well past it.
fn bottom_may_be_early(sample: Sample) -> Text? {
  stroke = try sample.complete.first_where(each => each.press.overrun > judging.same_place)
  doubt = "a press goes on {mm_text(stroke.press.overrun)} past its bottom"
  "line {stroke.line}: {doubt} (if that bottom is wrong, use --travel)"
}

fn flex_may_be_too_large(sample: Sample) -> Text? {
  stroke = try sample.complete.first_where(each => each.press.run_back > flexes.most_run_back)
  doubt = "a press runs back by {mm_text(stroke.press.run_back)}"
  "line {stroke.line}: {doubt} (the flex is probably too large: see --flex)"
}
