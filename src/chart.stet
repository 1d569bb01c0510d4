// Lays out the SVG. Every plot in it has the same axes, so that the switches can be compared.
import markup
import printf
import unicode
import ./batches { Batch }
import ./curves
import ./flexes
import ./layout { Axis }
import ./plots { Plot, px, text }
import ./report
import ./switches { Switch }
import ./units

const style: Html = embed "style.html"

const color_count = 8  // The style has a class for each.

const page_width = 1200.0
const margin = 24.0
const full_width = page_width - 2.0 * margin
const header_height = 100.0
const card_height = 450.0
const label_width = 132.0
const name_height = 20.0

table Mark | title: Str {
  bump     | "Bump"
  trigger  | "Trigger"
  reset    | "Reset"
  bottom   | "Bottom"
}

fn placed(x: F64, y: F64, content: Html) -> Html {
  "<g transform='translate({px(x)} {px(y)})'>{content}</g>\n"
}

fn Mark.shape(self) -> Html {
  match self {
    :bump => "<path class='solid' d='M0,-8 L7.5,5 L-7.5,5 Z'/>"
    :trigger => "<circle class='solid' r='6'/>"
    :reset => "<circle class='hollow' r='4'/>"
    :bottom => "<rect class='solid' x='-5' y='-5' width='10' height='10'/>"
  }
}

data Landmark { mark: Mark, travel: Int }

// The places to mark on the press, from the top down.
fn landmarks(switch: Switch) -> List<Landmark> {
  var found = List<Landmark>()
  if switch.bump is some(bump) {
    found.push(Landmark { mark: :bump, travel: bump.peak * curves.step })
  }

  if switch.mean.trigger is some(travel) { found.push(Landmark { mark: :trigger, travel }) }
  found.push(Landmark { mark: :bottom, travel: switch.mean.bottom() })
  found.sorted_by(landmark => landmark.travel)
}

fn Landmark.y(self, switch: Switch, plot: Plot) -> F64 {
  curve = if @mark is :reset { switch.mean.release } else { switch.mean.press }
  plot.y(curves.force_at(curve, @travel))
}

fn Landmark.marker(self, switch: Switch, plot: Plot) -> Html {
  placed(plot.x(@travel), @y(switch, plot), @mark.shape())
}

// Labels stand in a row above the plot, where no curve can run through them.
fn labels(switch: Switch, plot: Plot) -> Html {
  all = landmarks(switch)
  wanted = all.map(landmark => plot.x(landmark.travel))
  centers = layout.spread(wanted, label_width, plot.left + 62.0, plot.right - 52.0)
  var parts = List<Html>()
  for at, landmark in all {
    (x, center) = (px(wanted[at]), centers[at])
    route =
      "M{px(center)},{px(plot.top - 14.0)} L{x},{px(plot.top)} V{px(landmark.y(switch, plot))}"
    parts.push("<path class='leader' d='{route}'/>{landmark.marker(switch, plot)}")
    parts.push(text(center, plot.top - 37.0, "heading middle", landmark.mark.title))
    parts.push(text(center, plot.top - 21.0, "middle", report.press_at(switch, landmark.travel)))
  }

  if switch.mean.reset is some(travel) {
    parts.push(Landmark { mark: :reset, travel }.marker(switch, plot))
  }

  Html.join(parts)
}

// Lost energy is hatched, to tell it from the flat tint of the samples' range. A pattern takes its
// color from where it's defined, so each use needs one of its own.
fn hatched(id: Str, corners: Str) -> Html {
  """
    <pattern id='hatch-{id}' width='4' height='4' patternUnits='userSpaceOnUse' patternTransform='rotate(-40)'>
    <path class='hatch' d='M2,0 V4'/></pattern>
    <polygon class='lost' fill='url(#hatch-{id})' points='{corners}'/>
    """
}

fn fitted(words: Str, columns: Size) -> Text {
  unicode.truncate(printf.replace_control_chars(words), columns, "…")
}

fn in_color(index: Int, content: Html) -> Html {
  "<g class='color-{index % color_count}'>\n{content}</g>\n"
}

fn frame(width: F64, height: F64) -> Html {
  "<rect class='card' width='{px(width)}' height='{px(height)}' rx='10'/>\n"
}

fn footnote(switch: Switch) -> Text {
  [
    "Loses {report.energy_lost(switch)}",
    switch.bump.map(bump => "drops {units.gf_text(bump.drop)}") else "no bump",
    "rig noise {units.gf_text(switch.noise)}",
    switch.mean.reset.map(travel => "resets at {units.mm_text(travel)}") else "no reset seen",
  ].join(" · ")
}

fn flex_note(switch: Switch, plot: Plot) -> Html {
  flex = switch.flex else return ""
  text(plot.right, 46.0, "note end", "{flexes.text(flex)} taken out")
}

fn card(index: Int, switch: Switch, width: F64, travel: Axis, force: Axis) -> Html {
  plot = Plot {
    left: 52.0,
    top: 100.0,
    right: width - 24.0,
    bottom: card_height - 54.0,
    travel,
    force,
  }

  mean = switch.mean
  strokes = switch.stroke_count.with_noun("stroke", "strokes")
  samples = switch.sample_count.with_noun("sample", "samples")

  Html.join([
    frame(width, card_height),
    text(24.0, 32.0, "name", fitted(switch.name, 32)),
    text(plot.right, 31.0, "note end", "n = {strokes}, {samples}"),
    flex_note(switch, plot),
    plot.axes(),
    hatched("{index}", plot.outline(mean.press, mean.release)),
    plot.band(switch.members.map(member => member.press), mean.press.size),
    plot.band(switch.members.map(member => member.release), mean.press.size),
    plot.hard_stop(mean),
    plot.curve(mean.release, "release"),
    plot.curve(mean.press, "press"),
    labels(switch, plot),
    text(24.0, card_height - 18.0, "note", footnote(switch)),
  ])
}

// Puts every switch's mean loop in one plot, with its name beside the end of its press.
fn comparison(all: [Switch], height: F64, travel: Axis, force: Axis) -> Html {
  plot = Plot {
    left: 52.0,
    top: 44.0,
    right: full_width - 200.0,
    bottom: height - 52.0,
    travel,
    force,
  }

  ends = all.map(switch => plot.y(curves.force_at(switch.mean.press, switch.mean.bottom())))
  order = List.filled_by(all.size, index => index).sorted_by(index => ends[index])
  rows = layout.spread(order.map(index => ends[index]), name_height, plot.top, plot.bottom)

  var releases = List<Html>(), presses = List<Html>(), markers = List<Html>()
  for row, index in order {
    switch = all[index]
    start = "{px(plot.x(switch.mean.bottom()))},{px(ends[index])}"
    route = "M{start} H{px(plot.right - 10.0)} L{px(plot.right + 10.0)},{px(rows[row])}"
    name = text(plot.right + 14.0, rows[row] + 4.0, "heading", fitted(switch.name, 22))
    marks = landmarks(switch).map(landmark => landmark.marker(switch, plot))
    release = plot.curve(switch.mean.release, "release")
    releases.push(in_color(index, "<g opacity='0.55'>{release}</g>"))
    presses.push(in_color(index, plot.curve(switch.mean.press, "press")))
    markers.push(in_color(index, "<path class='leader' d='{route}'/>{marks}{name}"))
  }

  Html.join([frame(full_width, height), plot.axes()] + releases + presses + markers)
}

fn legend(all: [Switch]) -> Html {
  single = all.count(switch => switch.sample_count == 1)
  range = if single == 0 {
    "samples"
  } else if single == all.size {
    "strokes"
  } else {
    "samples, or of one sample's strokes"
  }

  box = "-12,-6 12,-6 12,6 -12,6"
  var entries: List<(Html, Text)> = [
    (plots.line(-12.0, 0.0, 12.0, 0.0, "press"), "Press"),
    (plots.line(-12.0, 0.0, 12.0, 0.0, "release"), "Release"),
  ]
  entries.push((Mark.trigger.shape(), "Contact closes"))
  entries.push((Mark.reset.shape(), "Contact opens"))
  entries.push((hatched("legend", box), "Energy lost"))
  entries.push(("<polygon class='band' points='{box}'/>", "Range of {range}"))

  var parts = List<Html>(), x = margin + 14.0
  for (swatch, words) in entries {
    parts.push(placed(x, 76.0, "{swatch}{text(18.0, 4.0, "note", words)}"))
    x += 60.0 + 5.8 * F64(words.size)
  }

  "<g color='#4d5159'>{parts}</g>\n"
}

fn force_axis(all: [Switch]) -> Axis { layout.force_axis(all.flat_map(switch => switch.members)) }

// If no key is heavier than `limit` before its first spike, the axis goes at most half as far
// again.
pub proof fn no_spike_sets_the_force_axis(batches: [Batch], all: [Switch], limit: Int) {
  require batches.size == all.size
  require every at in 0..all.size {
    switches.combine(all[at].name, batches[at], all[at].flex) == all[at]
  }

  require every batch in batches {
    batch.samples.all(each => switches.key_is_under(each, limit))
  }

  claim 2 * force_axis(all).high <= 3 * max(limit, 10 * units.gf)
}

pub fn draw(title: Str, all: [Switch]) -> Text {
  travel = layout.travel_axis(all.flat_map(switch => switch.members))
  force = force_axis(all)
  columns = if all.size == 1 { 1 } else { 2 }
  width = (full_width + margin) / F64(columns) - margin

  var parts: List<Html> = [text(margin, 48.0, "title", fitted(title, 76)), legend(all)]
  var top = header_height
  if all.size > 1 {
    height = max(card_height, 100.0 + name_height * F64(all.size))
    parts.push(placed(margin, top, comparison(all, height, travel, force)))
    top += height + margin
  }

  for index, switch in all {
    x = margin + F64(index % columns) * (width + margin)
    y = top + F64(index / columns) * (card_height + margin)
    parts.push(placed(x, y, in_color(index, card(index, switch, width, travel, force))))
  }

  height = px(top + F64(all.size.ceil_div(columns)) * (card_height + margin))
  picture: Html = """
    <svg xmlns='http://www.w3.org/2000/svg' width='{px(page_width)}' height='{height}' viewBox='0 0 {px(page_width)} {height}'>
    <title>{printf.replace_control_chars(title)}</title>
    {style}<rect class='page' width='100%' height='100%'/>
    {parts}</svg>

    """
  picture.xml()
}
