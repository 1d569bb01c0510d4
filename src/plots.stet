// Draws axes and curves in one rectangle of the picture.
import markup
import ./curves { Curve }
import ./layout { Axis }
import ./loops { Loop }
import ./units { gf, mm }

pub data Plot { left: F64, top: F64, right: F64, bottom: F64, travel: Axis, force: Axis }

pub fn px(coordinate: F64) -> Text { coordinate.to_fixed(1) }

pub fn text(x: F64, y: F64, class: Str, words: Str) -> Html {
  "<text x='{px(x)}' y='{px(y)}' class='{class}'>{words}</text>\n"
}

pub fn line(x1: F64, y1: F64, x2: F64, y2: F64, class: Str) -> Html {
  "<path class='{class}' d='M{px(x1)},{px(y1)} L{px(x2)},{px(y2)}'/>\n"
}

fn fraction(axis: Axis, value: Int) -> F64 { F64(value - axis.low) / F64(axis.high - axis.low) }

pub fn Plot.x(self, travel: Int) -> F64 { @left + (@right - @left) * fraction(@travel, travel) }
pub fn Plot.y(self, force: Int) -> F64 { @bottom - (@bottom - @top) * fraction(@force, force) }

pub fn Plot.axes(self) -> Html {
  var parts = List<Html>()
  for force in @force.low..=@force.high by @force.tick {
    y = @y(force)
    parts.push(line(@left, y, @right, y, if force == 0 { "axis" } else { "grid" }))
    parts.push(text(@left - 8.0, y + 4.0, "note end", "{force / gf}"))
  }

  for travel in 0..=@travel.high by @travel.tick {
    x = @x(travel)
    parts.push(line(x, @bottom, x, @bottom + 4.0, "axis"))
    parts.push(text(x, @bottom + 18.0, "note middle", "{F64(travel) / F64(mm)}"))
  }

  parts.push(text(@left - 8.0, @top - 14.0, "note end", "gf"))
  parts.push(text(@right, @bottom + 36.0, "note end", "travel, mm"))
  Html.join(parts)
}

fn Plot.vertices(self, curve: Curve) -> List<Text> {
  List.filled_by(curve.size, at => "{px(@x(at * curves.step))},{px(@y(curve[at]))}")
}

pub fn Plot.curve(self, curve: Curve, class: Str) -> Html {
  "<polyline class='{class}' points='{@vertices(curve).join(" ")}'/>\n"
}

// The corners of the polygon between two curves.
pub fn Plot.outline(self, upper: Curve, lower: Curve) -> Text {
  (@vertices(upper) + @vertices(lower).reversed()).join(" ")
}

// Shades from the lightest to the heaviest of these curves, for `size` steps.
pub fn Plot.band(self, members: [Curve], size: Size) -> Html {
  var lightest = List<Int>(), heaviest = List<Int>()
  for at in 0..size {
    forces = members.map(curve => curves.force_at_step(curve, at))
    lightest.push(forces.min() else panic("a switch has a member"))
    heaviest.push(forces.max() else panic("a switch has a member"))
  }

  "<polygon class='band' points='{@outline(heaviest, lightest)}'/>\n"
}

// The spike is drawn as a wall that runs to the top of the plot, whatever its real height.
pub fn Plot.hard_stop(self, mean: Loop) -> Html {
  x = @x(mean.bottom())
  line(x, @y(curves.force_at(mean.release, mean.bottom())), x, @top, "wall")
}
