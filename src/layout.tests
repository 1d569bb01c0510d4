import ./readings
import ./samples
import ./setups { Setup }
import ./testing/program { measure }
import ./testing/rig { Key, Rig, red }

test "no spike sets the force axis, however tall it is or wherever the steps fall on it" {
  key = Key { stop_stiffness: each(200.0, 2000.0, 5_000_000.0), bottom: each(3.93, 3.97, 4.0) }
  bench = Rig { step: each(0.005, 0.05), backlash: each(0.0, 0.1), noise: 0.1 }
  axis = force_axis(measure([bench.full_strokes(key, 2)]).members)
  expect axis == Axis { low: 0, high: 70 * gf, tick: 10 * gf }
}

test "the axis goes under zero only for a real pull" {
  (dip, low) = each((-200, 0), (-12 * gf, -15 * gf))
  sticky = Loop { press: [0, 50 * gf], release: [0, dip], trigger: none, reset: none }
  expect force_axis([sticky]).low == low
}

expect spread([10.0, 50.0, 50.0], 10.0, 0.0, 100.0) == [10.0, 45.0, 55.0]

test "labels never overlap or leave their range" (places: [u8; 5]) {
  placed = spread(places.sorted().map(place => F64(place)), 30.0, 20.0, 200.0)
  expect placed[0] >= 20.0 and placed[4] <= 200.0
  for at in 1..5 { expect placed[at] - placed[at - 1] >= 30.0 }
}

test "no spike sets the force axis, whatever the stop does after it" (
  past_stop: List<u16>,
  turn: u8,
) {
  (first, rest) = (List.filled(10, 121), past_stop.flat_map(force => List.filled(6, Int(force))))
  spikes = first + rest + List.filled(turn, 61)
  var rows = List.filled_by(226, at => {
    "{F64(at - 25) * 0.02},{red.force(F64(at - 25) * 0.02, true)}"
  })

  for at, force in spikes { rows.push("{4.02 + F64(at) * 0.02},{force}") }
  log = (["travel,force"] + rows + rows.reversed()).join("\n") + "\n"
  expect force_axis(measure([log]).members) == Axis { low: 0, high: 70 * gf, tick: 10 * gf }
}

test "a coarse step that lands just inside the stop doesn't set the force axis" {
  switch = measure([Rig { step: 0.25 }.log(Key { ..red, bottom: 3.99 }, [-1.0, 4.5, -1.0])])
  expect force_axis(switch.members).high == 70 * gf
}

test "no spike sets the force axis, however much of the key is lost in the noise or the zero" (
  noise: u8,
  too_low_by: u8,
) {
  bench = Rig { offset: -F64(too_low_by), overtravel: 0.49, step: each(0.02, 0.2) }
  log = readings.parse(bench.full_strokes(red, 1))
  complete = samples.analyze(log, Setup { noise: Int(noise) * gf }).complete
  expect force_axis(complete.map(loops.of_stroke)).high <= 70 * gf
}
