// Lays currents along a chart's channels.
import random { Rng }
import ./chart { Chart }
import ./grid { Vector, zero }

// How far a current reaches from its middle, up and down the stream.
const reach = 2

// Each current pushes one square across, one up or down, or both.
pub spec fn has_unit_pushes(chart: Chart) -> Bool {
  every _, push in chart.currents { max(push.x.abs(), push.y.abs()) == 1 }
}

// Adds up to `count` currents, as many as there's room for. Each is a patch of equal pushes.
pub fn add(edit chart: Chart, count: Size, edit rng: Rng) {
  claim identical(chart, Chart { ..old chart, currents: chart.currents })
  claim if has_unit_pushes(old chart) { has_unit_pushes(chart) }

  var middles = chart.water(), added = 0
  rng.shuffle(edit middles)
  for middle in middles {
    if added == count { return }
    if middle.around(2 * reach + 1).any(point => chart.currents.has(point)) { continue }
    pushes = zero.around(1).filter(push => push != zero and has_open_run(chart, middle, push))
    push = rng.choice(pushes) else continue
    for point in patch(chart, middle, push) { chart.currents[point] = push }
    added += 1
  }
}

// A current has to follow its channel, so it needs clear water ahead and behind.
fn has_open_run(chart: Chart, middle: Vector, push: Vector) -> Bool {
  chart.is_clear(middle.minus(push.times(reach)), middle.plus(push.times(reach + 1)))
}

// Returns a band of water through `middle`, without the points that would push straight onto land.
fn patch(chart: Chart, middle: Vector, push: Vector) -> List<Vector> {
  middle.around(reach).filter(point => {
    offset = point.minus(middle)
    offset.cross(push).abs() <= 1
      and chart.is_clear(middle, point)
      and chart.is_clear(point, point.plus(push))
  })
}
