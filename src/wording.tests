import ./catalog { BaseCurve, Blank }
import ./samples { box_frame, made, plain_blank, rx }

test "an edge is even only if it varies by less than 0.01 mm" {
  // A lens with no power thins a little toward the edge, and more so on a steeper base.
  frame = box_frame()
  var spreads = Set<Mm>()
  for curve in 300..500 by 5 {
    lens = made(rx("0"), frame, Blank { ..plain_blank(), base_curve: BaseCurve.units(curve) })
    spread = (lens.edge.max() else 0) - (lens.edge.min() else 0)
    spreads.add(spread)
    expect (where_thickest(lens, frame, :right) == "all around") == (spread <= 0.009)
  }

  expect spreads.has(0.009) and spreads.has(0.01)
}
