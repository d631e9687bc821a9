// Ranks a valve's marks. Makers number them in either direction, so the curves decide which is
// tighter.

import ./curves { Curve, Curves, Unsolved }
import ./heating { Part }

// Returns the position of each of a part's marks, tightest first, leaving out any repeats.
pub fn rank_marks(at: Size, part: Part, reserve: F64, pump_pressure: F64, ask: Curves) -> List<Size>
    fails Unsolved {
  :radiator(radiator) = part.kind else return []
  curves = radiator.marks.map(mark => Curve { part: at, setting: mark, is_pump: false })
  target = radiator.target(reserve)
  losses = curves.map(curve => curve.drop(target, ask))
  var ranking = List<Size>.filled_by(curves.size, position => position)
  ranking.sort_by(position => (-losses[position], radiator.marks[position]))
  ranking.dedup_by(position => radiator.marks[position])

  // A flow limiter loses the same at every mark that's wide enough, so those differ only in how
  // much they let through.
  has_tie = any rank in 1..ranking.size { losses[ranking[rank - 1]] == losses[ranking[rank]] }
  if has_tie {
    passed = curves.map(curve => curve.flow_passed(pump_pressure, target, ask))
    ranking.sort_by(position => (-losses[position], passed[position]))
  }

  ranking
}
