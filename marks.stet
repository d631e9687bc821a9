// Ranks a valve's marks. Makers number them in either direction, so the curves decide which is
// tighter.

import ./curves { Curve, Curves, Unsolved }
import ./heating { Part }

// Two losses, or two flows, are alike if they're within this fraction of each other. A table's
// rounding says nothing of which mark is tighter.
const alike_fraction = 1e-6

// Marks that are still alike are compared at this many flows, down to this fraction of the target.
const sample_count = 1_000
const least_sample = 0.01

// Returns the position of each of a part's marks, tightest first, leaving out any repeats.
pub fn rank_marks(at: Size, part: Part, reserve: F64, pump_pressure: F64, ask: Curves) -> List<Size>
    fails Unsolved {
  claim if succeeds { Curve.answer never failed }

  :radiator(radiator) = part.kind else return []
  curves = radiator.marks.map(mark => Curve { part: at, setting: mark, is_pump: false })
  target = radiator.target(reserve)
  losses = curves.map(curve => curve.drop(target, ask))

  // This first sort puts repeats, and marks whose losses are alike, next to each other. It's the
  // whole ranking unless some are alike, and then telling them apart takes many more questions.
  var ranking = List<Size>.filled_by(curves.size, position => position)
  ranking.sort_by(position => (-losses[position], radiator.marks[position]))
  ranking.dedup_by(position => radiator.marks[position])

  // A flow limiter loses the same at every mark that's wide enough, so those differ only in how
  // much they let through.
  has_tie = any rank in 1..ranking.size {
    are_alike(losses[ranking[rank - 1]], losses[ranking[rank]])
  }

  if not has_tie { return ranking }
  passed = curves.map(curve => curve.flow_passed(pump_pressure, target, ask))

  // Its marks can meet again at the pump's pressure too, if its curve jumps by less than that.
  top = max(target, passed.max() else target)
  samples = List<List<F64>>.filled_by(curves.size, a => {
    has_twin = ranking.any(
      b => b != a and are_alike(losses[a], losses[b]) and are_alike(passed[a], passed[b])
    )
    if has_twin { sample_losses(curves[a], top, target * least_sample, ask) } else { [] }
  })

  // The last sort is stable, so the one before it decides the order of marks that nothing tells
  // apart. That has to be by their numbers, and not by the rounding in their losses.
  ranking.sort_by(position => radiator.marks[position])
  ranking.sort_with((a, b) => {
    if not are_alike(losses[a], losses[b]) { return losses[a] > losses[b] }
    if not are_alike(passed[a], passed[b]) { return passed[a] < passed[b] }
    loses_more(samples[a], samples[b])
  })

  ranking
}

fn are_alike(a: F64, b: F64) -> Bool { (a - b).abs() <= alike_fraction * max(a, b) }

// Returns the losses at flows that fall by equal ratios.
fn sample_losses(curve: Curve, from: F64, to: F64, ask: Curves) -> List<F64> fails Unsolved {
  List.filled_by(
    sample_count,
    at => curve.drop(from * (to / from).pow(F64(at) / F64(sample_count)), ask),
  )
}

// Goes by the first pair of losses that aren't alike. If they all are, as a blockage can make them,
// one mark has to lose more throughout.
fn loses_more(losses: [F64], others: [F64]) -> Bool {
  for at, loss in losses {
    if not are_alike(loss, others[at]) { return loss > others[at] }
  }

  every at in 0..losses.size { losses[at] > others[at] }
}
