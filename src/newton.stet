// Finds one step of Newton's method, which goes to the bottom of a bowl-shaped model of the misfit.
import math
import ./misfit { Misfit }

// How far one unknown may change. `stiffness` is added to its curvature, to shorten the step.
pub data Leeway { least: F64, most: F64, stiffness: F64 }

// Returns each unknown's change, or none if the model isn't a bowl even with the stiffness. One
// that would go too far is held at the end of its leeway, and the others are solved for again.
pub fn step(here: Misfit, leeways: [Leeway]) -> List<F64>? {
  var held = List<F64?>()
  for i, leeway in leeways {
    room = if here.downhill[i] > 0.0 { leeway.most } else { leeway.least }
    held.push(if room == 0.0 { 0.0 } else { none })
  }

  // Each pass but the last holds at least one more.
  for _ in 0..=leeways.size {
    changes = try step_holding(here, leeways, held)
    var is_within = true
    for i, leeway in leeways {
      if leeway.least <= changes[i] <= leeway.most { continue }
      held[i] = if changes[i] < leeway.least { leeway.least } else { leeway.most }
      is_within = false
    }

    if is_within { return changes }
  }

  none
}

// Returns how far the model says that these changes lower the misfit.
pub fn expected_fall(here: Misfit, changes: [F64]) -> F64 {
  var fall = 0.0
  for i, row in here.curvature {
    rise = math.dot(row[..i], changes[..i]) + row[i] * changes[i] / 2.0
    fall += changes[i] * (here.downhill[i] - rise)
  }

  fall
}

fn step_holding(here: Misfit, leeways: [Leeway], held: [F64?]) -> List<F64>? {
  free = List.filled_by(held.size, i => i).filter(i => held[i] is none)
  var changes = held.map(change => change else 0.0), rows = List<List<F64>>(), pulls = List<F64>()
  for n, i in free {
    var row = free[..=n].map(j => here.curvature[i][j]), pull = here.downhill[i]
    row[n] += leeways[i].stiffness
    for j, kept in held {
      if kept is some(change) { pull -= here.curvature[max(i, j)][min(i, j)] * change }
    }

    rows.push(row)
    pulls.push(pull)
  }

  for n, change in try solve(rows, pulls) { changes[free[n]] = change }
  changes
}

// Solves symmetric equations, whose rows end at the diagonal, by Cholesky's method. Returns none
// unless they're positive definite.
fn solve(take rows: List<List<F64>>, take values: List<F64>) -> List<F64>? {
  for i in 0..rows.size {
    for j in 0..i {
      rows[i][j] = (rows[i][j] - math.dot(rows[i][..j], rows[j][..j])) / rows[j][j]
    }

    pivot = rows[i][i] - math.dot(rows[i][..i], rows[i][..i])
    if not pivot > 0.0 { return none }
    rows[i][i] = pivot.sqrt()
  }

  for i, row in rows {
    values[i] = (values[i] - math.dot(row[..i], values[..i])) / row[i]
  }

  for i, row in reverse rows {
    values[i] /= row[i]
    for j in 0..i { values[j] -= row[j] * values[i] }
  }

  values
}
