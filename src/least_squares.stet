// Finds the numbers that make some errors small, by the method of Levenberg and Marquardt.

// A filter from a table settles in under 30.
const most_rounds = 100

// The step for measuring slopes. The unknowns should be on a scale where 1 is a large change.
const nudge = 1e-6

// Goes downhill from `start`, so it may miss a better answer that's elsewhere.
pub fn minimize(start: [F64], errors_at: fn([F64]) -> List<F64>) -> List<F64> {
  var best = copy start, errors = errors_at(start), damping = 1.0
  for _ in 0..most_rounds {
    slopes = List.filled_by(best.size, at => {
      var nudged = copy best
      nudged[at] += nudge
      moved = errors_at(nudged)
      List.filled_by(errors.size, each => (moved[each] - errors[each]) / nudge)
    })

    before = dot(errors, errors)

    // More damping makes a shorter and safer step.
    while damping < 1e6 {
      step = damped_step(slopes, errors, damping)
      tried = List.filled_by(best.size, at => best[at] + step[at])
      tried_errors = errors_at(tried)
      if dot(tried_errors, tried_errors) < before {
        best = tried
        errors = tried_errors
        damping /= 4.0
        break
      }

      damping *= 4.0
    }

    if not (dot(errors, errors) < before * (1.0 - 1e-6)) { break }
  }

  best
}

fn dot(a: [F64], b: [F64]) -> F64 {
  var total = 0.0
  for at, value in a { total += value * b[at] }
  total
}

// Solves the normal equations by elimination. They're positive definite, so no rows need swapping.
fn damped_step(slopes: [List<F64>], errors: [F64], damping: F64) -> List<F64> {
  size = slopes.size
  var rows = slopes.map(own => slopes.map(other => dot(own, other)) + [-dot(own, errors)])
  for at in 0..size { rows[at][at] += damping }
  for pivot in 0..size {
    for row in 0..size {
      if row == pivot { continue }
      times = rows[row][pivot] / rows[pivot][pivot]
      for column in pivot..=size { rows[row][column] -= times * rows[pivot][column] }
    }
  }

  List.filled_by(size, at => rows[at][size] / rows[at][at])
}
