// The best fit as SPEC.md words it, slowly and in exact fractions. It uses none of the program.
//
// For each choice of stores to leave at zero, it solves the normal equations for the others. Of the
// answers that have no negative store, it keeps the one with the least weighted squared change.
import big { Integer }

pub data Node { parent: Int?, forecast: Integer, weight: Integer }

// Each node's figure is its numerator over the one denominator.
pub data Fractions { numerators: List<Integer>, denominator: Integer }

pub fn is_store(nodes: [Node], at: Int) -> Bool { not nodes.any(node => node.parent == at) }

fn counts_toward(nodes: [Node], store: Int, at: Int) -> Bool {
  store == at or nodes[store].parent is some(parent) and counts_toward(nodes, parent, at)
}

fn sum_over(count: Int, term: fn(Int) -> Integer?) -> Integer {
  var sum = Integer.from_int(0)
  for at in 0..count {
    if term(at) is some(value) { sum = sum.add(value) }
  }

  sum
}

// Gauss-Jordan elimination without fractions. Each row ends with its right-hand side.
fn solve_equations(take rows: List<List<Integer>>) -> Fractions {
  var previous = Integer.from_int(1)
  for step in 0..rows.size {
    pivot = copy rows[step]
    for at in 0..rows.size {
      if at == step { continue }
      rows[at] = List.filled_by(pivot.size, column => {
        crossed = rows[at][column].mul(pivot[step]).sub(pivot[column].mul(rows[at][step]))
        crossed.div_rounded(previous, :floor) else panic("the equations have one solution")
      })
    }

    previous = pivot[step]
  }

  Fractions { numerators: rows.map(row => row[rows.size]), denominator: previous }
}

fn fit_with(nodes: [Node], free: [Int]) -> Fractions {
  solved = solve_equations(free.map(store => {
    weights = free.map(other => sum_over(nodes.size, at => {
      is_shared = counts_toward(nodes, store, at) and counts_toward(nodes, other, at)
      if is_shared { nodes[at].weight } else { none }
    }))

    target = sum_over(nodes.size, at => {
      if counts_toward(nodes, store, at) { nodes[at].weight.mul(nodes[at].forecast) } else { none }
    })

    weights + [target]
  }))

  numerators = List.filled_by(nodes.size, at => sum_over(free.size, i => {
    if counts_toward(nodes, free[i], at) { solved.numerators[i] } else { none }
  }))

  Fractions { numerators, denominator: solved.denominator }
}

// Returns the weighted squared change, times the square of the denominator.
fn cost(nodes: [Node], fit: Fractions) -> Integer {
  sum_over(nodes.size, at => {
    fit.numerators[at].sub(nodes[at].forecast.mul(fit.denominator)).pow(2).mul(nodes[at].weight)
  })
}

pub fn exact_fit(nodes: [Node]) -> Fractions {
  stores = List.filled_by(nodes.size, at => at).filter(at => is_store(nodes, at))
  var best = fit_with(nodes, [])
  for choice in 1..1 << stores.size {
    var free = List<Int>()
    for bit, store in stores {
      if ((choice >> bit) & 1) == 1 { free.push(store) }
    }

    fit = fit_with(nodes, free)
    if fit.numerators.any(numerator => numerator.sign() < 0) { continue }
    ours = cost(nodes, fit).mul(best.denominator.pow(2))
    if ours.compare(cost(nodes, best).mul(fit.denominator.pow(2))) < 0 { best = fit }
  }

  best
}
