// Finds which entries the best fit holds at a limit.
//
// With limits on both sides, holding one entry can release another, so they can't be found round by
// round. Instead each entry gets a *curve*: its figure at every price that its parent might give
// it. That's a rising line, which bends wherever the entry or one below it leaves its min or
// reaches its max. A parent's curve comes from the sum of its children's.
//
// The company's price is zero, so it has *passed* the bends below that. An entry's own limits cut
// off both ends of its curve: the bends below its min are passed at any price, and those above its
// max never are. The bends that are passed say which entries are held.
import big { Integer }
import ./problem { Problem }

// At `price`, the curve's give changes by `change`. The give is how much the figure rises with the
// price, times 2^bits.
data Bend { price: Integer, change: Integer, entry: Int, is_max: Bool }

// The figure is `least` up to the first bend, and is flat again after the last. There are always
// two or more, in order of price. Those at one price have to keep their order.
data Curve { least: Integer, bends: List<Bend> = [] }

type Search { problem: read Problem, ceiling: Integer, bits: Size, held: List<Integer?> }

// Every entry gets a max that's at most the ceiling. That changes no best fit, and without it
// the curves would run on to prices that grow with each level.
fn Search.highest(self, entry: Int) -> Integer {
  if @problem.highest(entry) is some(high) and high.compare(@ceiling) < 0 { high } else { @ceiling }
}

fn Search.pass(edit self, bend: Bend) {
  @held[bend.entry] = if bend.is_max { @highest(bend.entry) } else { none }
}

// Returns `a * 2^bits / b`, rounded down.
fn Search.ratio(self, a: Integer, b: Integer) -> Integer {
  a.shl(@bits).div_rounded(b, :floor) else panic("every divisor is positive")
}

// Returns the price that it takes to move just this entry from its forecast to `figure`.
fn Search.pull(self, entry: Int, figure: Integer) -> Integer {
  figure.sub(@problem.forecasts[entry]).mul(@problem.weights[entry])
}

fn Search.store_curve(edit self, entry: Int) -> Curve {
  least = @problem.lowest(entry)
  give = @ratio(Integer.from_int(1), @problem.weights[entry])
  @held[entry] = least
  Curve {
    least,
    bends: [
      Bend { price: @pull(entry, least), change: give, entry, is_max: false },
      Bend { price: @pull(entry, @highest(entry)), change: give.neg(), entry, is_max: true },
    ],
  }
}

// A point on the sum of a parent's children's curves, and the give just after it.
data Point { price: Integer, figure: Integer, give: Integer }

// Moves the point up to `figure`, which it reaches by the price `end`, but for rounding.
fn Search.move_to(self, edit point: Point, figure: Integer, end: Integer) {
  price = point.price.add(@ratio(figure.sub(point.figure), point.give))
  point.price = if price.compare(end) < 0 { price } else { end }
  point.figure = figure
}

// Walks up the sum of the children's curves, and returns the parent's own.
fn Search.parent_curve(edit self, entry: Int, children: Curve) -> Curve {
  (lowest, highest) = (@problem.lowest(entry), @highest(entry))
  (zero, scale) = (Integer.from_int(0), Integer.from_int(1).shl(@bits))
  var is_at_min = lowest.compare(children.least) > 0
  var curve = Curve { least: if is_at_min { lowest } else { children.least } }
  if is_at_min { @held[entry] = lowest }

  var point = Point { price: children.bends[0].price, figure: children.least, give: zero }
  var own_give = zero
  for at, bend in children.bends {
    point.give = point.give.add(bend.change)

    // The parent's own weight makes it yield less than its children do.
    give = @ratio(point.give, scale.add(point.give.mul(@problem.weights[entry])))
    if is_at_min {
      @pass(bend)
    } else {
      price = point.price.add(@pull(entry, point.figure))
      curve.bends.push(Bend {
        price,
        change: give.sub(own_give),
        entry: bend.entry,
        is_max: bend.is_max,
      })
    }

    next = children.bends.get(at + 1) else break
    var reached = point.figure.add(next.price.sub(point.price).mul(point.give).shr(@bits))

    // Limits that don't clash can be met, so only rounding leaves the last stretch short of the
    // min.
    if at + 2 == children.bends.size and reached.compare(lowest) < 0 { reached = lowest }
    if is_at_min and reached.compare(lowest) >= 0 {
      @move_to(edit point, lowest, next.price)
      price = point.price.add(@pull(entry, lowest))
      curve.bends.push(Bend { price, change: give, entry, is_max: false })
      is_at_min = false
    }

    if reached.compare(highest) > 0 {
      @move_to(edit point, highest, next.price)
      price = point.price.add(@pull(entry, highest))
      curve.bends.push(Bend { price, change: give.neg(), entry, is_max: true })
      break
    }

    point.price = next.price
    point.figure = reached
    own_give = give
  }

  curve
}

fn sum_of(edit curves: [Curve]) -> Curve {
  var sum = Curve { least: Integer.from_int(0) }
  for edit curve in curves {
    sum.least = sum.least.add(curve.least)
    sum.bends.append(replace(edit curve.bends, []))
  }

  sum.bends.sort_with((a, b) => a.price.compare(b.price) < 0)
  sum
}

// Returns the figure at which each entry is held, or none if it's free. A store with no min may be
// held at zero. The limits mustn't clash, `ceiling` has to be well above every figure of the best
// fit, and `scale` at least as large as its prices.
pub fn find(problem: Problem, ceiling: Integer, scale: Integer) -> List<Integer?> {
  shape = problem.tree
  bits = scale.magnitude.bit_length()
  var search = Search { problem, ceiling, bits, held: List.filled(shape.size(), none) }
  var curves = List.filled(shape.size(), Curve { least: Integer.from_int(0) })
  for entry in reverse 0..shape.size() {
    curves[entry] = if shape.is_store(entry) {
      search.store_curve(entry)
    } else {
      children = sum_of(edit curves[shape.first_child(entry)..shape.children_end(entry)])
      search.parent_curve(entry, children)
    }
  }

  for bend in curves[0].bends {
    if bend.price.sign() < 0 { search.pass(bend) }
  }

  search.held
}
