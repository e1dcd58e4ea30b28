// Finds which entries the best fit holds at a limit.
//
// With limits on both sides, holding one entry can release another, so they can't be found round by
// round. Instead each entry gets a *curve*: its figure at every price that its parent might give
// it. That's a rising line, which bends wherever the entry or one below it leaves its min or
// reaches its max. A parent's curve comes from the sum of its children's.
//
// The company's price is zero, so it has *passed* the bends below that. An entry's own limits cut
// off both ends of its curve: the bends below its min are passed at any price, and those above its
// max never are. The bends that are passed say which entries are held.
import big { Integer }
import ./problem { Problem }

// At `price`, the curve's give changes by `change`. The give is how much the figure rises with the
// price, times 2^bits.
data Bend { price: Integer, change: Integer, entry: Int, is_max: Bool }

// The figure is `least` up to the first bend, and is flat again after the last. There are always
// two or more, in order of price. Those at one price have to keep their order.
data Curve { least: Integer, bends: List<Bend> = [] }

// `one` is a give of one, which is 2^bits.
type Search {
  problem: read Problem,
  ceiling: Integer,
  bits: Size,
  one: Integer,
  held: List<Integer?>,
}

// Every entry gets a max that's at most the ceiling. That changes no best fit, and without it
// the curves would run on to prices that grow with each level.
fn Search.highest(self, entry: Int) -> Integer {
  if @problem.highest(entry) is some(high) and high.compare(@ceiling) < 0 { high } else { @ceiling }
}

fn Search.pass(edit self, bend: Bend) {
  @held[bend.entry] = if bend.is_max { @highest(bend.entry) } else { none }
}

// Returns `a * 2^bits / b`, rounded down.
fn Search.ratio(self, a: Integer, b: Integer) -> Integer {
  a.shl(@bits).div_rounded(b, :floor) else panic("every divisor is positive")
}

// Returns the price that it takes to move just this entry from its forecast to `figure`.
fn Search.pull(self, entry: Int, figure: Integer) -> Integer {
  figure.sub(@problem.forecasts[entry]).mul(@problem.weights[entry])
}

fn Search.store_curve(edit self, entry: Int) -> Curve {
  least = @problem.lowest(entry)
  give = @ratio(Integer.from_int(1), @problem.weights[entry])
  @held[entry] = least
  Curve {
    least,
    bends: [
      Bend { price: @pull(entry, least), change: give, entry, is_max: false },
      Bend { price: @pull(entry, @highest(entry)), change: give.neg(), entry, is_max: true },
    ],
  }
}

// A point on the sum of a parent's children's curves, and the give just after it.
data Point { price: Integer, figure: Integer, give: Integer }

// A walk up the sum of the children's curves, for the parent `entry`. `curve` is the parent's own
// so far, and `give` is the give that it has just after `point`, unless it's still at its min.
data Walk {
  entry: Int,
  lowest: Integer,
  highest: Integer,
  point: Point,
  give: Integer,
  is_at_min: Bool,
  curve: Curve,
}

// The parent starts at its min if that's above the least that its children can add up to.
fn Search.start_walk(edit self, entry: Int, children: Curve) -> Walk {
  (lowest, zero) = (@problem.lowest(entry), Integer.from_int(0))
  is_at_min = lowest.compare(children.least) > 0
  if is_at_min { @held[entry] = lowest }

  Walk {
    entry,
    curve: Curve { least: if is_at_min { lowest } else { children.least } },
    lowest,
    highest: @highest(entry),
    point: Point { price: children.bends[0].price, figure: children.least, give: zero },
    give: zero,
    is_at_min,
  }
}

// Returns the price at which the parent's own curve is at the walk's point.
fn Search.own_price(self, walk: Walk) -> Integer {
  walk.point.price.add(@pull(walk.entry, walk.point.figure))
}

// Turns at one of the children's bends. The parent's curve bends there too, unless it's at its min.
fn Search.turn(edit self, edit walk: Walk, bend: Bend) {
  walk.point.give = walk.point.give.add(bend.change)

  // The parent's own weight makes it yield less than its children do.
  give = @ratio(walk.point.give, @one.add(walk.point.give.mul(@problem.weights[walk.entry])))
  if walk.is_at_min {
    @pass(bend)
  } else {
    (price, change) = (@own_price(walk), give.sub(walk.give))
    walk.curve.bends.push(Bend { price, change, entry: bend.entry, is_max: bend.is_max })
  }

  walk.give = give
}

// Returns the children's figure at the price `end`, where the walk's stretch ends.
fn Search.figure_at(self, walk: Walk, end: Integer, is_last_stretch: Bool) -> Integer {
  figure = walk.point.figure.add(end.sub(walk.point.price).mul(walk.point.give).shr(@bits))

  // Limits that don't clash can be met, so only rounding leaves the last stretch short of the min.
  if is_last_stretch and figure.compare(walk.lowest) < 0 { walk.lowest } else { figure }
}

// Moves the point up to `figure`, which it reaches by the price `end`, but for rounding.
fn Search.move_to(self, edit point: Point, figure: Integer, end: Integer) {
  price = point.price.add(@ratio(figure.sub(point.figure), point.give))
  point.price = if price.compare(end) < 0 { price } else { end }
  point.figure = figure
}

fn Search.leave_min(self, edit walk: Walk, end: Integer) {
  @move_to(edit walk.point, walk.lowest, end)
  price = @own_price(walk)
  walk.curve.bends.push(Bend { price, change: walk.give, entry: walk.entry, is_max: false })
  walk.is_at_min = false
}

fn Search.reach_max(self, edit walk: Walk, end: Integer) {
  @move_to(edit walk.point, walk.highest, end)
  price = @own_price(walk)
  walk.curve.bends.push(Bend { price, change: walk.give.neg(), entry: walk.entry, is_max: true })
}

// Walks up the sum of the children's curves, and returns the parent's own.
fn Search.parent_curve(edit self, entry: Int, children: Curve) -> Curve {
  var walk = @start_walk(entry, children)
  for at, bend in children.bends {
    @turn(edit walk, bend)
    next = children.bends.get(at + 1) else break
    reached = @figure_at(walk, next.price, is_last_stretch: at + 2 == children.bends.size)
    if walk.is_at_min and reached.compare(walk.lowest) >= 0 { @leave_min(edit walk, next.price) }
    if reached.compare(walk.highest) > 0 {
      @reach_max(edit walk, next.price)
      break
    }

    walk.point.price = next.price
    walk.point.figure = reached
  }

  walk.curve
}

fn sum_of(edit curves: [Curve]) -> Curve {
  var sum = Curve { least: Integer.from_int(0) }
  for edit curve in curves {
    sum.least = sum.least.add(curve.least)
    sum.bends.append(replace(edit curve.bends, []))
  }

  sum.bends.sort_with((a, b) => a.price.compare(b.price) < 0)
  sum
}

// Returns the figure at which each entry is held, or none if it's free. A store with no min may be
// held at zero. The limits mustn't clash, `ceiling` has to be well above every figure of the best
// fit, and `scale` at least as large as its prices.
pub fn find(problem: Problem, ceiling: Integer, scale: Integer) -> List<Integer?> {
  shape = problem.tree
  bits = scale.magnitude.bit_length()
  one = Integer.from_int(1).shl(bits)
  var search = Search { problem, ceiling, bits, one, held: List.filled(shape.size(), none) }
  var curves = List.filled(shape.size(), Curve { least: Integer.from_int(0) })
  for entry in reverse 0..shape.size() {
    curves[entry] = if shape.is_store(entry) {
      search.store_curve(entry)
    } else {
      children = sum_of(edit curves[shape.first_child(entry)..shape.children_end(entry)])
      search.parent_curve(entry, children)
    }
  }

  for bend in curves[0].bends {
    if bend.price.sign() < 0 { search.pass(bend) }
  }

  search.held
}
