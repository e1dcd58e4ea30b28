// The shape of a hierarchy, and what it means for figures to add up in it.
import big { Integer }

part proofs/tree

// The entries are numbered level by level from 0, the company. So a parent comes before its
// children, and siblings are next to each other. A list of figures is in the same order.
//
// The children of entry `i` are `starts[i]..starts[i + 1]`. An entry with none is a store.
pub data Tree { starts: List<Size> } where is_layout(starts)

fn is_layout(starts: [Size]) -> Bool {
  count = starts.size - 1
  count >= 1 and starts[0] == 1 and every i in 0..count { i < starts[i] <= starts[i + 1] <= count }
}

pub fn Tree.size(self) -> Size { @starts.size - 1 }
pub fn Tree.first_child(self, entry: Int) -> Size { @starts[entry] }
pub fn Tree.children_end(self, entry: Int) -> Size { @starts[entry + 1] }

pub fn Tree.is_store(self, entry: Int) -> Bool {
  // The solver and the definition of the best fit both use this, so they'd share a slip in it.
  claim result == not any child in 0..@size() { @is_child(child, entry) }

  @first_child(entry) == @children_end(entry)
}

pub spec fn Tree.is_child(self, child: Int, parent: Int) -> Bool {
  0 <= parent < @size() and @first_child(parent) <= child < @children_end(parent)
}

// Every entry but the company has exactly one parent, which comes before it.
pub spec fn Tree.parent_of(self, child: Int) -> Int {
  claim if 0 < child < @size() { 0 <= result < child and @is_child(child, result) }
  claim every parent in 0..@size() {
    if @is_child(child, parent) { 0 < child < @size() and result == parent }
  }

  (@starts.find_where(start => start > child) else 0) - 1
}

pub spec fn values(figures: [Integer]) -> [Int] { figures.map(figure => figure.value()) }

pub spec fn Tree.adds_up_at(self, figures: [Int], entry: Int) -> Bool {
  @is_store(entry) or figures[entry] == figures[@first_child(entry)..@children_end(entry)].sum()
}

// Every parent's figure is the sum of its children's.
pub spec fn Tree.adds_up(self, figures: [Int]) -> Bool {
  figures.size == @size() and every entry in 0..@size() { @adds_up_at(figures, entry) }
}

// The figures add up, and no store is below zero.
pub spec fn is_allowed(tree: Tree, figures: [Int]) -> Bool {
  tree.adds_up(figures) and every entry in 0..tree.size() {
    if tree.is_store(entry) { figures[entry] >= 0 }
  }
}

pub fn total(figures: [Integer]) -> Integer {
  claim result.value() == values(figures).sum()

  var sum = Integer.from_int(0)
  for figure in figures { sum = sum.add(figure) }
  sum
}

// Keeps each store's figure, and replaces each parent's with the sum of its children's.
pub fn Tree.add_up(self, edit figures: [Integer]) {
  require figures.size == @size()
  claim @adds_up(values(figures))
  claim every entry in 0..@size() {
    if @is_store(entry) { figures[entry] == old figures[entry] }
  }

  for entry in reverse 0..@size() {
    invariant every done in entry..@size() { @adds_up_at(values(figures), done) }

    if @is_store(entry) { continue }
    sum = total(figures[@first_child(entry)..@children_end(entry)])

    // Without these steps, only the prover's longer search finds the proof.
    proof adds_up_after_set(self, values(figures), entry, sum.value())
    prove values(figures.with_item_at(entry, sum))
      == values(figures).with_item_at(entry, sum.value())
    figures[entry] = sum
  }
}
