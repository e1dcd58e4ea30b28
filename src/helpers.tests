// What the tests of several modules share.
import big { Integer }
import ./limits { Limit, Limits }
import ./tree { Tree }

pub type ChildCount = Int where 0 <= it <= 4

// Gives each entry the next count of children. Once the counts run out, the rest are stores.
pub fn tree_of(child_counts: [ChildCount]) -> Tree {
  var starts: List<Size> = [1], entry = 0
  while entry < starts[entry] {
    starts.push(starts[entry] + (child_counts.get(entry) else 0))
    entry += 1
  }

  Tree { starts }
}

pub fn integers(numbers: [Int]) -> List<Integer> { numbers.map(n => Integer.from_int(n)) }

// Each item is an entry's number, its min and its max.
pub fn limits_of(ends: [(Int, Int?, Int?)]) -> Limits {
  Map.of(
    ends,
    ((entry, low, high)) => (
      entry,
      Limit {
        min: low.map(units => Integer.from_int(units)),
        max: high.map(units => Integer.from_int(units)),
      },
    ),
  )
}
