// What the tests of several modules share.
import big { Integer }
import ./forecast_file
import ./hierarchy { Hierarchy }
import ./limits { Limit, Limits }
import ./mistakes { Malformed, Mistake }
import ./number { Number }
import ./tree { Tree }

pub type ChildCount = Int where 0 <= it <= 4

// These make a tree that's small enough to search exhaustively.
pub type FewCounts = List<ChildCount> where it.size <= 6 and it.sum() <= 8

// Gives each entry the next count of children. Once the counts run out, the rest are stores.
pub fn tree_of(child_counts: [ChildCount]) -> Tree {
  var starts: List<Size> = [1], entry = 0
  while entry < starts[entry] {
    starts.push(starts[entry] + (child_counts.get(entry) else 0))
    entry += 1
  }

  Tree { starts }
}

// Returns the entry that has this one among its children, or none for the company. `Tree.parent_of`
// is only for proofs, and can't be run.
pub fn parent_in(shape: Tree, entry: Int) -> Int? {
  List
    .filled_by(shape.size(), parent => parent)
    .find_where(parent => shape.first_child(parent) <= entry < shape.children_end(parent))
}

pub const header = "name,parent,forecast,weight\n"

// Reads and links the rows of a forecast file, which come without their header.
pub fn hierarchy_of(rows: Str) -> Hierarchy {
  hierarchy.link(forecast_file.read_entries("{header}{rows}").entries)
}

// Returns the mistakes that `step` fails with, which are none if it succeeds.
pub fn mistakes_of<T>(step: fn() -> T fails Malformed) -> List<(Size, Mistake)> {
  _ = step() catch malformed { return malformed.mistakes }
  []
}

pub fn number_of(text: Str) -> Number { number.parse(text) else panic("that's a number") }

pub fn integers(numbers: [Int]) -> List<Integer> { numbers.map(n => Integer.from_int(n)) }

// Each item is an entry's number, its min and its max.
pub fn limits_of(ends: [(Int, Int?, Int?)]) -> Limits {
  Map.of(
    ends,
    ((entry, low, high)) => (
      entry,
      Limit {
        min: low.map(units => Integer.from_int(units)),
        max: high.map(units => Integer.from_int(units)),
      },
    ),
  )
}
