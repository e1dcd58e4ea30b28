// The order in which the entries are printed, and how far each is indented.
import ./tree { Tree }

part proofs/outline

// `entry` is a number in the tree. The company's level is 0.
pub data Place { entry: Int, level: Int }

// A reader takes the nearest place above with a lower level for a place's parent. It's at `above`.
spec fn is_under(places: [Place], above: Int, level: Int) -> Bool {
  0 <= above < places.size
    and places[above].level == level - 1
    and every between in above + 1..places.size { places[between].level >= level }
}

// Every entry has exactly one place, the company is first, and each other is under its parent.
pub spec fn is_outline(tree: Tree, places: [Place]) -> Bool {
  (every place in places { 0 <= place.entry < tree.size() })
    and (every entry in 0..tree.size() { places.count(place => place.entry == entry) == 1 })
    and places.first() == Place { entry: 0, level: 0 }
    and every at in 1..places.size { is_under_parent(tree, places[..at], places[at]) }
}

spec fn is_under_parent(tree: Tree, earlier: [Place], place: Place) -> Bool {
  any above in 0..earlier.size {
    is_under(earlier, above, place.level) and tree.is_child(place.entry, earlier[above].entry)
  }
}

// Each entry is followed by its children, in the tree's order.
pub fn outline_of(tree: Tree) -> List<Place> {
  claim is_outline(tree, result)

  var places = List<Place>(), pending: List<Place> = [Place { entry: 0, level: 0 }]
  while pending.pop() is some(place) {
    invariant is_walk(tree, places, pending)

    children = List.filled_by(
      tree.children_end(place.entry) - tree.first_child(place.entry),
      at => Place { entry: tree.children_end(place.entry) - 1 - at, level: place.level + 1 },
    )
    proof walk_goes_on(tree, places, pending, place, children)
    places.push(place)
    pending.append(children)
  }

  proof walk_is_complete(tree, places, tree.size())
  places
}
