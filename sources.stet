// What a check declares that it reads, and what it's given when it runs.

import ./parts { Field, Part }
import ./tree { Tree }

pub type Source = field(Field)

// What a check is given for one of its sources.
pub type Input<Value: Owned + Copy + Equal> = field(Value?)

// Returns a field's value, or none if the field is inactive or has been removed.
pub fn Input.value(self) -> read Value? {
  :field(found) = self
  try found
}

pub fn Source.part(self) -> Part {
  match self {
    :field(field) => :field(field)
  }
}

// What one run of a check depended on. Its result counts only until one of these changes.
pub type Basis { at: Int, owner: Part, watched: List<Part> = [] }

// This compares times and not values, so once it's false, nothing can make it true again.
pub fn Basis.holds<Value: Owned + Copy + Equal>(self, tree: Tree<Value>) -> Bool {
  not tree.was_switched_since(@owner, @at)
    and @watched.all(part => not tree.was_changed_since(part, @at))
}

// Reads a check's inputs, and notes what they came from.
pub fn gather<Value: Owned + Copy + Equal>(
  tree: Tree<Value>,
  owner: Part,
  sources: [Source],
) -> (List<Input<Value>>, Basis) {
  var inputs = List<Input<Value>>(), basis = Basis { at: tree.clock, owner }
  for source in sources {
    match source {
      :field(field) => {
        // A field that's gone never comes back, so there's nothing to watch.
        if tree.has(:field(field)) { basis.watched.push(:field(field)) }
        inputs.push(:field(tree.active_value(field)))
      }
    }
  }

  (inputs, basis)
}
