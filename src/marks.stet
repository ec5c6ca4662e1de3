// Finds what a script can reach. It only reads the heap, so no object migrates.

part of shapes

type Marks {
  // Whether each slot's object has been reached.
  objects: List<Bool>,
  foreign_ids: Set<u64> = Set(),
  // Values that are marked, but haven't been looked into. Recursing would overflow on a long chain.
  pending: List<Value> = [],
}

fn Heap.mark_reachable<E>(self, roots: [Value], held_by: fn(u64) -> List<Value> fails E) -> Marks
    fails E {
  var marks = Marks { objects: List.filled(@slots.size, false) }
  marks.add(self, roots)
  for index in 0..@slots.size {
    if @object_at(index) is some(object) and @is_pinned(object) {
      marks.add(self, [:object(object)])
    }
  }

  while marks.pending.pop() is some(holder) {
    held = match holder {
      :object(object) => @strong_values(object)
      :foreign(id) => held_by(id)
      else => []
    }

    marks.add(self, held)
  }

  marks
}

// Marks the live objects and the foreign ids among these values. Each is only ever pending once.
fn Marks.add(edit self, heap: Heap, found: [Value]) {
  for value in found {
    is_new = match value {
      :object(object) => heap.is_live(object) and not replace(edit @objects[object.index], true)
      :foreign(id) => @foreign_ids.add(id)
      else => false
    }

    if is_new { @pending.push(value) }
  }
}

// Returns the values that an object keeps reachable.
fn Heap.strong_values(self, object: Object) -> List<Value> {
  held = @peek(object).map(property => property.value)
  if @is_weak(object) { held.filter(value => value is :foreign(_)) } else { held }
}
