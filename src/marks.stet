// Finds what a script can reach. It only reads the heap, so no object migrates.

part of shapes

type Marks {
  // Whether each slot's object has been reached.
  objects: List<Bool>,
  foreign_ids: Set<u64> = Set(),
  // Values that are marked, but haven't been looked into. Recursing would overflow on a long chain.
  pending: List<Value> = [],
}

fn Heap.mark_reachable<E>(self, roots: [Value], held_by: fn(u64) -> List<Value> fails E) -> Marks
    fails E {
  var marks = Marks { objects: List.filled(@slots.size, false) }
  marks.add(self, roots)
  marks.add(self, @pinned_objects())
  while marks.pending.pop() is some(holder) {
    held = match holder {
      :object(object) => @peek(object).map(property => property.value)
      :foreign(id) => held_by(id)
      else => []
    }

    marks.add(self, held)
  }

  marks
}

// Marks the live objects and the foreign ids among these values. Each is only ever pending once.
fn Marks.add(edit self, heap: Heap, found: [Value]) {
  for value in found {
    is_new = match value {
      :object(object) => heap.is_live(object) and not replace(edit @objects[object.index], true)
      :foreign(id) => @foreign_ids.add(id)
      else => false
    }

    if is_new { @pending.push(value) }
  }
}

fn Heap.pinned_objects(self) -> List<Value> {
  var pinned = List<Value>()
  for index, retention in @retentions {
    if retention.pins > 0 { pinned.push(:object(@object_at(index))) }
  }

  pinned
}
