// Finds what a script can reach. It only reads the heap, so no object migrates.

part of shapes

type Marks {
  // Whether each slot's object has been reached.
  objects: List<Bool>,
  foreign_ids: Set<u64> = Set(),
  // Values that are marked, but haven't been looked into. Recursing would overflow on a long chain.
  pending: List<Value> = [],
}

fn Heap.mark_reachable<E>(self, roots: [Value], held_by: fn(u64) -> List<Value> fails E) -> Marks
    fails E {
  claim if succeeds {
    result.objects.size == @slots.size and every value: Value {
      result.has(self, value) == (@is_markable(value) and @can_reach(roots, held_by, value))
    }
  }

  var marks = Marks { objects: List.filled(@slots.size, false) }
  marks.add(self, roots)
  for index in 0..@slots.size {
    invariant every value: Value {
      if marks.has(self, value) { @is_root(roots, value) and marks.pending.has(value) }
    }

    invariant every value: Value {
      if @is_root(roots, value) and @is_markable(value) {
        marks.has(self, value)
          or (not roots.has(value) and value is :object(object) and object.index >= index)
      }
    }

    if @object_at(index) is some(object) and @is_pinned(object) {
      marks.add(self, [:object(object)])
    }
  }

  prove every value: Value {
    if marks.has(self, value) { @can_reach(roots, held_by, value) }
  } by {
    root_is_reachable(self, roots, held_by, value)
  }

  while marks.pending.pop() is some(holder) {
    invariant marks.is_closed(self, roots, held_by)
    invariant every value in marks.pending { marks.has(self, value) }
    invariant every value: Value {
      if marks.has(self, value) { @can_reach(roots, held_by, value) }
    }

    held = match holder {
      :object(object) => @strong_values(object)
      :foreign(id) => held_by(id)
      else => []
    }

    prove every value: Value {
      if @is_markable(value) { held.has(value) == @leads_to(holder, value, held_by) }
    }

    prove every value: Value {
      if @leads_to(holder, value, held_by) { @can_reach(roots, held_by, value) }
    } by {
      held_is_reachable(self, roots, held_by, holder, value)
    }

    marks.add(self, held)
  }

  prove every value: Value {
    if @is_markable(value) and @can_reach(roots, held_by, value) { marks.has(self, value) }
  } by {
    reachable_is_marked(self, roots, held_by, marks, value)
  }

  marks
}

// Marks the live objects and the foreign ids among these values. Each is only ever pending once.
fn Marks.add(edit self, heap: Heap, found: [Value]) {
  claim @grew_by(old self, heap, found)

  for _at, value in found {
    invariant @grew_by(old self, heap, found[.._at])

    is_new = match value {
      :object(object) => heap.is_live(object) and not replace(edit @objects[object.index], true)
      :foreign(id) => @foreign_ids.add(id)
      else => false
    }

    if is_new { @pending.push(value) }
  }
}

// Returns the values that an object keeps reachable.
fn Heap.strong_values(self, object: Object) -> List<Value> {
  claim every value: Value {
    if @is_markable(value) {
      result.has(value) == @leads_to(:object(object), value, nothing_held)
    }
  }

  held = @peek(object).map(property => property.value)
  if @is_weak(object) { held.filter(value => value is :foreign(_)) } else { held }
}
