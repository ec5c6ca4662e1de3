// Why marking finds all that's reachable, and nothing else.

part of shapes

// Whether a value is one that can have a mark.
spec fn Heap.is_markable(self, value: Value) -> Bool {
  value is :foreign(_) or (value is :object(object) and @contents(object) is not none)
}

spec fn Marks.has(self, heap: Heap, value: Value) -> Bool {
  match value {
    :object(object) => heap.contents(object) is not none and @objects.get(object.index) == true
    :foreign(id) => @foreign_ids.has(id)
    else => false
  }
}

// Whether just these values have been marked, and those that weren't before are now pending.
spec fn Marks.grew_by(self, before: Marks, heap: Heap, found: [Value]) -> Bool {
  @objects.size == before.objects.size
    and before.pending.size <= @pending.size
    and (every i in 0..@pending.size {
      if i < before.pending.size {
        identical(@pending[i], before.pending[i])
      } else {
        @has(heap, @pending[i])
      }
    })
    and (every value: Value {
      @has(heap, value)
        == (before.has(heap, value) or (heap.is_markable(value) and found.has(value)))
    })
    and every value: Value {
      if @has(heap, value) { before.has(heap, value) or @pending.has(value) }
    }
}

// Whether the roots are marked, and so is all that a marked value leads to, unless it's pending.
spec fn Marks.is_closed<E>(
  self,
  heap: Heap,
  roots: [Value],
  held_by: fn(u64) -> List<Value> fails E,
) -> Bool {
  (every value: Value {
    if heap.is_root(roots, value) and heap.is_markable(value) { @has(heap, value) }
  })
    and every holder: Value {
      every held: Value {
        if @has(heap, holder) and heap.leads_to(holder, held, held_by) and heap.is_markable(held) {
          @has(heap, held) or @pending.has(holder)
        }
      }
    }
}

proof fn root_is_reachable<E>(
  heap: Heap,
  roots: [Value],
  held_by: fn(u64) -> List<Value> fails E,
  value: Value,
) {
  require heap.is_root(roots, value)
  claim heap.can_reach(roots, held_by, value)

  prove heap.is_route_to(roots, held_by, Route { steps: [value] }, value)
}

pub proof fn held_is_reachable<E>(
  heap: Heap,
  roots: [Value],
  held_by: fn(u64) -> List<Value> fails E,
  holder: Value,
  held: Value,
) {
  require heap.can_reach(roots, held_by, holder), heap.leads_to(holder, held, held_by)
  claim heap.can_reach(roots, held_by, held)

  prove every route: Route {
    if heap.is_route_to(roots, held_by, route, holder) {
      heap.is_route_to(roots, held_by, Route { steps: route.steps + [held] }, held)
    }
  }
}

proof fn reachable_is_marked<E>(
  heap: Heap,
  roots: [Value],
  held_by: fn(u64) -> List<Value> fails E,
  marks: Marks,
  value: Value,
) {
  require marks.is_closed(heap, roots, held_by), marks.pending.size == 0
  require heap.can_reach(roots, held_by, value), heap.is_markable(value)
  claim marks.has(heap, value)

  prove every route: Route {
    if heap.is_route_to(roots, held_by, route, value) { marks.has(heap, value) }
  } by {
    step_is_marked(heap, roots, held_by, marks, route, value, route.steps.size - 1)
  }
}

proof fn step_is_marked<E>(
  heap: Heap,
  roots: [Value],
  held_by: fn(u64) -> List<Value> fails E,
  marks: Marks,
  route: Route,
  end: Value,
  at: Int,
) {
  require marks.is_closed(heap, roots, held_by), marks.pending.size == 0
  require heap.is_route_to(roots, held_by, route, end), 0 <= at < route.steps.size
  decreases at
  claim if heap.is_markable(route.steps[at]) { marks.has(heap, route.steps[at]) }

  if at > 0 {
    step_is_marked(heap, roots, held_by, marks, route, end, at - 1)
  }
}

// What a weak object loses depends only on which objects are live.
proof fn sweeps_agree(a: Heap, b: Heap) {
  require every object: Object { (a.contents(object) is none) == (b.contents(object) is none) }
  claim every was: Contents { identical(a.after_sweep(was), b.after_sweep(was)) }

  prove every was: Contents {
    identical(a.without_freed(was.listing), b.without_freed(was.listing))
  } by {
    filter_same(
      was.listing,
      property => not (property.value is :object(held) and a.contents(held) is none),
      property => not (property.value is :object(held) and b.contents(held) is none),
    )
  }
}
