// The terms in which the claims on the heap's public calls are written. Nothing here is compiled.

part of shapes

// All that decides how an object behaves. The deletions stop counting once it's a dictionary.
pub spec data Contents {
  listing: List<Property>,
  is_dictionary: Bool,
  deletions: Int,
  pins: Int,
  is_weak: Bool,
}

// An object's contents, or none if it isn't live.
pub spec fn Heap.contents(self, object: Object) -> Contents? {
  slot = try @slots.get(object.index)
  if slot.generation != object.generation or slot.shape == vacant { return none }
  is_dictionary = slot.shape == in_dictionary and slot.address < @dictionaries.size
  retention = if slot.has_retention() { @retentions.entries.get(object.index) } else { none }
  Contents {
    listing: if is_dictionary {
      @dictionaries[slot.address].dictionary.listing
    } else {
      slot.listing
    },
    is_dictionary,
    deletions: slot.deletions,
    pins: retention?.pins else 0,
    is_weak: retention?.is_weak else false,
  }
}

// An object's properties, in order.
pub spec fn Heap.listing_of(self, object: Object) -> [Property] {
  if @contents(object) is some(contents) { contents.listing } else { [] }
}

// Whether a text has been given this Name.
pub spec fn Heap.has_name(self, text: Str, name: Name) -> Bool { @names.get(text) == name }

// Whether a handle's index has moved on to a later generation, even if its slot was given back.
pub spec fn Heap.has_expired(self, object: Object) -> Bool {
  end = @slots.size + @trimmed_generations.size
  if object.index < @slots.size {
    object.generation < @slots[object.index].generation
  } else {
    object.index < end and object.generation < @trimmed_generations[end - 1 - object.index]
  }
}

// Whether there's no slot above the highest live object, and so none at all if no object is live.
pub spec fn Heap.has_no_spare_slots(self) -> Bool {
  @slots.size == 0 or (@object_at(@slots.size - 1) is some(last) and @contents(last) is not none)
}

// Whether an index has a live object, or is retired.
pub spec fn Heap.is_taken(self, index: Int) -> Bool {
  @slots.get(index) is some(slot) and (slot.shape != vacant or slot.generation == last_generation)
}

// Whether the slots that can be reused wait in the order of their indexes.
pub spec fn Heap.reuses_lowest_first(self) -> Bool {
  opaque
  are_listed_from(@slots, @vacant_slots, 0)
}

// Whether every other object has the contents that it had, and every freed one is still freed.
pub spec fn Heap.changed_only(self, before: Heap, object: Object) -> Bool {
  @deletion_limit == before.deletion_limit
    and (every other: Object {
      other == object or identical(@contents(other), before.contents(other))
    })
    and every other: Object {
      if before.has_expired(other) { @has_expired(other) }
    }
}

// Whether no object's contents have changed, and this one is up to date.
pub spec fn Heap.only_touched(self, before: Heap, object: Object) -> Bool {
  @changed_only(before, object)
    and identical(@contents(object), before.contents(object))
    and @is_up_to_date(object)
    and every other: Object {
      if before.is_up_to_date(other) { @is_up_to_date(other) }
    }
}

// Whether one property has been set, nothing else has changed, and its object is up to date.
pub spec fn Heap.was_set(self, before: Heap, object: Object, name: Name, value: Value) -> Bool {
  before.contents(object) is some(was)
    and identical(
      @contents(object),
      some(Contents { ..was, listing: after_set(was.listing, name, value) }),
    )
    and @changed_only(before, object)
    and @is_up_to_date(object)
}

pub spec fn Heap.is_up_to_date(self, object: Object) -> Bool {
  @contents(object) is some(contents)
    and (contents.is_dictionary
      or @tree.is_current(@slots[object.index].shape, @slots[object.index].version))
}

// Whether an object has the shape, the layout and the room that it had, and so hasn't migrated.
pub spec fn Heap.is_in_place(self, before: Heap, object: Object) -> Bool {
  @compactions == before.compactions
    and @slots.get(object.index) is some(now)
    and before.slots.get(object.index) is some(was)
    and (now.shape, now.version, now.block().class) == (was.shape, was.version, was.block().class)
}

// Whether no object has migrated, changed its shape or been outdated.
pub spec fn Heap.touched_nothing(self, before: Heap) -> Bool {
  identical(@tree, before.tree) and identical(@trails, before.trails) and every object: Object {
    if before.contents(object) is not none { @is_in_place(before, object) }
  }
}

pub spec fn Heap.moved_no_other(self, before: Heap, object: Object) -> Bool {
  every other: Object {
    if other != object and before.contents(other) is not none { @is_in_place(before, other) }
  }
}

// Whether the objects that are gone can never come back, and each of the rest is in place unless it
// has lost properties.
pub spec fn Heap.only_freed_or_swept(self, before: Heap) -> Bool {
  (@deletion_limit, @slots.size, @compactions)
      == (before.deletion_limit, before.slots.size, before.compactions)
    and (every object: Object {
      if before.has_expired(object) { @has_expired(object) }
    })
    and every object: Object {
      if before.contents(object) is some(was) {
        if @contents(object) is some(now) {
          now.listing.size < was.listing.size or @is_in_place(before, object)
        } else {
          @has_expired(object)
        }
      }
    }
}

// What a collection leaves of a survivor.
pub spec fn Heap.after_sweep(self, was: Contents) -> Contents {
  if was.is_weak { Contents { ..was, listing: @without_freed(was.listing) } } else { was }
}

// The properties that don't hold a freed object, in order.
pub spec fn Heap.without_freed(self, listing: [Property]) -> [Property] {
  opaque

  claim result.size <= listing.size

  listing.filter(property => not (property.value is :object(held) and @contents(held) is none))
}

// Values that start at a root, and each of which leads to the next.
pub spec data Route { steps: List<Value> }

pub spec fn Heap.can_reach<E>(
  self,
  roots: [Value],
  held_by: fn(u64) -> List<Value> fails E,
  value: Value,
) -> Bool {
  opaque
  any route: Route { @is_route_to(roots, held_by, route, value) }
}

pub spec fn Heap.is_route_to<E>(
  self,
  roots: [Value],
  held_by: fn(u64) -> List<Value> fails E,
  route: Route,
  value: Value,
) -> Bool {
  steps = route.steps
  steps.size > 0
    and @is_root(roots, steps[0])
    and identical(steps[steps.size - 1], value)
    and every i in 1..steps.size { @leads_to(steps[i - 1], steps[i], held_by) }
}

pub spec fn Heap.is_root(self, roots: [Value], value: Value) -> Bool {
  roots.has(value)
    or (value is :object(object) and @contents(object) is some(contents) and contents.pins > 0)
}

// Whether one value keeps another reachable.
pub spec fn Heap.leads_to<E>(
  self,
  holder: Value,
  held: Value,
  held_by: fn(u64) -> List<Value> fails E,
) -> Bool {
  match holder {
    :object(object) => @contents(object) is some(contents)
      and not (contents.is_weak and held is :object(_))
      and any property in contents.listing { property.value == held }
    :foreign(id) => held_by(id) returns answer and answer.has(held)
    else => false
  }
}
