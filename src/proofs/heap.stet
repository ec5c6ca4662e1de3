// What's true of a heap between calls.

part of shapes

spec fn Slot.has_shape(self) -> Bool { @shape <= last_shape }

spec fn Slot.is_reusable(self) -> Bool { @shape == vacant and @generation < last_generation }

spec fn Slot.is_sound(self, shapes: Tree, memory: Arena) -> Bool {
  opaque
  if @has_shape() {
    memory.holds(@block()) and @is_stored_in(shapes, memory.bytes)
  } else {
    @block().class == 0
  }
}

// Each object's block holds its properties, and no two blocks overlap.
spec fn are_sound(slots: [Slot], shapes: Tree, memory: Arena) -> Bool {
  (every i in 0..slots.size { slots[i].is_sound(shapes, memory) }) and every j in 0..slots.size {
    every i in 0..j { are_apart(slots[i].block(), slots[j].block()) }
  }
}

// Each dictionary has one slot, and they refer to each other.
spec fn are_paired(slots: [Slot], dictionaries: [PrivateDictionary]) -> Bool {
  (every i in 0..slots.size {
    if slots[i].shape == in_dictionary {
      slots[i].address < dictionaries.size and dictionaries[slots[i].address].owner.index == i
    }
  })
    and every at in 0..dictionaries.size {
      index = dictionaries[at].owner.index
      index < slots.size and slots[index].shape == in_dictionary and slots[index].address == at
    }
}

// Vacant slots are blank. The list has only those that can be reused, and none twice.
spec fn are_vacant(slots: [Slot], indexes: [u32]) -> Bool {
  (every i in 0..slots.size {
    if slots[i].shape == vacant {
      identical(slots[i], Slot { shape: vacant, generation: slots[i].generation })
    }
  })
    and (every i in 0..indexes.size { indexes[i] < slots.size and slots[indexes[i]].is_reusable() })
    and every j in 0..indexes.size {
      every i in 0..j { indexes[i] != indexes[j] }
    }
}

// Whether the list has just the reusable slots from this index on, from the highest down.
spec fn are_listed_from(slots: [Slot], indexes: [u32], start: Int) -> Bool {
  (every i in 0..indexes.size { indexes[i] >= start })
    and (every j in 0..indexes.size {
      every i in 0..j { indexes[i] > indexes[j] }
    })
    and every index in 0..slots.size {
      if index >= start and slots[index].is_reusable() { indexes.has(u32(index)) }
    }
}

// Whether all that has happened is that the tree and its trails grew, and this object's fields may
// have moved.
spec fn Heap.only_moved(self, before: Heap, object: Object) -> Bool {
  identical(self, Heap { ..before, slots: @slots, tree: @tree, trails: @trails, arena: @arena })
    and @tree.grew_from(before.tree)
    and @tree.has_fields_of(before.tree)
    and differ_only_at(before.slots, @slots, object.index)
    and @slots[object.index].is_migrated(before.slots[object.index])
}

spec fn Slot.is_migrated(self, was: Slot) -> Bool {
  if was.has_shape() { @is_moved(was) and @shape == was.shape } else { identical(self, was) }
}

// Whether it's the same object, with the same properties, in any shape and block.
spec fn Slot.is_moved(self, was: Slot) -> Bool {
  @has_shape()
    and (@deletions, @generation) == (was.deletions, was.generation)
    and @has_retention() == was.has_retention()
    and identical(@listing, was.listing)
}

spec fn differ_only_at(before: [Slot], after: [Slot], index: Int) -> Bool {
  0 <= index < before.size
    and after.size == before.size
    and every i in 0..after.size { i == index or identical(after[i], before[i]) }
}

// What follows from a slot's being sound, for the proofs that need to know.
spec fn Slot.is_open(self, shapes: Tree, memory: Arena) -> Bool {
  memory.holds(@block())
    and if @has_shape() {
      @is_stored_in(shapes, memory.bytes)
        and has_no_name_twice(@listing)
        and @listing.size == shapes.field_count(@shape)
    } else {
      @block().class == 0
    }
}

proof fn blank_slot_is_sound(slot: Slot, shapes: Tree, memory: Arena) {
  require shapes.is_valid(), slot.block().class == 0
  require not slot.has_shape()
    or (slot.shape == root and slot.version == 0 and slot.listing.size == 0)
  claim slot.is_sound(shapes, memory)
}

proof fn open_slot(slot: Slot, shapes: Tree, memory: Arena) {
  require shapes.is_valid(), slot.is_sound(shapes, memory)
  claim slot.is_open(shapes, memory)

  unfold slot.is_sound(shapes, memory)
  if slot.has_shape() {
    tree.layout_has_the_members(shapes, slot.shape, slot.version)
  }
}

// A change to the tree never changes what an object holds.
proof fn tree_grew(slots: [Slot], before: Tree, after: Tree, memory: Arena) {
  require are_sound(slots, before, memory), after.grew_from(before)
  claim are_sound(slots, after, memory)

  // Its bytes haven't changed, and its version still stands for the same layout.
  prove every i in 0..slots.size { slots[i].is_sound(after, memory) } by {
    if slots[i].has_shape() {
      // The log of widenings only grows, so an earlier layout can still be worked out.
      tree.layout_is_kept(before, after, slots[i].shape, slots[i].version)
    }
  }
}

// Nor does a change to the arena that keeps the object's block.
proof fn block_was_kept(slot: Slot, shapes: Tree, before: Arena, after: Arena) {
  require slot.is_sound(shapes, before)
  require if before.holds(slot.block()) { after.keeps(before, slot.block()) }
  claim slot.is_sound(shapes, after)

  if slot.has_shape() {
    start = slot.block().start()
    same_bytes_same_listing(
      before.bytes,
      start,
      after.bytes,
      start,
      shapes.layout_at(slot.shape, slot.version),
      slot.listing,
    )
  }
}

// If one object changes, and keeps to its own block or takes a new one, the others are unharmed.
proof fn one_slot_changed(
  slots: [Slot],
  later_slots: [Slot],
  index: Int,
  shapes: Tree,
  before: Arena,
  after: Arena,
) {
  require are_sound(slots, shapes, before), differ_only_at(slots, later_slots, index)
  require later_slots[index].is_sound(shapes, after)
  require every other: Block {
    if before.holds(other) and are_apart(other, slots[index].block()) {
      after.keeps(before, other) and are_apart(other, later_slots[index].block())
    }
  }

  claim are_sound(later_slots, shapes, after)

  prove every i in 0..slots.size { later_slots[i].is_sound(shapes, after) } by {
    if i != index { block_was_kept(slots[i], shapes, before, after) }
  }
}

// The same, where the object has just written in its block.
proof fn one_slot_was_written(
  slots: [Slot],
  later_slots: [Slot],
  index: Int,
  shapes: Tree,
  before: Arena,
  after: Arena,
) {
  require are_sound(slots, shapes, before), differ_only_at(slots, later_slots, index)

  spec slot = later_slots[index]

  require before.is_valid(),
    slot.block() == slots[index].block(),
    after.differs_only_in(before, slot.block())
  require slot.has_shape(), slot.is_stored_in(shapes, after.bytes)

  claim after.is_valid() and are_sound(later_slots, shapes, after)

  // The write reached no other block, and no link between vacant ones.
  arena.a_block_is_private(before, after, slot.block())
  one_slot_changed(slots, later_slots, index, shapes, before, after)
}

// The rest is for `compact`.

spec fn indexes_below(indexes: [u32], end: Int) -> [u32] { indexes.filter(index => index < end) }

spec fn are_current(slots: [Slot], shapes: Tree) -> Bool {
  every i in 0..slots.size {
    if slots[i].has_shape() { shapes.is_current(slots[i].shape, slots[i].version) }
  }
}

// Whether each object has been given a shape whose fields can hold its properties.
spec fn are_suited(shapes: Tree, ids: [ShapeId], slots: [Slot]) -> Bool {
  ids.size == slots.size and every i in 0..slots.size {
    if slots[i].has_shape() { is_suited(shapes, ids[i], slots[i].listing) }
  }
}

spec fn is_suited(shapes: Tree, shape: ShapeId, listing: [Property]) -> Bool {
  shapes.has_layout(shape, 0) and suits(shapes.layout_at(shape, latest), listing)
}

proof fn stay_suited(before: Tree, after: Tree, ids: [ShapeId], slots: [Slot]) {
  require before.is_valid(),
    after.is_valid(),
    after.grew_from(before),
    are_suited(before, ids, slots)
  claim are_suited(after, ids, slots)

  prove every i in 0..slots.size {
    if slots[i].has_shape() { is_suited(after, ids[i], slots[i].listing) }
  } by {
    tree.layout_only_widens(before, after, ids[i], latest)
  }
}

// An object that's given a new block leaves the earlier ones unharmed.
proof fn one_slot_was_added(
  slots: [Slot],
  longer: [Slot],
  shapes: Tree,
  before: Arena,
  after: Arena,
) {
  require are_sound(slots, shapes, before), longer.size == slots.size + 1
  require every i in 0..slots.size { identical(longer[i], slots[i]) }
  require longer[slots.size].is_sound(shapes, after)
  require every other: Block {
    if before.holds(other) {
      after.keeps(before, other) and are_apart(other, longer[slots.size].block())
    }
  }

  claim are_sound(longer, shapes, after)

  prove every i in 0..slots.size { longer[i].is_sound(shapes, after) } by {
    block_was_kept(slots[i], shapes, before, after)
  }
}
