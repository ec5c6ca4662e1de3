// Compact layouts for the objects of a scripting language, through shapes that they share.
//
// A Heap owns the objects, their shapes and their properties' names. Nothing ties an Object, a Name
// or a Shape to its heap, so use each only with the heap that it came from.

pub module

import ./src/arena { Arena, Block, are_apart }
import ./src/cache { Lookup }
import ./src/dictionary { Dictionary }
import ./src/fields
import ./src/layouts {
  changed_only_within, holds_at, same_bytes_same_listing, size_of, stores, suits,
}
import ./src/listings { after_delete, after_set, has_no_name_twice, value_in }
import ./src/tree { ShapeId, Tree, Version, last_shape, latest, root }
import ./src/values { Encoded, decode, encode }

part src/heap/collection, src/heap/compaction, src/heap/migration, src/heap/pins, src/heap/slots
part src/heap/terms
part src/proofs/heap, src/proofs/marks

pub type Value = values.Value
pub type Kind = values.Kind
pub type Name = values.Name
pub type Object = values.Object
pub type Property = values.Property
pub type Field = tree.Field
pub type Representation = fields.Representation
pub type Width = fields.Width

// Stands for a list of names in order. It stays the same when a field is widened. A Shape from
// before a `compact` equals none from after it, so a cache that's keyed by shape just misses.
pub type Shape { id: ShapeId, compactions: Size }

pub Shape is Equal

pub data Usage {
  objects: Size,
  dictionaries: Size,  // How many of the objects have one.
  slots: Size,         // In use or not. Only compacting lowers this.
  shapes: Size,        // This counts the empty shape, and those that objects only passed through.
  field_bytes: Size,   // The room that objects have, whether or not their fields fill it.
  vacant_bytes: Size,  // The room that they've left behind, which waits for another object.
}

pub data Collection {
  freed: Size,             // How many objects were freed.
  foreign_ids: List<u64>,  // The reachable ones, ascending and each once.
}

// How many deletions an object may have in its life and still keep a shape.
pub const default_deletion_limit: u8 = 8

// In place of a slot's shape, this says that its address is a position in the heap's dictionaries.
const in_dictionary = last_shape + 1

// In place of a slot's shape, this says that its object has been freed.
const vacant = last_shape + 2

// A slot that reaches this generation is never used again, since starting over at 0 would revive
// its old handles.
const last_generation: u16 = 0xffff

type PrivateDictionary { owner: Object, dictionary: Dictionary }

pub type Heap {
  deletion_limit: u8,
  names: Map<Text, Name> = Map(),
  slots: List<Slot> = [],
  vacant_slots: List<u32> = [],  // The last is reused first.
  // The generation of each slot that `compact` has given back, from the highest index down to the
  // one after the last slot. If those started over at 0, their old handles would be live again.
  trimmed_generations: List<u16> = [],
  tree: Tree,
  arena: Arena,
  dictionaries: List<PrivateDictionary> = [],
  // By an object's index. One that has the default has no entry, and so takes no memory here.
  retentions: Map<u32, Retention> = Map(),
  // The indexes of the weak objects that a collection has removed fields from. A slot has no bit to
  // spare for this, and looking in `retentions` would slow every addition to a pinned object.
  swept: Set<u32> = Set(),
  object_count: Size = 0,
  compactions: Size = 0,
}
  claim @tree.is_valid() and @arena.is_valid() and @slots.size <= 1 << 32
  claim are_sound(@slots, @tree, @arena)
  claim are_paired(@slots, @dictionaries)
  claim are_vacant(@slots, @vacant_slots)
  claim every i, entry in @names.entry_list() { entry.value.index == i }
  claim every i in 0..@slots.size {
    @slots[i].shape <= vacant and @slots[i].deletions <= @deletion_limit
  }
  // No call forgets a name or renumbers one. `name` only adds them, and `dictionary` lends a place.
  claim every method except [name, dictionary] { identical(@names, old @names) }
  // Only compacting gives back slots.
  claim every pub method except [compact] { @slots.size >= old @slots.size }
  // Only freeing by hand upsets the order that a collection leaves the vacant slots in.
  claim every method except [free, dictionary] {
    if (old self).reuses_lowest_first() { @reuses_lowest_first() }
  }

pub fn Heap.new(deletion_limit: u8 = default_deletion_limit) -> Heap {
  claim result.deletion_limit == deletion_limit
  claim every object: Object { result.contents(object) is none }

  Heap { deletion_limit, tree: Tree(), arena: Arena() }
}

// Returns the one Name for this text, which lasts as long as the heap. Do it once for each name in
// a script, and not at each access.
pub fn Heap.name(edit self, text: Str) -> Name {
  claim @text(result) == text
  claim if (old @names).get(text) is some(known) { result == known }
  claim (old @names).entry_list().is_prefix_of(@names.entry_list())
  claim identical(self, Heap { ..old self, names: @names })

  next = values.name_at(u32.of(@names.size) else out_of_memory())
  @names.get_or_insert(text, next)
}

// Returns a text's Name only if it has one already. Use it to read or delete by a computed key,
// since it keeps no memory, and no object has a property whose text has no Name.
pub fn Heap.find_name(self, text: Str) -> Name? {
  claim every name: Name { (result == name) == @has_name(text, name) }
  claim never allocates

  @names.get(text)
}

pub fn Heap.text(self, name: Name) -> Str { @names.key_at(name.index) }

// Returns a new object with no properties. It takes the slot that was last freed by hand since the
// latest collection, or else the lowest that can be reused.
pub fn Heap.create(edit self) -> Object {
  claim identical(
    @contents(result),
    some(Contents { listing: [], is_dictionary: false, deletions: 0, pins: 0, is_weak: false }),
  )
  claim (old self).contents(result) is none and not (old self).has_expired(result)
  claim @changed_only(old self, result)
  claim result.generation < last_generation
  claim if (old self).reuses_lowest_first() {
    every index in 0..result.index { @is_taken(index) }
  }

  @object_count += 1
  if @vacant_slots.pop() is some(index) {
    @slots[index].shape = root
    return values.object_at(index, @slots[index].generation)
  }

  // With regrow's loop written here, growing over indexes that are new takes twice as long.
  if not @trimmed_generations.is_empty() and @regrow() is some(object) { return object }

  index = u32.of(@slots.size) else out_of_memory()
  @slots.push(Slot {})
  values.object_at(index, 0)
}

// Grows over the slots that were given back, until one that isn't retired can hold a new object.
fn Heap.regrow(edit self) -> Object? {
  while @trimmed_generations.pop() is some(generation) {
    index = u32(@slots.size)
    is_retired = generation == last_generation
    @slots.push(Slot { shape: if is_retired { vacant } else { root }, generation })
    if not is_retired { return values.object_at(index, generation) }
  }

  none
}

// Gives an object's memory back for later objects. Those that it refers to aren't freed. From now
// on, every call but `is_live` panics if it's asked about this object. Freeing a pinned one panics.
pub fn Heap.free(edit self, object: Object) {
  claim @has_expired(object) and @changed_only(old self, object)
  claim (old self).contents(object) is some(was) and was.pins == 0
  claim @moved_no_other(old self, object) and @object_count == old @object_count - 1
  claim @vacant_slots
    == if @slots[object.index].is_reusable() {
      old @vacant_slots + [object.index]
    } else {
      old @vacant_slots
    }

  claim every i in 0..@slots.size {
    i == object.index or @slots[i].is_reusable() == (old @slots)[i].is_reusable()
  }

  slot = @slot(object)
  if slot.has_retention() {
    if @is_pinned(object) { panic("a pinned object can't be freed") }
    @set_retention(object, Retention {})
    @swept.swap_remove(object.index)
  }

  if slot.shape == in_dictionary {
    @dictionaries.swap_remove(slot.address)
    if @dictionaries.get(slot.address) is some(moved) {
      @slots[moved.owner.index].address = slot.address
      proof blank_slot_is_sound(@slots[moved.owner.index], @tree, @arena)
    }
  } else {
    @arena.release(slot.block())
  }

  spec slots = @slots
  @object_count -= 1
  generation = slot.generation + 1
  @slots[object.index] = Slot { shape: vacant, generation }
  if generation < last_generation { @vacant_slots.push(object.index) }
  proof one_slot_changed(slots, @slots, object.index, @tree, old @arena, @arena)
}

// Whether an object hasn't been freed.
pub fn Heap.is_live(self, object: Object) -> Bool {
  claim result == (@contents(object) is not none)
  claim if @has_expired(object) { not result }

  @slots.get(object.index) is some(slot)
    and slot.generation == object.generation
    and slot.shape != vacant
}

// Returns a property's value. It edits the heap because an outdated object migrates.
pub inline fn Heap.get(edit self, object: Object, name: Name) -> Value? {
  claim identical(result, value_in(@listing_of(object), name))
  claim @only_touched(old self, object)

  slot = @slot(object)
  lookup = @tree.recall(slot.shape, slot.version, name) else return @get_uncached(object, name)
  @read(slot, proof_only(name), lookup)
}

fn Heap.get_uncached(edit self, object: Object, name: Name) -> Value? {
  proved require @is_live(object)
  claim identical(result, value_in(@listing_of(object), name))
  claim @only_touched(old self, object)

  slot = @touch(object)
  if slot.shape == in_dictionary { return @dictionary(slot).get(name) }
  lookup = @tree.look_up(slot.shape, name)
  @read(slot, proof_only(name), lookup)
}

// Stores a property's value. A new property goes last, and an existing one keeps its place.
pub inline fn Heap.set(edit self, object: Object, name: Name, value: Value) {
  claim @was_set(old self, object, name, value)

  slot = @slot(object)
  encoded = encode(value)
  if @tree.recall(slot.shape, slot.version, name) is some(lookup) and lookup.accepts(encoded) {
    @write(object, lookup, encoded, proof_only(Property { name, value }))
  } else {
    @set_uncached(object, name, value)
  }
}

fn Heap.set_uncached(edit self, object: Object, name: Name, value: Value) {
  proved require @is_live(object)
  claim @was_set(old self, object, name, value)

  slot = @touch(object)
  if slot.shape == in_dictionary { return @dictionary(slot).set(name, value) }

  encoded = encode(value)
  lookup = if @tree.find(slot.shape, name) is some(member) {
    spec before = @tree

    // If the field has to widen, this object is outdated like any other, and a touch migrates it.
    @tree.widen(member, encoded)
    proof tree_grew(@slots, before, @tree, @arena)
    _ = @touch(object)
    @tree.look_up(slot.shape, name)
  } else {
    @tree.look_up_next(slot.shape, name, encoded)
  }

  @write(object, lookup, encoded, proof_only(Property { name, value }))
}

// Removes a property and returns its value. The object takes the shape that it would have if it had
// never had the property, unless this deletion passes the limit. Deleting a missing property
// doesn't count toward that.
pub fn Heap.delete(edit self, object: Object, name: Name) -> ignorable Value? {
  claim identical(result, value_in((old self).listing_of(object), name))
  claim identical(@listing_of(object), after_delete((old self).listing_of(object), name))
  claim (old self).contents(object) is some(was) and @contents(object) is some(now) and {
    is_counted = result is not none and not was.is_dictionary
    now.is_dictionary == (was.is_dictionary or (is_counted and was.deletions + 1 > @deletion_limit))
      and (now.is_dictionary or now.deletions == was.deletions + Int(is_counted))
      and (now.pins, now.is_weak) == (was.pins, was.is_weak)
  }

  claim @changed_only(old self, object) and @is_up_to_date(object)

  value = try @get(object, name)
  if @slots[object.index].deletions == @deletion_limit { @make_dictionary(object) }

  slot = @slots[object.index]
  if slot.shape == in_dictionary { return @dictionary(slot).delete(name) }

  kept = @properties(object).filter(property => property.name != name)
  proof listings.filter_deletes(slot.listing, name)
  @rebuild(object, kept)
  spec rebuilt = @slots[object.index]
  @slots[object.index].deletions += 1
  proof {
    unfold rebuilt.is_sound(@tree, @arena)
    unfold @slots[object.index].is_sound(@tree, @arena)
  }

  value
}

// Switches an object to a private dictionary for good. Do this to one that a script uses as a hash
// table, since each new list of names adds shapes that no other object will share.
pub fn Heap.make_dictionary(edit self, object: Object) {
  claim (old self).contents(object) is some(was)
    and identical(@contents(object), some(Contents { ..was, is_dictionary: true }))
  claim @changed_only(old self, object)

  if @slot(object).shape == in_dictionary { return }
  dictionary = Dictionary.of(@properties(object))
  spec touched = self
  edit slot = @slots[object.index]
  @arena.release(slot.block())
  slot.shape = in_dictionary
  slot.move_to(Block { address: u32(@dictionaries.size), class: 0 })
  @dictionaries.push(PrivateDictionary { owner: object, dictionary })
  proof one_slot_changed(touched.slots, @slots, object.index, @tree, touched.arena, @arena)
}

// Returns an object's properties in the order that they were added.
pub fn Heap.properties(edit self, object: Object) -> List<Property> {
  claim identical(result, @listing_of(object)) and has_no_name_twice(result)
  claim @only_touched(old self, object)

  slot = @touch(object)
  if slot.shape == in_dictionary { return @dictionary(slot).properties() }
  slot.properties(@tree, @arena.bytes)
}

pub fn Heap.property_count(self, object: Object) -> Size {
  claim result == @listing_of(object).size

  slot = @slot(object)
  if slot.shape == in_dictionary { @dictionary(slot).size() } else { @tree.field_count(slot.shape) }
}

// Returns an object's shape, or none if it has a private dictionary.
pub fn Heap.shape_of(self, object: Object) -> Shape? {
  claim @contents(object) is some(contents) and (result is none) == contents.is_dictionary

  id = @slot(object).shape
  if id == in_dictionary { none } else { Shape { id, compactions: @compactions } }
}

// Returns where and how an object keeps each property, or none if it has a private dictionary.
pub fn Heap.layout(edit self, object: Object) -> List<Field>? {
  claim @contents(object) is some(contents) and (result is none) == contents.is_dictionary
  claim if result is some(found) { found.size == @listing_of(object).size }

  // The fields are in the properties' order, within the object's room, and never overlap.
  claim if result is some(found) {
    every j, field in found {
      field.name == @listing_of(object)[j].name
        and field.offset + field.representation.size() <= @room(object)
        and every i in 0..j {
          found[i].offset + found[i].representation.size() <= field.offset
        }
    }
  }

  claim @only_touched(old self, object)

  slot = @touch(object)
  if slot.shape == in_dictionary { none } else { @tree.fields(slot.shape, slot.version) }
}

// Returns the bytes that are set aside for an object's fields, which is 0 for a dictionary.
pub fn Heap.room(self, object: Object) -> Size { @slot(object).block().room() }

pub fn Heap.usage(self) -> Usage {
  Usage {
    objects: @object_count,
    dictionaries: @dictionaries.size,
    slots: @slots.size,
    shapes: @tree.shape_count(),
    field_bytes: @arena.bytes.size - @arena.vacant_bytes,
    vacant_bytes: @arena.vacant_bytes,
  }
}

// Every call that's given an object comes through here before it reads or changes anything.
inline fn Heap.slot(self, object: Object) -> Slot {
  claim @is_live(object) and identical(result, @slots[object.index])
  claim result.is_open(@tree, @arena)

  if not @is_live(object) { panic("this object has been freed, or is from another heap") }
  proof open_slot(@slots[object.index], @tree, @arena)
  @slots[object.index]
}

// Returns the live object that has this index, if there is one.
fn Heap.object_at(self, index: Size) -> Object? {
  slot = @slots[index]
  if slot.shape == vacant { none } else { values.object_at(u32(index), slot.generation) }
}

fn Heap.dictionary(self, slot: Slot) -> edit Dictionary { @dictionaries[slot.address].dictionary }

// Returns an object's properties without touching it.
fn Heap.peek(self, object: Object) -> List<Property> {
  claim @is_live(object) and identical(result, @listing_of(object)) and has_no_name_twice(result)

  slot = @slot(object)
  if slot.shape == in_dictionary { return @dictionary(slot).properties() }
  slot.properties(@tree, @arena.bytes)
}

inline fn Heap.read(self, slot: Slot, name: ProofOnly<Name>, lookup: Lookup) -> Value? {
  proved require slot.is_sound(@tree, @arena)
    and @tree.answers(slot.shape, slot.version, name, lookup)
  claim identical(result, value_in(slot.listing, name))

  proof open_slot(slot, @tree, @arena)
  if lookup.outcome != :present { return none }
  decode(fields.load(@arena.bytes, slot.block().start() + lookup.offset, lookup.representation))
}

// The object has to be up to date, and the lookup has to accept the value.
inline fn Heap.write(
  edit self,
  object: Object,
  lookup: Lookup,
  value: Encoded,
  property: ProofOnly<Property>,
) {
  proved require @is_live(object) and value == encode(property.value) and lookup.accepts(value)
  proved require @tree.answers(
    @slots[object.index].shape,
    @slots[object.index].version,
    property.name,
    lookup,
  )
  claim @was_set(old self, object, property.name, property.value)

  proof if lookup.outcome == :addable {
    tree.settled_layout_is_latest(@tree, lookup.next_shape, lookup.next_version)
  }

  if lookup.outcome == :addable { @prepare_to_add(object, lookup) }
  spec before = self
  proof open_slot(@slots[object.index], @tree, @arena)

  @slots[object.index].write(lookup, value, edit @arena.bytes, property, proof_only(@tree))
  proof one_slot_was_written(before.slots, @slots, object.index, @tree, before.arena, @arena)
}

// Makes room for the field that a lookup adds, and learns from that.
//
// An object that has lost a property takes no part in learning. It may pass through a shape again,
// and would then count as two. Nor does it follow the others' trails, since it would never replace
// one that's too long.
inline fn Heap.prepare_to_add(edit self, object: Object, lookup: Lookup) {
  spec end = lookup.offset + lookup.representation.size()
  proved require @is_live(object) and @slots[object.index].has_shape()
  proved require @tree.is_settled(lookup.next_shape) and @tree.end_of(lookup.next_shape) == end
  claim @only_moved(old self, object)
    and @slots[object.index].version == (old @slots)[object.index].version
  claim end <= @slots[object.index].block().room()

  slot = @slots[object.index]
  has_lost = slot.deletions > 0 or (slot.has_retention() and @swept.has(object.index))
  if lookup.offset + lookup.representation.size() > slot.block().room() {
    size = if has_lost {
      @tree.size(lookup.next_shape)
    } else {
      @tree.predict_size(lookup.next_shape)
    }

    proof tree_grew(@slots, old @tree, @tree, @arena)
    @reserve(object, size)
  }

  if not has_lost { @tree.note_transition(slot.shape, lookup.next_shape) }
}

// Two objects that aren't dictionaries share a shape just if they have the same names in the same
// order, whatever their values are and however they came by them.
pub proof fn objects_built_alike_share_a_shape(heap: Heap, a: Object, b: Object) {
  require heap.contents(a) is some(contents) and not contents.is_dictionary
  require heap.contents(b) is some(contents) and not contents.is_dictionary

  spec (left, right) = (heap.listing_of(a), heap.listing_of(b))
  claim (heap.shape_of(a) == heap.shape_of(b))
    == (left.size == right.size and every i in 0..left.size { left[i].name == right[i].name })

  (one, other) = (heap.slots[a.index], heap.slots[b.index])
  open_slot(one, heap.tree, heap.arena)
  open_slot(other, heap.tree, heap.arena)
  tree.names_decide_the_shape(heap.tree, one.shape, one.version, other.shape, other.version)
}
