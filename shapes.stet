// Compact layouts for the objects of a scripting language, through shapes that they share.
//
// A Heap owns the objects, their shapes and their properties' names. Nothing ties an Object, a Name
// or a Shape to its heap, so use each only with the heap that it came from.

pub module

import ./src/arena { Arena, Block, SizeClass }
import ./src/cache { Lookup }
import ./src/dictionary { Dictionary }
import ./src/fields
import ./src/layouts { changed_only_within, holds_at, size_of, stores, suits }
import ./src/tree { ShapeId, Tree, Version, last_shape, latest, root }
import ./src/values { Encoded, decode, encode }

pub type Value = values.Value
pub type Kind = values.Kind
pub type Name = values.Name
pub type Object = values.Object
pub type Property = values.Property
pub type Field = tree.Field
pub type Representation = fields.Representation
pub type Width = fields.Width

// Stands for a list of names in order. It stays the same when a field is widened. A Shape from
// before a `compact` equals none from after it, so a cache that's keyed by shape just misses.
pub type Shape { id: ShapeId, compactions: Size }

pub Shape is Equal

pub data Usage {
  objects: Size,
  dictionaries: Size,  // How many of the objects have one.
  shapes: Size,        // This counts the empty shape, and those that objects only passed through.
  field_bytes: Size,   // The room that objects have, whether or not their fields fill it.
  vacant_bytes: Size,  // The room that they've left behind, which waits for another object.
}

// How many deletions an object may have in its life and still keep a shape.
pub const default_deletion_limit: u8 = 8

// In place of a slot's shape, this says that its address is a position in the heap's dictionaries.
const in_dictionary = last_shape + 1

// In place of a slot's shape, this says that its object has been freed.
const vacant = last_shape + 2

// A slot that reaches this generation is never used again, since starting over at 0 would revive
// its old handles.
const last_generation: u16 = 0xffff

// What the heap keeps for each object, besides its fields. A Block's parts are listed one by one,
// since its padding would make every slot larger.
type Slot {
  shape: ShapeId = root,
  // The version of the shape's layout that the fields are in.
  version: Version = 0,
  address: u32 = 0,
  class: SizeClass = 0,
  deletions: u8 = 0,
  generation: u16 = 0,
  // For proofs: the properties that the fields hold.
  listing: ProofOnly<List<Property>> = proof_only([]),
}

fn Slot.block(self) -> Block { Block { address: @address, class: @class } }

fn Slot.move_to(edit self, block: Block) {
  @address = block.address
  @class = block.class
}

// Returns the properties of an object that's up to date.
fn Slot.properties(self, shapes: Tree, bytes: [u8]) -> List<Property> {
  proved require shapes.is_valid()
    and shapes.is_current(@shape, @version)
    and @is_stored_in(shapes, bytes)
  claim identical(result, @listing)

  proof tree.settled_layout_is_latest(shapes, @shape, @version)
  shapes.fields(@shape).map(field => {
    value = fields.load(bytes, @block().start() + field.offset, field.representation)
    Property { name: field.name, value: decode(value) }
  })
}

// Takes a settled shape, and writes all of its fields. The block has to have room for them.
fn Slot.lay_out(edit self, shapes: Tree, shape: ShapeId, properties: [Property], edit bytes: [u8]) {
  spec layout = shapes.layout_at(shape, latest)
  proved require shapes.is_valid() and shapes.is_settled(shape) and suits(layout, properties)
  proved require shapes.end_of(shape) <= @block().room()
  claim identical(self, Slot { ..old self, shape, version: @version, listing: @listing })
  claim identical(@listing, properties)
    and @is_stored_in(shapes, bytes)
    and shapes.is_current(shape, @version)
  claim changed_only_within(old bytes, bytes, @block().start(), @block().end())

  @shape = shape
  @version = shapes.version(shape)
  @listing = proof_only(properties)
  proof tree.settled_layout_is_latest(shapes, shape, @version)
  for i, field in shapes.fields(shape) {
    invariant every j in 0..i { holds_at(bytes, @block().start(), layout[j], properties[j]) }
    invariant changed_only_within(old bytes, bytes, @block().start(), @block().end())

    at = @block().start() + field.offset
    fields.store(edit bytes, at, field.representation, encode(properties[i].value))
  }
}

// Rewrites the fields in their settled shape's latest layout, however many widenings they've
// missed. The block has to have room for that.
fn Slot.migrate(edit self, shapes: Tree, edit bytes: [u8]) {
  proved require shapes.is_valid() and shapes.is_settled(@shape) and @is_stored_in(shapes, bytes)
  proved require shapes.end_of(@shape) <= @block().room()

  // The same properties are there, with the same values and in the same order.
  claim identical(self, Slot { ..old self, version: @version })
  claim @is_stored_in(shapes, bytes) and shapes.is_current(@shape, @version)
  claim changed_only_within(old bytes, bytes, @block().start(), @block().end())

  start = @block().start()
  spec (earlier, later) = (shapes.layout_at(@shape, @version), shapes.layout_at(@shape, latest))
  spec var left = earlier.size
  proof tree.layout_only_widens(shapes, shapes, @shape, @version)
  proof tree.settled_layout_is_latest(shapes, @shape, shapes.version(@shape))

  // No field moves toward the start. So going from last to first, none is overwritten before it's
  // read. None shrinks either, so once the rest take the same room as before, they're unchanged.
  var old_end = shapes.size_at(@shape, @version), member = @shape
  while old_end != shapes.size(member) {
    invariant shapes.is_settled(member) and 0 <= left <= earlier.size
    invariant shapes.layout_at(member, @version) == earlier[..left]
    invariant shapes.layout_at(member, latest) == later[..left]
    invariant old_end == size_of(earlier[..left])
    invariant every i in 0..left { holds_at(bytes, start, earlier[i], @listing[i]) }
    invariant every i in left..later.size { holds_at(bytes, start, later[i], @listing[i]) }
    invariant changed_only_within(old bytes, bytes, start, @block().end())

    proof tree.settled_layout_is_latest(shapes, member, latest)
    was = shapes.representation_at(member, @version)
    old_end -= was.size()
    now = shapes.last_field(member)
    member = shapes.parent(member)
    spec left -= 1
    proof tree.layout_only_widens(shapes, shapes, member, @version)
    proof tree.settled_layout_is_latest(shapes, member, latest)
    prove earlier[left].offset == old_end and earlier[left].representation == was
    prove later[left] == tree.place_of(now) and old_end <= now.offset
    fields.relocate(edit bytes, start + old_end, was, start + now.offset, now.representation)
  }

  proof tree.layout_only_widens(shapes, shapes, member, @version)
  proof tree.settled_layout_is_latest(shapes, member, latest)
  prove every i in 0..left { earlier[i] == later[i] }
  @version = shapes.version(@shape)
}

// Whether a slot's block holds its listing, in the layout that its shape and version stand for.
spec fn Slot.is_stored_in(self, shapes: Tree, bytes: [u8]) -> Bool {
  layout = shapes.layout_at(@shape, @version)
  shapes.has_layout(@shape, @version)
    and size_of(layout) <= @block().room()
    and stores(bytes, @block().start(), layout, @listing)
}

type PrivateDictionary { owner: Object, dictionary: Dictionary }

pub type Heap {
  deletion_limit: u8,
  names: Map<Text, Name> = Map(),
  slots: List<Slot> = [],
  vacant_slots: List<u32> = [],
  tree: Tree,
  arena: Arena,
  dictionaries: List<PrivateDictionary> = [],
  object_count: Size = 0,
  compactions: Size = 0,
}

pub fn Heap.new(deletion_limit: u8 = default_deletion_limit) -> Heap {
  Heap { deletion_limit, tree: Tree(), arena: Arena() }
}

// Returns the one Name for this text. Do it once for each name in a script, and not at each access.
pub fn Heap.name(edit self, text: Str) -> Name {
  next = values.name_at(u32.of(@names.size) else out_of_memory())
  @names.get_or_insert(text, next)
}

pub fn Heap.text(self, name: Name) -> Str { @names.key_at(name.index) }

// Returns a new object with no properties.
pub fn Heap.create(edit self) -> Object {
  @object_count += 1
  if @vacant_slots.pop() is some(index) {
    @slots[index].shape = root
    return values.object_at(index, @slots[index].generation)
  }

  index = u32.of(@slots.size) else out_of_memory()
  @slots.push(Slot {})
  values.object_at(index, 0)
}

// Gives an object's memory back for later objects. Those that it refers to aren't freed. From now
// on, every call but `is_live` panics if it's asked about this object.
pub fn Heap.free(edit self, object: Object) {
  slot = @slot(object)
  if slot.shape == in_dictionary {
    @dictionaries.swap_remove(slot.address)
    if @dictionaries.get(slot.address) is some(moved) {
      @slots[moved.owner.index].address = slot.address
    }
  } else {
    @arena.release(slot.block())
  }

  @object_count -= 1
  generation = slot.generation + 1
  @slots[object.index] = Slot { shape: vacant, generation }
  if generation < last_generation { @vacant_slots.push(object.index) }
}

// Whether an object hasn't been freed.
pub fn Heap.is_live(self, object: Object) -> Bool {
  @slots.get(object.index) is some(slot) and slot.generation == object.generation
}

// Returns a property's value. It edits the heap because an outdated object migrates.
pub inline fn Heap.get(edit self, object: Object, name: Name) -> Value? {
  slot = @slot(object)
  lookup = @tree.recall(slot.shape, slot.version, name) else return @get_uncached(object, name)
  @read(slot, lookup)
}

fn Heap.get_uncached(edit self, object: Object, name: Name) -> Value? {
  slot = @touch(object)
  if slot.shape == in_dictionary { return @dictionary(slot).get(name) }
  lookup = @tree.look_up(slot.shape, name)
  @read(slot, lookup)
}

// Stores a property's value. A new property goes last, and an existing one keeps its place.
pub inline fn Heap.set(edit self, object: Object, name: Name, value: Value) {
  slot = @slot(object)
  encoded = encode(value)
  if @tree.recall(slot.shape, slot.version, name) is some(lookup) and lookup.accepts(encoded) {
    @write(object, lookup, encoded)
  } else {
    @set_uncached(object, name, value)
  }
}

fn Heap.set_uncached(edit self, object: Object, name: Name, value: Value) {
  slot = @touch(object)
  if slot.shape == in_dictionary { return @dictionary(slot).set(name, value) }

  encoded = encode(value)
  lookup = if @tree.find(slot.shape, name) is some(member) {
    // If the field has to widen, this object is outdated like any other, and a touch migrates it.
    @tree.widen(member, encoded)
    _ = @touch(object)
    @tree.look_up(slot.shape, name)
  } else {
    @tree.look_up_next(slot.shape, name, encoded)
  }

  @write(object, lookup, encoded)
}

// Removes a property and returns its value. The object takes the shape that it would have if it had
// never had the property, unless this deletion passes the limit. Deleting a missing property
// doesn't count toward that.
pub fn Heap.delete(edit self, object: Object, name: Name) -> ignorable Value? {
  value = try @get(object, name)
  if @slots[object.index].deletions == @deletion_limit { @make_dictionary(object) }

  slot = @slots[object.index]
  if slot.shape == in_dictionary { return @dictionary(slot).delete(name) }

  kept = @properties(object).filter(property => property.name != name)
  @slots[object.index].deletions += 1
  @rebuild(object, kept)
  value
}

// Switches an object to a private dictionary for good. Do this to one that a script uses as a hash
// table, since each new list of names adds shapes that no other object will share.
pub fn Heap.make_dictionary(edit self, object: Object) {
  if @slot(object).shape == in_dictionary { return }
  dictionary = Dictionary.of(@properties(object))
  edit slot = @slots[object.index]
  @arena.release(slot.block())
  slot = Slot { ..slot, shape: in_dictionary, address: u32(@dictionaries.size), class: 0 }
  @dictionaries.push(PrivateDictionary { owner: object, dictionary })
}

// Returns an object's properties in the order that they were added.
pub fn Heap.properties(edit self, object: Object) -> List<Property> {
  slot = @touch(object)
  if slot.shape == in_dictionary { return @dictionary(slot).properties() }
  slot.properties(@tree, @arena.bytes)
}

pub fn Heap.property_count(self, object: Object) -> Size {
  slot = @slot(object)
  if slot.shape == in_dictionary { @dictionary(slot).size() } else { @tree.field_count(slot.shape) }
}

// Returns an object's shape, or none if it has a private dictionary.
pub fn Heap.shape_of(self, object: Object) -> Shape? {
  id = @slot(object).shape
  if id == in_dictionary { none } else { Shape { id, compactions: @compactions } }
}

// Returns where and how an object keeps each property, or none if it has a private dictionary.
pub fn Heap.layout(edit self, object: Object) -> List<Field>? {
  slot = @touch(object)
  if slot.shape == in_dictionary { none } else { @tree.fields(slot.shape) }
}

// Returns the bytes that are set aside for an object's fields, which is 0 for a dictionary.
pub fn Heap.room(self, object: Object) -> Size { @slot(object).block().room() }

// Whether one of the object's fields has been widened since the object was last touched.
pub fn Heap.is_outdated(self, object: Object) -> Bool {
  slot = @slot(object)
  slot.shape != in_dictionary and slot.version != @tree.version(slot.shape)
}

pub fn Heap.usage(self) -> Usage {
  Usage {
    objects: @object_count,
    dictionaries: @dictionaries.size,
    shapes: @tree.shape_count(),
    field_bytes: @arena.bytes.size - @arena.vacant_bytes,
    vacant_bytes: @arena.vacant_bytes,
  }
}

// Lays out the live objects afresh. That drops vacant and spare room, the shapes that they don't
// need and what was learned, and narrows each field to the values that it holds now. Objects and
// Names stay valid. It visits every property, and holds the old and new layouts until it ends.
pub fn Heap.compact(edit self) {
  var objects = List<Object>()
  for index, slot in @slots {
    if slot.shape <= last_shape { objects.push(values.object_at(u32(index), slot.generation)) }
  }

  // All the fields are widened before any is written, so that no object ends up outdated.
  var new_tree = Tree(), new_arena = Arena()
  new_shapes = objects.map(object => new_tree.shape_for(@properties(object)))
  for i, object in objects {
    properties = @properties(object)
    new_tree.settle(new_shapes[i])
    edit slot = @slots[object.index]
    slot.move_to(new_arena.allocate(new_tree.size(new_shapes[i])))
    slot.lay_out(new_tree, new_shapes[i], properties, edit new_arena.bytes)
  }

  @tree = new_tree
  @arena = new_arena
  @compactions += 1
}

// Every call that's given an object comes through here before it reads or changes anything.
inline fn Heap.slot(self, object: Object) -> Slot {
  if not @is_live(object) { panic("this object has been freed, or is from another heap") }
  @slots[object.index]
}

fn Heap.dictionary(self, slot: Slot) -> edit Dictionary { @dictionaries[slot.address].dictionary }

// Migrates an object if it's outdated, and returns its slot.
fn Heap.touch(edit self, object: Object) -> Slot {
  if @is_outdated(object) { @migrate(object) }
  @slots[object.index]
}

fn Heap.migrate(edit self, object: Object) {
  shape = @slots[object.index].shape
  @tree.settle(shape)
  @reserve(object, @tree.size(shape))
  @slots[object.index].migrate(@tree, edit @arena.bytes)
}

inline fn Heap.read(self, slot: Slot, lookup: Lookup) -> Value? {
  if lookup.outcome != :present { return none }
  decode(fields.load(@arena.bytes, slot.block().start() + lookup.offset, lookup.representation))
}

// The object has to be up to date, and the lookup has to accept the value.
inline fn Heap.write(edit self, object: Object, lookup: Lookup, value: Encoded) {
  edit slot = @slots[object.index]
  if lookup.outcome == :addable {
    if lookup.offset + lookup.representation.size() > slot.block().room() {
      slot.move_to(@arena.grow(slot.block(), @tree.predict_size(lookup.next_shape)))
    }

    @tree.note_transition(slot.shape, lookup.next_shape)
    slot.shape = lookup.next_shape
    slot.version = lookup.next_version
  }

  fields.store(
    edit @arena.bytes,
    slot.block().start() + lookup.offset,
    lookup.representation,
    value,
  )
}

// Gives an object just these properties. Nothing is learned from that, since no script is building
// an object this way.
fn Heap.rebuild(edit self, object: Object, properties: [Property]) {
  shape = @tree.shape_for(properties)
  @reserve(object, @tree.size(shape))
  @slots[object.index].lay_out(@tree, shape, properties, edit @arena.bytes)
}

// Moves an object's bytes to a larger block, unless it has this much room already.
fn Heap.reserve(edit self, object: Object, size: u32) {
  edit slot = @slots[object.index]
  if size > slot.block().room() { slot.move_to(@arena.grow(slot.block(), size)) }
}
