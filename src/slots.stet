// One object's slot, and the reads, writes and migrations of its fields.

part of shapes

// Twice the size class of an object's block, plus 1 if the object is in the heap's `retentions`.
// That's a slot's only spare bit, and it saves `free` from looking up every object there.
type ClassAndFlag = u8 where it <= 2 * arena.largest_class + 1

// What the heap keeps for each object, besides its fields. A Block's parts are listed one by one,
// since its padding would make every slot larger.
type Slot {
  shape: ShapeId = root,
  // The version of the shape's layout that the fields are in.
  version: Version = 0,
  address: u32 = 0,
  class_and_flag: ClassAndFlag = 0,
  deletions: u8 = 0,
  generation: u16 = 0,
  // For proofs: the properties that the fields hold.
  listing: ProofOnly<List<Property>> = proof_only([]),
}

fn Slot.block(self) -> Block { Block { address: @address, class: @class_and_flag / 2 } }

fn Slot.move_to(edit self, block: Block) {
  @address = block.address
  @class_and_flag = 2 * block.class + @class_and_flag % 2
}

fn Slot.has_retention(self) -> Bool { @class_and_flag % 2 == 1 }

fn Slot.flag_retention(edit self, has_retention: Bool) {
  @class_and_flag = 2 * @block().class + u8(has_retention)
}

// Returns an object's properties, even if it's outdated.
fn Slot.properties(self, shapes: Tree, bytes: [u8]) -> List<Property> {
  proved require shapes.is_valid() and @is_stored_in(shapes, bytes)
  claim identical(result, @listing)

  shapes.fields(@shape, @version).map(field => {
    value = fields.load(bytes, @block().start() + field.offset, field.representation)
    Property { name: field.name, value: decode(value) }
  })
}

// Takes a settled shape, and writes all of its fields. The block has to have room for them.
fn Slot.lay_out(edit self, shapes: Tree, shape: ShapeId, properties: [Property], edit bytes: [u8]) {
  spec layout = shapes.layout_at(shape, latest)
  proved require shapes.is_valid() and shapes.is_settled(shape) and suits(layout, properties)
  proved require shapes.end_of(shape) <= @block().room()
  claim identical(self, Slot { ..old self, shape, version: @version, listing: @listing })
  claim identical(@listing, properties)
    and @is_stored_in(shapes, bytes)
    and shapes.is_current(shape, @version)
  claim changed_only_within(old bytes, bytes, @block().start(), @block().end())

  @shape = shape
  @version = shapes.version(shape)
  @listing = proof_only(properties)
  proof tree.settled_layout_is_latest(shapes, shape, @version)
  for i, field in shapes.fields(shape, @version) {
    invariant every j in 0..i { holds_at(bytes, @block().start(), layout[j], properties[j]) }
    invariant changed_only_within(old bytes, bytes, @block().start(), @block().end())

    at = @block().start() + field.offset
    fields.store(edit bytes, at, field.representation, encode(properties[i].value))
  }
}

// Stores a value where a lookup says. If that adds a field, the block has to have room for it.
inline fn Slot.write(
  edit self,
  lookup: Lookup,
  value: Encoded,
  edit bytes: [u8],
  property: ProofOnly<Property>,
  shapes: ProofOnly<Tree>,
) {
  proved require @is_stored_in(shapes, bytes) and has_no_name_twice(@listing)
  proved require shapes.answers(@shape, @version, property.name, lookup)
  proved require value == encode(property.value) and lookup.accepts(value)
  proved require lookup.outcome != :addable
    or lookup.offset + lookup.representation.size() <= @block().room()
  claim identical(self, Slot { ..old self, shape: @shape, version: @version, listing: @listing })
  claim identical(@listing, after_set(old @listing, property.name, property.value))
  claim @is_stored_in(shapes, bytes) and shapes.is_current(@shape, @version)
  claim changed_only_within(old bytes, bytes, @block().start(), @block().end())

  if lookup.outcome == :addable {
    @shape = lookup.next_shape
    @version = lookup.next_version
  }

  @listing = proof_only(after_set(@listing, property.name, property.value))
  fields.store(edit bytes, @block().start() + lookup.offset, lookup.representation, value)
}

// Rewrites the fields in their settled shape's latest layout, however many widenings they've
// missed. The block has to have room for that.
fn Slot.migrate(edit self, shapes: Tree, edit bytes: [u8]) {
  proved require shapes.is_valid() and shapes.is_settled(@shape) and @is_stored_in(shapes, bytes)
  proved require shapes.end_of(@shape) <= @block().room()

  // The same properties are there, with the same values and in the same order.
  claim identical(self, Slot { ..old self, version: @version })
  claim @is_stored_in(shapes, bytes) and shapes.is_current(@shape, @version)
  claim changed_only_within(old bytes, bytes, @block().start(), @block().end())

  start = @block().start()
  spec (earlier, later) = (shapes.layout_at(@shape, @version), shapes.layout_at(@shape, latest))
  spec var left = earlier.size
  proof tree.layout_only_widens(shapes, shapes, @shape, @version)
  proof tree.settled_layout_is_latest(shapes, @shape, shapes.version(@shape))

  // No field moves toward the start. So going from last to first, none is overwritten before it's
  // read. None shrinks either, so once the rest take the same room as before, they're unchanged.
  var old_end = shapes.size_at(@shape, @version), member = @shape
  while old_end != shapes.size(member) {
    invariant shapes.is_settled(member) and 0 <= left <= earlier.size
    invariant shapes.layout_at(member, @version) == earlier[..left]
    invariant shapes.layout_at(member, latest) == later[..left]
    invariant old_end == size_of(earlier[..left])
    invariant every i in 0..left { holds_at(bytes, start, earlier[i], @listing[i]) }
    invariant every i in left..later.size { holds_at(bytes, start, later[i], @listing[i]) }
    invariant changed_only_within(old bytes, bytes, start, @block().end())

    proof tree.settled_layout_is_latest(shapes, member, latest)
    was = shapes.representation_at(member, @version)
    old_end -= was.size()
    now = shapes.last_field(member)
    member = shapes.parent(member)
    spec left -= 1
    proof tree.layout_only_widens(shapes, shapes, member, @version)
    proof tree.settled_layout_is_latest(shapes, member, latest)
    prove earlier[left].offset == old_end and earlier[left].representation == was
    prove later[left] == tree.place_of(now) and old_end <= now.offset
    fields.relocate(edit bytes, start + old_end, was, start + now.offset, now.representation)
  }

  proof tree.layout_only_widens(shapes, shapes, member, @version)
  proof tree.settled_layout_is_latest(shapes, member, latest)
  prove every i in 0..left { earlier[i] == later[i] }
  @version = shapes.version(@shape)
}

// Whether a slot's block holds its listing, in the layout that its shape and version stand for.
spec fn Slot.is_stored_in(self, shapes: Tree, bytes: [u8]) -> Bool {
  layout = shapes.layout_at(@shape, @version)
  shapes.has_layout(@shape, @version)
    and size_of(layout) <= @block().room()
    and stores(bytes, @block().start(), layout, @listing)
}
