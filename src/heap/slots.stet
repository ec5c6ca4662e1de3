// One object's slot, and the reads, writes and migrations of its fields.

part of shapes

// Twice the size class of an object's block, plus 1 if the object is in the heap's `retentions`.
// That's a slot's only spare bit, and it saves `free` from looking up every object there.
type ClassAndFlag = u8 where it <= 2 * arena.largest_class + 1

// What the heap keeps for each object, besides its fields. A Block's parts are listed one by one,
// since its padding would make every slot larger.
type Slot {
  shape: ShapeId = root,
  // The version of the shape's layout that the fields are in.
  version: Version = 0,
  address: u32 = 0,
  class_and_flag: ClassAndFlag = 0,
  deletions: u8 = 0,
  generation: u16 = 0,
  // For proofs: the properties that the fields hold.
  listing: ProofOnly<List<Property>> = proof_only([]),
}

fn Slot.block(self) -> Block { Block { address: @address, class: @class_and_flag / 2 } }

fn Slot.move_to(edit self, block: Block) {
  @address = block.address
  @class_and_flag = 2 * block.class + @class_and_flag % 2
}

fn Slot.has_retention(self) -> Bool { @class_and_flag % 2 == 1 }

fn Slot.flag_retention(edit self, has_retention: Bool) {
  @class_and_flag = 2 * @block().class + u8(has_retention)
}

// Returns an object's properties, even if it's outdated.
fn Slot.properties(self, shapes: Tree, bytes: [u8]) -> List<Property> {
  proved require shapes.is_valid() and @is_stored_in(shapes, bytes)
  claim identical(result, @listing)

  shapes.fields(@shape, @version).map(field => {
    value = fields.load(bytes, @block().start() + field.offset, field.representation)
    Property { name: field.name, value: decode(value) }
  })
}

// Stores a value where a lookup says. If that adds a field, the block has to have room for it.
inline fn Slot.write(
  edit self,
  lookup: Lookup,
  value: Encoded,
  edit bytes: [u8],
  property: ProofOnly<Property>,
  shapes: ProofOnly<Tree>,
) {
  proved require @is_stored_in(shapes, bytes) and has_no_name_twice(@listing)
  proved require shapes.answers(@shape, @version, property.name, lookup)
  proved require value == encode(property.value) and lookup.accepts(value)
  proved require lookup.outcome != :addable
    or lookup.offset + lookup.representation.size() <= @block().room()
  claim identical(self, Slot { ..old self, shape: @shape, version: @version, listing: @listing })
  claim identical(@listing, after_set(old @listing, property.name, property.value))
  claim @is_stored_in(shapes, bytes) and shapes.is_current(@shape, @version)
  claim changed_only_within(old bytes, bytes, @block().start(), @block().end())

  if lookup.outcome == :addable {
    @shape = lookup.next_shape
    @version = lookup.next_version
  }

  @listing = proof_only(after_set(@listing, property.name, property.value))
  fields.store(edit bytes, @block().start() + lookup.offset, lookup.representation, value)
}

// Whether a slot's block holds its listing, in the layout that its shape and version stand for.
spec fn Slot.is_stored_in(self, shapes: Tree, bytes: [u8]) -> Bool {
  layout = shapes.layout_at(@shape, @version)
  shapes.has_layout(@shape, @version)
    and size_of(layout) <= @block().room()
    and stores(bytes, @block().start(), layout, @listing)
}
