// One object's slot, and the states that it can be in.

part of shapes

// In place of a slot's shape, this says that its address is a position in the heap's dictionaries.
const in_dictionary = last_shape + 1

// In place of a slot's shape, this says that its object has been freed.
const vacant = last_shape + 2

// A slot that reaches this generation is never used again, since starting over at 0 would revive
// its old handles.
const last_generation: u16 = 0xffff

// Twice the size class of an object's block, plus 1 if the object is in the heap's `retentions`.
// That's a slot's only spare bit, and it saves `free` from looking up every object there.
type ClassAndFlag = u8 where it <= 2 * arena.largest_class + 1

// What the heap keeps for each object, besides its fields. A Block's parts are listed one by one,
// since its padding would make every slot larger.
type Slot {
  shape: ShapeId = root,
  // The version of the shape's layout that the fields are in.
  version: Version = 0,
  address: u32 = 0,
  class_and_flag: ClassAndFlag = 0,
  deletions: u8 = 0,
  generation: u16 = 0,
  // For proofs: the properties that the fields hold.
  listing: ProofOnly<List<Property>> = proof_only([]),
}

fn Slot.block(self) -> Block { Block { address: @address, class: @class_and_flag / 2 } }

fn Slot.move_to(edit self, block: Block) {
  @address = block.address
  @class_and_flag = 2 * block.class + @class_and_flag % 2
}

fn Slot.has_retention(self) -> Bool { @class_and_flag % 2 == 1 }

fn Slot.flag_retention(edit self, has_retention: Bool) {
  @class_and_flag = 2 * @block().class + u8(has_retention)
}

// Whether a slot's block holds its listing, in the layout that its shape and version stand for.
spec fn Slot.is_stored_in(self, shapes: Tree, bytes: [u8]) -> Bool {
  layout = shapes.layout_at(@shape, @version)
  shapes.has_layout(@shape, @version)
    and size_of(layout) <= @block().room()
    and stores(bytes, @block().start(), layout, @listing)
}
