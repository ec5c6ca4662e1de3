// One object's slot, and the states that it can be in.
//
// A slot in use has an object with a shape or one with a dictionary. Any other slot is vacant, and
// waits for a new object unless it's retired. The compiled code asks the methods here which state
// a slot is in. Claims have terms of their own for that, so that one slip can't change both.

part of shapes

// In place of a slot's shape, this says that its object has a dictionary.
const in_dictionary = last_shape + 1

// In place of a slot's shape, this says that its object has been freed.
const vacant = last_shape + 2

// A slot that reaches this generation is retired, and never used again, since starting over at 0
// would revive its old handles.
const last_generation: u16 = 0xffff

// Twice the size class of an object's block, plus 1 if the object is in the heap's `retentions`.
// That's a slot's only spare bit, and it saves `free` from looking up every object there.
type ClassAndFlag = u8 where it <= 2 * arena.largest_class + 1

// What the heap keeps for each object, besides its fields. A Block's parts are listed one by one,
// since its padding would make every slot larger.
type Slot {
  shape: ShapeId = root,  // Or else `in_dictionary` or `vacant`.
  // The version of the shape's layout that the fields are in.
  version: Version = 0,
  // With a shape, this is its block's address in the arena. With a dictionary, it's that one's
  // position in the heap's `dictionaries`.
  address: u32 = 0,
  class_and_flag: ClassAndFlag = 0,
  deletions: u8 = 0,
  generation: u16 = 0,
  // For proofs: the properties that the fields hold.
  listing: ProofOnly<List<Property>> = proof_only([]),
}

fn vacant_slot(generation: u16) -> Slot { Slot { shape: vacant, generation } }

fn Slot.is_shaped(self) -> Bool { @shape <= last_shape }

fn Slot.is_dictionary(self) -> Bool { @shape == in_dictionary }

fn Slot.is_vacant(self) -> Bool { @shape == vacant }

fn Slot.is_retired(self) -> Bool { @is_vacant() and @generation == last_generation }

// Gives a vacant slot a new object, which has no properties.
fn Slot.occupy(edit self) { @shape = root }

// A slot with no shape has the size class 0, so its block has no room, whatever its address is.
fn Slot.block(self) -> Block { Block { address: @address, class: @class_and_flag / 2 } }

fn Slot.move_to(edit self, block: Block) {
  @address = block.address
  @class_and_flag = 2 * block.class + @class_and_flag % 2
}

fn Slot.dictionary_position(self) -> u32 { @address }

fn Slot.set_dictionary_position(edit self, position: u32) { @address = position }

// The slot gives up its block, which the caller has to release.
fn Slot.move_to_dictionary(edit self, position: u32) {
  @shape = in_dictionary
  @class_and_flag = u8(@has_retention())
  @set_dictionary_position(position)
}

fn Slot.has_retention(self) -> Bool { @class_and_flag % 2 == 1 }

fn Slot.flag_retention(edit self, has_retention: Bool) {
  @class_and_flag = 2 * @block().class + u8(has_retention)
}

// Whether a slot's block holds its listing, in the layout that its shape and version stand for.
spec fn Slot.is_stored_in(self, shapes: Tree, bytes: [u8]) -> Bool {
  layout = shapes.layout_at(@shape, @version)
  shapes.has_layout(@shape, @version)
    and size_of(layout) <= @block().room()
    and stores(bytes, @block().start(), layout, @listing)
}
