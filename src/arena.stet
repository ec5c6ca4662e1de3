// The memory that holds the fields of all of a heap's objects.
//
// Blocks come in size classes, which are 4 bytes apart up to 32 bytes, and then four to each
// doubling. A released block waits in its class's list for the next request. Blocks have no header,
// so the caller keeps each one's class.

const unit = 4
const largest_class = 116
const no_block: u32 = 0xffff_ffff

// Class 0 has no room, and takes no memory.
pub type SizeClass = u8 where it <= largest_class

// The address counts units and not bytes, so that 32 bits reach 16 GiB.
pub data Block { address: u32 = 0, class: SizeClass = 0 }

pub type Arena {
  pub bytes: List<u8> = [],
  // The first vacant block of each class. Each vacant block starts with the address of the next.
  vacant: [u32; largest_class + 1] = [no_block; largest_class + 1],
  pub readonly vacant_bytes: Size = 0,
}

pub fn Block.start(self) -> Size { Int(@address) * unit }

pub fn Block.room(self) -> Size { room_of(@class) }

fn room_of(class: SizeClass) -> Size {
  shift = max(Int(class) - 5, 0) / 4
  ((Int(class) - 4 * shift) << shift) * unit
}

fn class_for(size: u32) -> SizeClass {
  // An object always fits its block, and rounding wastes under a unit or a quarter of its size.
  claim size <= room_of(result) < size + max(unit, size / 4)

  units = Int(size).ceil_div(unit)
  if units <= 8 { return u8(units) }
  shift = (units - 1).bit_width() - 3
  u8(4 * shift + ((units - 1) >> shift) + 1)
}

pub fn Arena.new() -> Arena { Arena {} }

// Returns a block with at least this much room. It may hold what an earlier owner left there.
pub fn Arena.allocate(edit self, size: u32) -> Block {
  class = class_for(size)
  if class == 0 { return Block {} }

  if @vacant[class] != no_block {
    block = Block { address: @vacant[class], class }
    @vacant[class] = @bytes.load_le32(block.start())
    @vacant_bytes -= block.room()
    return block
  }

  if @bytes.size + room_of(class) > Int(no_block) * unit {
    panic("out of memory: a heap has room for 16 GiB of fields")
  }

  block = Block { address: u32(@bytes.size / unit), class }
  @bytes.grow_by(block.room(), 0)
  block
}

pub fn Arena.release(edit self, block: Block) {
  if block.class == 0 { return }
  @bytes.store_le32(block.start(), @vacant[block.class])
  @vacant[block.class] = block.address
  @vacant_bytes += block.room()
}

// Returns a block with this much room that starts with the same bytes, and releases the old one.
pub fn Arena.grow(edit self, block: Block, size: u32) -> Block {
  require size > block.room()

  larger = @allocate(size)
  @bytes.copy_items(block.start(), larger.start(), block.room())
  @release(block)
  larger
}
