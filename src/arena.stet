// The memory that holds the fields of all of a heap's objects.
//
// Blocks come in size classes, which are 4 bytes apart up to 32 bytes, and then four to each
// doubling. A released block waits in its class's list for the next request. Blocks have no header,
// so the caller keeps each one's class.

part proofs/arena

const unit = 4
pub const largest_class = 116
const no_block: u32 = 0xffff_ffff

// Class 0 has no room, and takes no memory.
pub type SizeClass = u8 where it <= largest_class

// The address counts units and not bytes, so that 32 bits reach 16 GiB.
pub data Block { address: u32 = 0, class: SizeClass = 0 }

// For a vacant block, `previous` is the one that links to it, or no_block if it's first in its
// list.
type Status { class: SizeClass, end: Size, is_held: Bool, previous: u32 = no_block }

pub type Arena {
  pub bytes: List<u8> = [],
  // The first vacant block of each class. Each vacant block starts with the address of the next.
  vacant: [u32; largest_class + 1] = [no_block; largest_class + 1],
  pub readonly vacant_bytes: Size = 0,
  // For proofs: every block that has ever been handed out, by its address.
  blocks: ProofOnly<SpecMap<u32, Status>> = proof_only(SpecMap<u32, Status>()),
}

pub fn Block.start(self) -> Size { Int(@address) * unit }

pub fn Block.room(self) -> Size { room_of(@class) }

fn room_of(class: SizeClass) -> Size {
  claim result % unit == 0 and (result == 0) == (class == 0)

  shift = max(Int(class) - 5, 0) / 4
  ((Int(class) - 4 * shift) << shift) * unit
}

fn class_for(size: u32) -> SizeClass {
  claim is_snug(room_of(result), size)

  units = Int(size).ceil_div(unit)
  if units <= 8 { return u8(units) }
  shift = (units - 1).bit_width() - 3
  u8(4 * shift + ((units - 1) >> shift) + 1)
}

pub fn Arena.new() -> Arena {
  claim result.is_valid()

  Arena {}
}

// Returns a block with at least this much room. It may hold what an earlier owner left there.
pub fn Arena.allocate(edit self, size: u32) -> Block {
  proved require @is_valid()
  claim @is_valid() and @holds(result) and is_snug(result.room(), size)
  claim every other: Block {
    if (old self).holds(other) { @keeps(old self, other) and are_apart(other, result) }
  }

  class = class_for(size)
  if class == 0 { return Block {} }

  if @vacant[class] != no_block {
    block = Block { address: @vacant[class], class }
    @vacant[class] = @bytes.load_le32(block.start())
    @vacant_bytes -= block.room()
    @blocks = proof_only(
      linked(@blocks, no_block, @vacant[class])
        .with_entry(block.address, Status { class, end: block.end(), is_held: true }),
    )
    return block
  }

  if @bytes.size + room_of(class) > Int(no_block) * unit {
    panic("out of memory: a heap has room for 16 GiB of fields")
  }

  block = Block { address: u32(@bytes.size / unit), class }
  @bytes.grow_by(block.room(), 0)
  @blocks =
    proof_only(@blocks.with_entry(block.address, Status { class, end: block.end(), is_held: true }))
  block
}

pub fn Arena.release(edit self, block: Block) {
  proved require @is_valid() and @holds(block)
  claim @is_valid()
  claim every other: Block {
    if (old self).holds(other) and are_apart(other, block) { @keeps(old self, other) }
  }

  if block.class == 0 { return }
  @blocks = proof_only(
    linked(@blocks, block.address, @vacant[block.class])
      .with_entry(block.address, Status { class: block.class, end: block.end(), is_held: false }),
  )
  @bytes.store_le32(block.start(), @vacant[block.class])
  @vacant[block.class] = block.address
  @vacant_bytes += block.room()
}

// Returns a block with this much room that starts with the same bytes, and releases the old one.
pub fn Arena.grow(edit self, block: Block, size: u32) -> Block {
  require size > block.room()
  proved require @is_valid() and @holds(block)
  claim @is_valid() and @holds(result) and is_snug(result.room(), size)
  claim every i in 0..block.room() {
    @bytes[result.start() + i] == (old @bytes)[block.start() + i]
  }

  claim every other: Block {
    if (old self).holds(other) and are_apart(other, block) {
      @keeps(old self, other) and are_apart(other, result)
    }
  }

  larger = @allocate(size)
  @bytes.copy_items(block.start(), larger.start(), block.room())
  @release(block)
  larger
}

// The claims above are written in these terms.

pub spec fn Block.end(self) -> Int { @start() + @room() }

// Whether a size fits in this room, and rounding has wasted under 4 bytes or a quarter of it.
pub spec fn is_snug(room: Int, size: Int) -> Bool { size <= room < size + max(4, size / 4) }

// Whether no byte is in both blocks.
pub spec fn are_apart(a: Block, b: Block) -> Bool {
  a.class == 0 or b.class == 0 or a.end() <= b.start() or b.end() <= a.start()
}

// Whether a block has been allocated, and not released. One with no room always counts.
pub spec fn Arena.holds(self, block: Block) -> Bool {
  block.class == 0
    or (@blocks.get(block.address) is some(status)
      and status.is_held
      and status.class == block.class
      and block.end() <= @bytes.size)
}

// Whether a block is still held, and has the bytes that it had before.
pub spec fn Arena.keeps(self, before: Arena, block: Block) -> Bool {
  @holds(block)
    and before.holds(block)
    and every i in block.start()..block.end() { @bytes[i] == before.bytes[i] }
}

// Whether all that has happened since `before` is that bytes of this block were written.
pub spec fn Arena.differs_only_in(self, before: Arena, block: Block) -> Bool {
  identical(self, Arena { ..before, bytes: @bytes })
    and @bytes.size == before.bytes.size
    and every i in 0..@bytes.size {
      if not block.start() <= i < block.end() { @bytes[i] == before.bytes[i] }
    }
}

// No two blocks that are in use overlap.
pub proof fn held_blocks_are_apart(arena: Arena, a: Block, b: Block) {
  require arena.is_valid(), arena.holds(a), arena.holds(b), a != b
  claim are_apart(a, b)
}

// Whoever holds a block can write there without harming the other blocks, or the lists of vacant
// ones.
pub proof fn a_block_is_private(before: Arena, after: Arena, block: Block) {
  require before.is_valid(), before.holds(block), after.differs_only_in(before, block)
  claim after.is_valid() and after.holds(block)
  claim every other: Block {
    if before.holds(other) and are_apart(other, block) { after.keeps(before, other) }
  }
}
