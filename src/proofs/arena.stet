// What's true of an arena between calls.

part of arena

pub spec fn Arena.is_valid(self) -> Bool {
  @bytes.size % unit == 0
    and @bytes.size <= no_block * unit
    and are_laid_out(@blocks, @bytes.size)
    and @heads_are_links()
    and @vacant_blocks_are_linked()
}

// The blocks lie within the bytes, and each ends before any later one starts.
spec fn are_laid_out(blocks: SpecMap<u32, Status>, size: Int) -> Bool {
  (every address: u32 {
    if blocks.get(address) is some(status) {
      address * unit + unit <= status.end <= size
        and status.end == address * unit + room_of(status.class)
    }
  })
    and every first: u32 {
      every second: u32 {
        if blocks.get(first) is some(status) and blocks.has(second) and first < second {
          status.end <= second * unit
        }
      }
    }
}

spec fn Arena.heads_are_links(self) -> Bool {
  every class in 0..=largest_class { @is_link(no_block, @vacant[class], class) }
}

spec fn Arena.vacant_blocks_are_linked(self) -> Bool {
  every address: u32 {
    if @blocks.get(address) is some(status) and not status.is_held {
      address * unit + unit <= @bytes.size
        and @is_link(address, @bytes.load_le32(address * unit), status.class)
    }
  }
}

// Whether a link ends its list, or leads to a vacant block of the class that no other link leads
// to.
spec fn Arena.is_link(self, from: Int, to: u32, class: Int) -> Bool {
  to == no_block
    or (@blocks.get(to) is some(status)
      and not status.is_held
      and status.class == class
      and status.previous == from)
}

// Records where the link to a block now comes from. It does nothing at the end of a list.
spec fn linked(blocks: SpecMap<u32, Status>, from: u32, to: u32) -> SpecMap<u32, Status> {
  if blocks.get(to) is some(status) {
    blocks.with_entry(to, Status { ..status, previous: from })
  } else {
    blocks
  }
}
