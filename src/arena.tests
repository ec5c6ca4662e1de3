test "sizes round up to their classes" {
  sizes: List<u32> = [0, 1, 4, 5, 32, 33, 41, 64, 65, 0xffff_ffff]
  expect sizes.map(size => room_of(class_for(size))) == [0, 4, 4, 8, 32, 40, 48, 64, 80, 1 << 32]
}

test "a released block is used again for its own class" {
  var arena = Arena()
  first = arena.allocate(10)
  arena.release(first)
  expect arena.allocate(20).address != first.address
  expect arena.allocate(12) == first
}

type Step = allocate(u8) | release(u8)

test "blocks in use never overlap, and every byte is in use or vacant" (steps: List<Step>) {
  var arena = Arena(), held = List<(Block, u8)>()
  for number, step in steps {
    match step {
      :allocate(size) => {
        block = arena.allocate(size % 48)
        expect block.room() >= size % 48
        mark = u8.wrap(number)
        arena.bytes[block.start()..block.start() + block.room()].fill(mark)
        held.push((block, mark))
      }
      :release(pick) => if not held.is_empty() {
        arena.release(held.swap_remove(Int(pick) % held.size).0)
      }
    }

    for (block, mark) in held {
      expect arena.bytes[block.start()..block.start() + block.room()].all(byte => byte == mark)
    }

    expect held.sum(((block, _)) => block.room()) + arena.vacant_bytes == arena.bytes.size
  }
}
