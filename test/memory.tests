// Tests the memory that compacting takes, and what a heap still holds after it. A heap that has
// given its memory back has to ask for it again, so those tests count what a second burst
// allocates. footprint.stet measures large heaps.

import random
import shapes { Heap, Name, Object, Value }
import sim
import ./helpers { build, create_many, fill }
import ./model { DeletionLimit, Plain, Step, World, world_after }

// What a burst makes of its objects, and how their properties go.
data Burst { is_dictionary: Bool, is_pinned: Bool, is_weak: Bool, is_swept: Bool }

// Gives each object these properties, and takes all but the first away again.
fn Burst.run(self, edit heap: Heap, objects: [Object], names: [Name], roots: [Object]) {
  garbage = heap.create()
  for object in objects {
    if @is_dictionary { heap.make_dictionary(object) }
    if @is_pinned { heap.pin(object) }
    if @is_weak or @is_swept { heap.make_weak(object) }
    heap.set(object, names[0], :int(1))
    for name in names[1..] { heap.set(object, name, :object(garbage)) }
    if not @is_swept {
      for name in names[1..].reversed() { heap.delete(object, name) }
    }
  }

  heap.collect(roots.map(Value.object))
}

// A few of 100 objects outlast a first burst, which uses either all of the objects and names or
// just a few. Returns what a full burst then allocates, after compacting.
fn cost_of_second_burst(burst: Burst, seed: u64, is_first_large: Bool) -> Int {
  var heap = Heap(deletion_limit: 255), rng = random.new(seed)
  names = List.filled_by(4 + rng.below(20), i => heap.name("p{i}"))
  var objects = List.filled_by(100, _ => heap.create())
  rng.shuffle(edit objects)
  left = rng.below(12)
  if is_first_large {
    burst.run(edit heap, objects, names, objects)
  } else {
    burst.run(edit heap, objects[..left], names[..4], objects)
  }

  is_freed_by_hand = rng.below(2) == 0
  for object in objects[left..] {
    if heap.is_pinned(object) { heap.unpin(object) }
    if is_freed_by_hand { heap.free(object) }
  }

  objects.truncate(left)
  if not is_freed_by_hand { heap.collect(objects.map(Value.object)) }
  heap.compact()
  while objects.size < 100 { objects.push(heap.create()) }
  sim.bytes_allocated(() => burst.run(edit heap, objects, names, objects))
}

test "after compacting, a heap holds no more for a large burst than for a small one" (
  burst: Burst,
  seed: u64,
) {
  expect cost_of_second_burst(burst, seed, true) == cost_of_second_burst(burst, seed, false)
}

// Returns a compacted heap that has had this many objects, and the first ten, which are still live.
fn after_burst(count: Int) -> (Heap, List<Object>) {
  var heap = Heap()
  kept = copy create_many(edit heap, count)[..10]
  heap.collect(kept.map(Value.object))
  heap.compact()
  (heap, kept)
}

// The heap can only need a slot's 16 bytes, and 4 for its vacancy, again if it gave them back.
test "a second burst has to ask for the first one's memory again" {
  var heap = after_burst(10_010).0, objects = List<Object>()
  objects.reserve(10_000)
  expect sim.bytes_allocated(() => for _ in 0..10_000 { objects.push(heap.create()) }) >= 160_000
  expect sim.bytes_allocated(() => for object in objects { heap.free(object) }) >= 40_000
}

fn cost_of_emptying_after_burst(count: Int) -> Int {
  var (heap, kept) = after_burst(count)
  sim.bytes_allocated(
    () => for size in reverse 0..kept.size {
      heap.collect(kept[..size].map(Value.object))
      heap.compact()
    }
  )
}

test "later collections and compactions take no more memory for a larger burst" {
  expect cost_of_emptying_after_burst(10_000) == cost_of_emptying_after_burst(20)
}

// Returns the bytes that it takes to compact 1,000 small objects, after another has held this value
// in each of their fields and been freed.
fn cost_to_compact_after(value: Value) -> Int {
  var heap = Heap()
  for _ in 0..1000 {
    _ = build(edit heap, [("p0", 1), ("p1", 2), ("p2", 3), ("p3", 4)])
  }

  wide = heap.create()
  fill(edit heap, wide, 4, value)
  heap.free(wide)
  sim.bytes_allocated(() => heap.compact())
}

test "compacting doesn't first pay for a widening that it's about to undo" {
  expect cost_to_compact_after(:float(0.1)) == cost_to_compact_after(:int(1))
}

// Returns the objects that compacting may have to move to a smaller table: each dictionary that has
// had a deletion, and the pinned and weak objects if there are too many for a Map to go unindexed.
fn in_shrinking_tables(world: World) -> List<Plain> {
  is_indexed = world.objects.count(plain => plain.pins > 0 or plain.is_weak) > 8
  world.objects.filter(plain => {
    (plain.is_dictionary and plain.deletions > 0)
      or (is_indexed and (plain.pins > 0 or plain.is_weak))
  })
}

// The second compaction finds the same properties, and none of the history. The next test covers
// what it takes to shrink tables and give slots back, so this one first frees the objects in those
// tables, and puts the last slot to use.
test "the memory that compacting takes depends only on what the objects hold now" (
  limit: DeletionLimit,
  steps: List<Step>,
) {
  var world = world_after(limit, 40, steps)
  for plain in in_shrinking_tables(world) { world.free(plain.object) }
  while world.slot_count > 0 and not world.is_in_use(world.slot_count - 1) { world.create() }
  first = sim.bytes_allocated(() => world.heap.compact())
  expect first == sim.bytes_allocated(() => world.heap.compact())
}

// In a test, a slot takes 20 bytes and not 16, since it keeps a place for what only proofs read. A
// table's entry takes up to 32, and is copied to be sorted and again each time that the table
// doubles.
test "giving back slots and tables takes only a copy of what stays, and 2 bytes for each index" (
  limit: DeletionLimit,
  steps: List<Step>,
) {
  var world = world_after(limit, 40, steps)
  index_count = Set.of(
    world.freed.map(object => object.index) + world.objects.map(plain => plain.object.index)
  ).size
  entry_count = in_shrinking_tables(world).sum(plain => 1 + plain.properties.size)
  first = sim.bytes_allocated(() => world.heap.compact())
  extra = first - sim.bytes_allocated(() => world.heap.compact())
  usage = world.heap.usage()
  for_slots = 20 * usage.slots + 4 * (usage.slots - usage.objects) + 2 * index_count
  expect 0 <= extra <= for_slots + 8 * 32 * entry_count
}
