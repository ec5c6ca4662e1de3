// Tests what a heap still holds after compacting. A heap that has given its memory back has to ask
// for it again, so these count what a second burst allocates. footprint.stet measures large heaps.

import random
import shapes { Heap, Name, Object, Value }
import sim

// What a burst makes of its objects, and how their properties go.
data Burst { is_dictionary: Bool, is_pinned: Bool, is_weak: Bool, is_swept: Bool }

// Gives each object these properties, and takes all but the first away again.
fn Burst.run(self, edit heap: Heap, objects: [Object], names: [Name], roots: [Object]) {
  garbage = heap.create()
  for object in objects {
    if @is_dictionary { heap.make_dictionary(object) }
    if @is_pinned { heap.pin(object) }
    if @is_weak or @is_swept { heap.make_weak(object) }
    heap.set(object, names[0], :int(1))
    for name in names[1..] { heap.set(object, name, :object(garbage)) }
    if not @is_swept {
      for name in names[1..].reversed() { heap.delete(object, name) }
    }
  }

  heap.collect(roots.map(Value.object))
}

// A few of 100 objects outlast a first burst, which uses either all of the objects and names or
// just a few. Returns what a full burst then allocates, after compacting.
fn cost_of_second_burst(burst: Burst, seed: u64, is_first_large: Bool) -> Int {
  var heap = Heap(deletion_limit: 255), rng = random.new(seed)
  names = List.filled_by(4 + rng.below(20), i => heap.name("p{i}"))
  var objects = List.filled_by(100, _ => heap.create())
  rng.shuffle(edit objects)
  left = rng.below(12)
  if is_first_large {
    burst.run(edit heap, objects, names, objects)
  } else {
    burst.run(edit heap, objects[..left], names[..4], objects)
  }

  is_freed_by_hand = rng.below(2) == 0
  for object in objects[left..] {
    if heap.is_pinned(object) { heap.unpin(object) }
    if is_freed_by_hand { heap.free(object) }
  }

  objects.truncate(left)
  if not is_freed_by_hand { heap.collect(objects.map(Value.object)) }
  heap.compact()
  while objects.size < 100 { objects.push(heap.create()) }
  sim.bytes_allocated(() => burst.run(edit heap, objects, names, objects))
}

test "after compacting, a heap holds no more for a large burst than for a small one" (
  burst: Burst,
  seed: u64,
) {
  expect cost_of_second_burst(burst, seed, true) == cost_of_second_burst(burst, seed, false)
}
