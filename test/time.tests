// Compares the work that the same calls take on small and large objects. It counts the steps that a
// test runs, so the machine's speed doesn't matter. turns.stet times the largest cases.

import random
import runtime
import shapes { Heap, Value }

fn steps_so_far() -> Int {
  runtime.read(:test_steps) else panic("a test's steps aren't counted")
}

// Returns the steps that it takes three objects to add, widen and read a few properties in turns,
// when each already has this many others. The calls depend on the seed alone.
fn steps_after_fields(field_count: Int, seed: u64) -> Int {
  var heap = Heap(), rng = random.new(seed)
  later_names = List.filled_by(12, i => heap.name("later{i}"))
  earlier_names = List.filled_by(field_count, i => heap.name("earlier{i}"))
  objects = List.filled_by(3, _ => heap.create())
  for name in earlier_names {
    for object in objects { heap.set(object, name, :int(1)) }
  }

  values = [Value.int(1), :int(1000), :int(100_000), :int(1 << 40), :nil, :float(0.5)]
  missing = heap.name("missing")
  start = steps_so_far()
  for _ in 0..60 {
    object = objects[rng.below(objects.size)]

    // They add their names in one order, since a shape that branches off does pay for the others.
    choices = min(heap.property_count(object) - field_count + 1, later_names.size)
    name = later_names[if rng.below(2) == 0 { choices - 1 } else { rng.below(choices) }]
    match rng.below(6) {
      0 => _ = heap.get(object, name)
      1 => heap.delete(object, missing)
      else => heap.set(object, name, values[rng.below(values.size)])
    }
  }

  steps_so_far() - start
}

// Visiting the extra fields even once would take more steps than this allows.
test "an object doesn't pay for the fields that come before its first widened one" (seed: u64) {
  expect steps_after_fields(1100, seed) - steps_after_fields(100, seed) < 1000
}
