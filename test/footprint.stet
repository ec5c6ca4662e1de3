// Measures what a heap holds, by the runtime's count. That leaves out what the allocator keeps for
// reuse.

import runtime
import shapes { Heap, Property, Value }
import tasks
import ./checks { check }

const megabyte = 1_000_000

fn bytes_held() -> Int {
  _ = tasks.sleep(20ms)  // The count is from a sample that's up to 10 ms old.
  runtime.read(:memory) else panic("this runtime doesn't count its memory")
}

fn emptied_dictionaries(count: Int, property_count: Int) {
  start = bytes_held()
  var heap = Heap()
  names = List.filled_by(property_count, k => heap.name("p{k}"))
  kept = [
    Property { name: names[7], value: :int(1) },
    Property { name: names[property_count - 1], value: :float(0.5) },
  ]
  objects = List.filled_by(count, _ => heap.create())
  for object in objects {
    heap.make_dictionary(object)
    for name in names { heap.set(object, name, :nil) }
    for property in kept { heap.set(object, property.name, property.value) }
  }

  for object in objects {
    for name in names {
      if kept.all(property => property.name != name) { heap.delete(object, name) }
    }
  }

  heap.compact()
  check(bytes_held() - start < 20 * megabyte, "compacting gives back emptied dictionaries' room")
  for object in objects {
    check(heap.shape_of(object) is none, "each is still a dictionary")
    check(heap.properties(object) == kept, "each lists what's left in order")
  }
}

fn collected_dictionaries(count: Int) {
  start = bytes_held()
  var heap = Heap()
  x = heap.name("x")
  var objects = List.filled_by(count, _ => heap.create())
  for object in objects {
    heap.make_dictionary(object)
    heap.make_weak(object)
    heap.set(object, x, :int(1))
    heap.pin(object)
  }

  for object in objects[10..] { heap.unpin(object) }
  objects = copy objects[..10]
  check(heap.collect([]).freed == count - 10, "all but the first ten are freed")
  heap.compact()
  check(bytes_held() - start < 20 * megabyte, "compacting gives back collected dictionaries' room")
  for object in objects {
    check(heap.is_pinned(object) and heap.is_weak(object), "the ten are still pinned and weak")
    check(heap.shape_of(object) is none, "they're still dictionaries")
    check(heap.get(object, x) == Value.int(1), "they keep their values")
  }
}

fn missing_keys(count: Int) {
  var heap = Heap()
  dictionary = heap.create()
  heap.make_dictionary(dictionary)
  start = bytes_held()
  for k in 0..count {
    check(heap.find_name("key{k}") is none, "the key has no name")
  }

  check(bytes_held() - start < megabyte, "looking up missing keys keeps no memory")
  check(heap.property_count(dictionary) == 0, "the dictionary is still empty")
}

fn main() {
  missing_keys(10_000_000)
  emptied_dictionaries(100, 100_000)
  collected_dictionaries(2_000_000)
}
