// Runs sizes that the tests don't reach: many objects, a very wide one, and very many shapes. Any
// step whose time grew with the square of these would keep this from finishing.

import shapes { Heap, Property, Value }
import ./checks { check }

fn many_objects(count: Int) {
  var heap = Heap()
  names = List.filled_by(8, k => heap.name("p{k}"))
  objects = List.filled_by(count, i => {
    object = heap.create()
    for k, name in names { heap.set(object, name, :int((i + k) % 100)) }
    object
  })

  check(heap.usage().field_bytes == 8 * count, "a small integer takes one byte")
  check(heap.usage().vacant_bytes <= 4, "only the first objects had to move")

  heap.set(objects[0], names[0], :float(0.1))
  for i in 1..count {
    check(heap.is_outdated(objects[i]), "an object waits to migrate")
    for k, name in names {
      check(heap.get(objects[i], name) == Value.int((i + k) % 100), "migration keeps each value")
    }
  }

  heap.free(objects[0])
  heap.compact()
  check(heap.usage().field_bytes == 8 * (count - 1), "compacting narrows the field again")
}

// Each later object widens every field in turn as it's built.
fn wide_objects(field_count: Int) {
  var heap = Heap()
  names = List.filled_by(field_count, k => heap.name("p{k}"))
  scales = [0, 1, 1 << 32]
  objects = scales.map(scale => {
    object = heap.create()
    for k, name in names { heap.set(object, name, :int(k * scale)) }
    object
  })

  shape = heap.shape_of(objects[0]) else panic("a wide object has no shape")
  for i, object in objects {
    check(heap.shape_of(object) == shape, "wide objects share a shape")
    for k, name in names {
      check(heap.get(object, name) == Value.int(k * scales[i]), "a far field is read in its place")
    }

    for k, name in names {
      check(heap.delete(object, name) == Value.int(k * scales[i]), "a wide object keeps each value")
    }
  }
}

fn many_shapes(count: Int) {
  var heap = Heap()
  first = heap.name("first")
  objects = List.filled_by(count, i => {
    (object, own) = (heap.create(), heap.name("p{i}"))
    heap.set(object, first, :nil)
    heap.set(object, own, :int(i))
    object
  })

  heap.set(objects[0], first, :int(1 << 40))
  for i, object in objects {
    check(heap.properties(object)[1].value == Value.int(i), "a widening reaches every branch")
  }
}

fn collect_outdated(count: Int) {
  var heap = Heap()
  names = List.filled_by(8, k => heap.name("p{k}"))
  objects = List.filled_by(count + 1, _ => {
    object = heap.create()
    for name in names { heap.set(object, name, :int(1)) }
    object
  })

  for name in names { heap.set(objects[count], name, :float(0.1)) }
  shape = heap.shape_of(objects[0])
  roots = objects[..count].map(Value.object)
  check(heap.collect(roots).freed == 1, "only the object that isn't a root is freed")
  for object in objects[..count] {
    check(
      heap.is_outdated(object) and heap.shape_of(object) == shape,
      "collecting migrates nothing",
    )
  }

  check(heap.usage().field_bytes == 8 * count, "collecting gives no object more room")
}

fn collect_chain(count: Int) {
  start = Clock.monotonic()
  var heap = Heap()
  previous = heap.name("previous")
  objects = List.filled_by(count, _ => heap.create())
  for i in 1..count { heap.set(objects[i], previous, :object(objects[i - 1])) }

  half = count / 2
  check(heap.collect([:object(objects[count - 1])]).freed == 0, "a chain's end keeps all of it")
  check(heap.collect([:object(objects[half - 1])]).freed == half, "its middle keeps half")
  check(Clock.monotonic() - start < 10s, "a long chain is collected within 10 seconds")
}

fn collect_weak(count: Int, is_dictionary: Bool) {
  start = Clock.monotonic()
  var heap = Heap()
  cache = heap.create()
  heap.make_weak(cache)
  if is_dictionary { heap.make_dictionary(cache) }

  var roots: List<Value> = [:object(cache)], kept = List<Property>()
  for i in 0..count {
    property = Property { name: heap.name("p{i}"), value: :object(heap.create()) }
    heap.set(cache, property.name, property.value)
    if i % 2 == 1 {
      roots.push(property.value)
      kept.push(property)
    }
  }

  check(heap.collect(roots).freed == count / 2, "a weak object keeps nothing alive")
  check(Clock.monotonic() - start < 10s, "a wide weak object is collected within 10 seconds")
  check(heap.properties(cache) == kept, "it keeps the rest in order")
  check((heap.shape_of(cache) is none) == is_dictionary, "collecting makes no dictionary")
}

fn refill_weak(rounds: Int, count: Int) {
  var heap = Heap()
  (cache, kind) = (heap.create(), heap.name("kind"))
  names = List.filled_by(count, k => heap.name("p{k}"))
  heap.make_weak(cache)
  heap.set(cache, kind, :int(0))

  var roots: List<Value> = [:object(cache)]
  for _ in 0..rounds {
    for name in names { heap.set(cache, name, :object(heap.create())) }
    check(heap.collect(roots).freed == count, "a collection empties the weak object")
    small = heap.create()
    heap.set(small, kind, :int(1))
    check(heap.room(small) == 4, "a refilled object gives a small one none of its room")
    roots.push(:object(small))
  }
}

fn compact_after_burst(count: Int) {
  var heap = Heap()
  x = heap.name("x")
  objects = List.filled_by(count, _ => heap.create())
  for object in objects { heap.set(object, x, :int(1)) }

  roots = objects[..10].map(Value.object)
  check(heap.collect(roots).freed == count - 10, "all but the first ten are freed")
  check(heap.usage().slots == count, "collecting gives back no slot")
  heap.compact()
  check(heap.usage().slots == 10, "compacting gives back the rest")

  start = Clock.monotonic()
  for _ in 0..100_000 { check(heap.collect(roots).freed == 0, "the ten stay") }
  check(Clock.monotonic() - start < 10s, "100,000 later collections take under 10 seconds")

  restart = Clock.monotonic()
  for _ in 0..50_000 {
    heap.free(heap.create())
    heap.compact()
  }

  check(Clock.monotonic() - restart < 10s, "50,000 later compactions take under 10 seconds")
  for index in 10..count {
    check(heap.create().index == index, "the heap grows from its new end")
    check(not heap.is_live(objects[index]), "a freed object's handle stays dead")
  }
}

fn create_after_burst(count: Int) {
  var heap = Heap()
  roots = List.filled_by(count, _ => heap.create())[..10].map(Value.object)
  heap.collect(roots)
  for _ in 0..100 {
    check(heap.create().index == 10, "a new object takes the lowest slot")
    heap.compact()
    check(heap.usage().slots == 11, "one new object keeps none of a burst's slots")
    heap.collect(roots)
  }
}

fn main() {
  many_objects(1_000_000)
  wide_objects(200_000)
  many_shapes(200_000)
  collect_outdated(50_000)
  collect_chain(2_000_000)
  for is_dictionary in [false, true] { collect_weak(100_000, is_dictionary) }
  refill_weak(1000, 10_000)
  compact_after_burst(2_000_000)
  create_after_burst(2_000_000)
}
