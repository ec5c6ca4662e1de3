// Examples of how wide fields are, how they widen and how outdated objects migrate. time.tests
// counts what that costs.

import shapes { Heap, Object, Property, Value }
import ./helpers { Call, build, create_many, fill, listing, make_call, offsets, put }

fn field_sizes(edit heap: Heap, object: Object) -> List<Int> {
  (heap.layout(object) else panic("it has no shape")).map(field => field.representation.size())
}

test "a foreign id takes the bytes that an unsigned number would" {
  var heap = Heap()
  object = heap.create()
  ids: List<u64> = [255, 256, 65_535, 65_536, (1 << 32) - 1, 1 << 32]
  for i, id in ids { put(edit heap, object, "p{i}", :foreign(id)) }
  expect field_sizes(edit heap, object) == [1, 2, 2, 4, 4, 8] and heap.room(object) == 24
  for i, id in ids {
    name = heap.name("p{i}")
    expect heap.get(object, name) == Value.foreign(id)
  }
}

test "a symbol or an object takes the bytes of its index, unless that index was used before" {
  var heap = Heap()
  names = List.filled_by(257, i => heap.name("p{i}"))
  objects = create_many(edit heap, 257)
  heap.free(objects[1])
  successor = heap.create()
  expect successor.index == 1

  values = [names[255], names[256]].map(Value.symbol)
    + [objects[255], objects[256], successor].map(Value.object)
  for i, value in values { heap.set(objects[0], names[i], value) }
  expect field_sizes(edit heap, objects[0]) == [1, 2, 1, 2, 8]
}

test "a wider value outdates other objects, which migrate when they're touched" {
  var heap = Heap()
  first = build(edit heap, [("x", 1), ("y", 2)])
  second = build(edit heap, [("x", 3), ("y", 4)])
  unrelated = build(edit heap, [("y", 5)])
  expect offsets(edit heap, first) == [0, 1]

  put(edit heap, second, "x", :int(100_000))
  expect heap.is_outdated(first)
    and not heap.is_outdated(second)
    and not heap.is_outdated(unrelated)
  expect heap.shape_of(first) == heap.shape_of(second)

  y = heap.name("y")
  expect heap.get(first, y) == Value.int(2) and not heap.is_outdated(first)
  expect offsets(edit heap, first) == [0, 4]
  expect listing(edit heap, second) == [("x", :int(100_000)), ("y", :int(4))]
}

test "an object can miss many widenings, and an integer doesn't turn into a float" {
  var heap = Heap()
  idle = build(edit heap, [("a", -1), ("b", (1 << 53) + 1), ("c", 3)])
  busy = build(edit heap, [("a", 0), ("b", 0), ("c", 0)])
  for value in [Value.int(300), :int(70_000), :float(0.1), :object(idle)] {
    for text in ["c", "a", "b"] { put(edit heap, busy, text, value) }
  }

  expect listing(edit heap, idle) == [("a", :int(-1)), ("b", :int((1 << 53) + 1)), ("c", :int(3))]
  expect offsets(edit heap, idle) == [0, 9, 18]
}

test "the calls that touch an object migrate it, even for a missing property, and no others do" {
  var heap = Heap()
  idle = build(edit heap, [("x", 1), ("y", 2)])
  _ = build(edit heap, [("x", 100_000), ("y", 4)])
  name = heap.name(each("y", "missing"))
  touching = [Call.get, :set, :delete, :properties, :layout]
  call = each(Call.all.filter(other => other != :free and other != :make_dictionary))
  if call == :unpin { heap.pin(idle) }
  make_call(edit heap, call, idle, name)
  expect heap.is_outdated(idle) == not touching.has(call)
}

test "an outdated object's layout is the latest, even if nothing has worked that out yet" {
  var heap = Heap()
  idle = build(edit heap, [("x", 1), ("y", 2)])
  _ = build(edit heap, [("x", 100_000)])
  expect offsets(edit heap, idle) == [0, 4] and heap.room(idle) == 8
}

test "an outdated object migrates even if its old layout was just looked up" {
  var heap = Heap()
  idle = build(edit heap, [("x", 1), ("y", 2)])
  busy = build(edit heap, [("x", 3), ("y", 4)])
  (y, z) = (heap.name("y"), heap.name("z"))
  expect heap.get(idle, y) == Value.int(2) and heap.get(idle, z) is none

  // The second read caches the new layout, which isn't the one that the idle object is in.
  put(edit heap, busy, "x", :int(100_000))
  if each(false, true) { expect heap.get(busy, y) == Value.int(4) }
  expect heap.get(idle, y) == Value.int(2) and not heap.is_outdated(idle)
}

test "fields that lie more than 64 KiB into an object are read, written and migrated in place" {
  var heap = Heap()
  names = List.filled_by(8300, i => heap.name("p{i}"))
  object = heap.create()
  for i, name in names {
    heap.set(object, name, :int(if i == 0 { 0 } else { i << 32 }))
  }

  expect offsets(edit heap, object).last() == 1 + 8298 * 8

  // The first of each pair of calls fills the cache, and the second uses it.
  for i in 1..names.size {
    for _ in 0..2 { expect heap.get(object, names[i]) == Value.int(i << 32) }
  }

  for i, name in names {
    for number in [0, -i] { heap.set(object, name, :int(number)) }
  }

  _ = build(edit heap, [("p0", 1 << 40)])
  expect heap.is_outdated(object)
  expect heap.properties(object)
    == List.filled_by(8300, i => Property { name: names[i], value: :int(-i) })
}

test "compacting migrates every outdated object, and narrows the fields once it can" {
  var heap = Heap()
  objects = create_many(edit heap, 3)
  for object in objects { fill(edit heap, object, 8) }
  fill(edit heap, objects[0], 8, :float(0.1))
  expect objects.map(object => heap.room(object)) == [80, 8, 8]

  heap.compact()
  expect objects.map(object => heap.room(object)) == [80, 80, 80]
  expect heap.usage().field_bytes == 240

  heap.free(objects[0])
  heap.compact()
  expect objects[1..].map(object => heap.room(object)) == [8, 8]
}
