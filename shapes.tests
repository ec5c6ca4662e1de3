import ./test/helpers { Call, build, listing, make_call, offsets, panics_on, put, remove }

test "a text has one name" {
  var heap = Heap()
  (x, empty) = (heap.name("x"), heap.name(""))
  expect heap.name("x") == x and x != empty
  expect heap.text(x) == "x" and heap.text(empty) == ""
}

test "asking for a text's name makes none, and finds one that was made" {
  var heap = Heap()
  text = each("x", "")
  other = heap.name("other")
  for _ in 0..2 { expect heap.find_name(text) is none }

  name = heap.name(text)
  expect heap.find_name(text) == name and name.index == other.index + 1
  heap.collect([])
  heap.compact()
  expect heap.find_name(text) == name and heap.find_name("other") == other
}

test "a property that's nil isn't missing" {
  var heap = Heap()
  (object, x) = (heap.create(), heap.name("x"))
  expect heap.get(object, x) is none
  heap.set(object, x, :nil)
  expect heap.get(object, x) == Value.nil
}

test "objects that are built alike share a shape" {
  var heap = Heap()
  first = build(edit heap, [("x", 1), ("y", 2)])
  second = build(edit heap, [("x", 3), ("y", 4)])
  reversed = build(edit heap, [("y", 2), ("x", 1)])
  expect heap.shape_of(first) == heap.shape_of(second)
  expect heap.shape_of(first) != heap.shape_of(reversed)
}

test "a wider value outdates other objects, which migrate when they're touched" {
  var heap = Heap()
  first = build(edit heap, [("x", 1), ("y", 2)])
  second = build(edit heap, [("x", 3), ("y", 4)])
  unrelated = build(edit heap, [("y", 5)])
  expect offsets(edit heap, first) == [0, 1]

  put(edit heap, second, "x", :int(100_000))
  expect heap.is_outdated(first)
    and not heap.is_outdated(second)
    and not heap.is_outdated(unrelated)
  expect heap.shape_of(first) == heap.shape_of(second)

  y = heap.name("y")
  expect heap.get(first, y) == Value.int(2) and not heap.is_outdated(first)
  expect offsets(edit heap, first) == [0, 4]
  expect listing(edit heap, second) == [("x", :int(100_000)), ("y", :int(4))]
}

test "an object can miss many widenings, and an integer doesn't turn into a float" {
  var heap = Heap()
  idle = build(edit heap, [("a", -1), ("b", (1 << 53) + 1), ("c", 3)])
  busy = build(edit heap, [("a", 0), ("b", 0), ("c", 0)])
  for value in [Value.int(300), :int(70_000), :float(0.1), :object(idle)] {
    for text in ["c", "a", "b"] { put(edit heap, busy, text, value) }
  }

  expect listing(edit heap, idle) == [("a", :int(-1)), ("b", :int((1 << 53) + 1)), ("c", :int(3))]
  expect offsets(edit heap, idle) == [0, 9, 18]
}

test "after a deletion, an object shares the shape of those that never had the property" {
  var heap = Heap()
  narrow = build(edit heap, [("a", 1), ("c", 3)])
  object = build(edit heap, [("a", 1), ("b", 2), ("c", 3000)])
  expect remove(edit heap, object, "b") == Value.int(2)
  expect heap.shape_of(object) == heap.shape_of(narrow)
  expect listing(edit heap, object) == [("a", :int(1)), ("c", :int(3000))]
  expect listing(edit heap, narrow) == [("a", :int(1)), ("c", :int(3))]
}

test "the deletion that passes the limit makes a dictionary, and a miss doesn't count" {
  limit: u8 = each(0, 1, default_deletion_limit, 255)
  var heap = Heap(limit)
  object = build(edit heap, [("a", 1), ("b", 2), ("c", 3)])
  other = build(edit heap, [("a", 1), ("b", 2), ("c", 3)])
  for _ in 0..limit {
    expect remove(edit heap, object, "c") == Value.int(3) and remove(edit heap, object, "c") is none
    put(edit heap, object, "c", :int(3))
  }

  expect heap.shape_of(object) == heap.shape_of(other)
  expect remove(edit heap, object, "a") == Value.int(1)
  expect heap.shape_of(object) is none and heap.shape_of(other) is not none

  put(edit heap, object, "a", :nil)
  put(edit heap, object, "b", :float(0.1))
  expect listing(edit heap, object) == [("b", :float(0.1)), ("c", :int(3)), ("a", :nil)]
  expect not heap.is_outdated(other)
}

test "a heap that's made with no argument switches on the ninth deletion" {
  var heap = Heap()
  object = build(edit heap, [("kept", 1)])
  for deletions in 1..=9 {
    put(edit heap, object, "x", :nil)
    expect remove(edit heap, object, "x") == Value.nil
    expect (heap.shape_of(object) is none) == (deletions == 9)
  }
}

test "the calls that touch an object migrate it, even for a missing property, and no others do" {
  var heap = Heap()
  idle = build(edit heap, [("x", 1), ("y", 2)])
  _ = build(edit heap, [("x", 100_000), ("y", 4)])
  name = heap.name(each("y", "missing"))
  touching = [Call.get, :set, :delete, :properties, :layout]
  call = each(Call.all.filter(other => other != :free and other != :make_dictionary))
  if call == :unpin { heap.pin(idle) }
  make_call(edit heap, call, idle, name)
  expect heap.is_outdated(idle) == not touching.has(call)
}

test "an outdated object's layout is the latest, even if nothing has worked that out yet" {
  var heap = Heap()
  idle = build(edit heap, [("x", 1), ("y", 2)])
  _ = build(edit heap, [("x", 100_000)])
  expect offsets(edit heap, idle) == [0, 4] and heap.room(idle) == 8
}

test "compacting drops what only freed objects and overwritten values needed" {
  var heap = Heap()
  gone = build(edit heap, [("a", 1), ("b", 2), ("c", 3)])
  kept = build(edit heap, [("x", 1 << 40)])
  old_shape = heap.shape_of(build(edit heap, [("a", 1)]))
  put(edit heap, kept, "x", :int(7))
  heap.free(gone)
  expect heap.usage()
    == Usage { objects: 2, dictionaries: 0, slots: 3, shapes: 5, field_bytes: 12, vacant_bytes: 4 }

  heap.compact()
  expect heap.usage()
    == Usage { objects: 2, dictionaries: 0, slots: 3, shapes: 3, field_bytes: 8, vacant_bytes: 0 }
  expect listing(edit heap, kept) == [("x", :int(7))]

  // The new shape for x has the id that the old one for a had.
  expect heap.shape_of(kept)?.id == 1 and old_shape?.id == 1
  expect heap.shape_of(kept) != old_shape
}

test "an outdated object migrates even if its old layout was just looked up" {
  var heap = Heap()
  idle = build(edit heap, [("x", 1), ("y", 2)])
  busy = build(edit heap, [("x", 3), ("y", 4)])
  (y, z) = (heap.name("y"), heap.name("z"))
  expect heap.get(idle, y) == Value.int(2) and heap.get(idle, z) is none

  // The second read caches the new layout, which isn't the one that the idle object is in.
  put(edit heap, busy, "x", :int(100_000))
  if each(false, true) { expect heap.get(busy, y) == Value.int(4) }
  expect heap.get(idle, y) == Value.int(2) and not heap.is_outdated(idle)
}

test "names that compete for a place in the cache keep their own values" {
  var heap = Heap()
  names = List.filled_by(2500, i => heap.name("p{i}"))
  object = heap.create()
  for i, name in names { heap.set(object, name, :int(i)) }
  for i, name in names { expect heap.get(object, name) == Value.int(i) }
}

test "shapes that compete for a place in the cache keep their own layouts" {
  var heap = Heap()
  objects = List.filled_by(1500, i => build(edit heap, [("p{i}", 1 << (i % 40)), ("x", i)]))
  x = heap.name("x")
  for i, object in objects { expect heap.get(object, x) == Value.int(i) }
}

test "fields that lie more than 64 KiB into an object are read, written and migrated in place" {
  var heap = Heap()
  names = List.filled_by(8300, i => heap.name("p{i}"))
  object = heap.create()
  for i, name in names {
    heap.set(object, name, :int(if i == 0 { 0 } else { i << 32 }))
  }

  expect offsets(edit heap, object).last() == 1 + 8298 * 8

  // The first of each pair of calls fills the cache, and the second uses it.
  for i in 1..names.size {
    for _ in 0..2 { expect heap.get(object, names[i]) == Value.int(i << 32) }
  }

  for i, name in names {
    for number in [0, -i] { heap.set(object, name, :int(number)) }
  }

  _ = build(edit heap, [("p0", 1 << 40)])
  expect heap.is_outdated(object)
  expect heap.properties(object)
    == List.filled_by(8300, i => Property { name: names[i], value: :int(-i) })
}

test "two pins need two unpins, and until then the object can't be freed" {
  var heap = Heap()
  object = heap.create()
  for _ in 0..2 { heap.pin(object) }
  unpins = each(0..=2)
  for _ in 0..unpins { heap.unpin(object) }
  expect heap.is_pinned(object) == (unpins < 2)
  expect panics_on(heap, :free, object) == (unpins < 2)
  expect panics_on(heap, :unpin, object) == (unpins == 2)
}

test "an object that's no longer pinned takes no more memory than one that never was" {
  var heap = Heap()
  object = heap.create()
  heap.pin(object)
  heap.unpin(object)
  expect heap.retentions.is_empty()
}

test "a pinned object is a root until its last unpin, and the next object isn't pinned" {
  var heap = Heap()
  (q, p) = (heap.create(), heap.create())
  put(edit heap, p, "q", :object(q))
  for _ in 0..2 { heap.pin(p) }
  expect heap.collect([]).freed == 0

  heap.unpin(p)
  heap.compact()
  expect heap.collect([]).freed == 0
  expect heap.is_pinned(p) and panics_on(heap, :free, p)

  heap.unpin(p)
  expect heap.collect([]).freed == 2
  (_, next) = (heap.create(), heap.create())
  expect next.index == p.index and not heap.is_pinned(next) and panics_on(heap, :unpin, next)
}
