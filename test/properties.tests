// Examples of names, of storing and deleting properties, and of the switch to a dictionary.

import shapes { Heap, Value, default_deletion_limit }
import ./helpers { build, listing, put, remove }

test "a text has one name" {
  var heap = Heap()
  (x, empty) = (heap.name("x"), heap.name(""))
  expect heap.name("x") == x and x != empty
  expect heap.text(x) == "x" and heap.text(empty) == ""
}

test "asking for a text's name makes none, and finds one that was made" {
  var heap = Heap()
  text = each("x", "")
  other = heap.name("other")
  for _ in 0..2 { expect heap.find_name(text) is none }

  name = heap.name(text)
  expect heap.find_name(text) == name and name.index == other.index + 1
  heap.collect([])
  heap.compact()
  expect heap.find_name(text) == name and heap.find_name("other") == other
}

test "a property that's nil isn't missing" {
  var heap = Heap()
  (object, x) = (heap.create(), heap.name("x"))
  expect heap.get(object, x) is none
  heap.set(object, x, :nil)
  expect heap.get(object, x) == Value.nil
}

test "objects that are built alike share a shape" {
  var heap = Heap()
  first = build(edit heap, [("x", 1), ("y", 2)])
  second = build(edit heap, [("x", 3), ("y", 4)])
  reversed = build(edit heap, [("y", 2), ("x", 1)])
  expect heap.shape_of(first) == heap.shape_of(second)
  expect heap.shape_of(first) != heap.shape_of(reversed)
}

test "after a deletion, an object shares the shape of those that never had the property" {
  var heap = Heap()
  narrow = build(edit heap, [("a", 1), ("c", 3)])
  object = build(edit heap, [("a", 1), ("b", 2), ("c", 3000)])
  expect remove(edit heap, object, "b") == Value.int(2)
  expect heap.shape_of(object) == heap.shape_of(narrow)
  expect listing(edit heap, object) == [("a", :int(1)), ("c", :int(3000))]
  expect listing(edit heap, narrow) == [("a", :int(1)), ("c", :int(3))]
}

test "the deletion that passes the limit makes a dictionary, and a miss doesn't count" {
  limit: u8 = each(0, 1, default_deletion_limit, 255)
  var heap = Heap(limit)
  object = build(edit heap, [("a", 1), ("b", 2), ("c", 3)])
  other = build(edit heap, [("a", 1), ("b", 2), ("c", 3)])
  for _ in 0..limit {
    expect remove(edit heap, object, "c") == Value.int(3) and remove(edit heap, object, "c") is none
    put(edit heap, object, "c", :int(3))
  }

  expect heap.shape_of(object) == heap.shape_of(other)
  expect remove(edit heap, object, "a") == Value.int(1)
  expect heap.shape_of(object) is none and heap.shape_of(other) is not none

  put(edit heap, object, "a", :nil)
  put(edit heap, object, "b", :float(0.1))
  expect listing(edit heap, object) == [("b", :float(0.1)), ("c", :int(3)), ("a", :nil)]
  expect not heap.is_outdated(other)
}

test "a heap that's made with no argument switches on the ninth deletion" {
  var heap = Heap()
  object = build(edit heap, [("kept", 1)])
  for deletions in 1..=9 {
    put(edit heap, object, "x", :nil)
    expect remove(edit heap, object, "x") == Value.nil
    expect (heap.shape_of(object) is none) == (deletions == 9)
  }
}

test "a dictionary keeps its order when compacting shrinks it" {
  var heap = Heap()
  object = heap.create()
  heap.make_dictionary(object)
  for i, text in ["a", "b", "c", "d", "e"] { put(edit heap, object, text, :int(i + 1)) }
  for text in ["a", "b", "d"] { _ = remove(edit heap, object, text) }
  heap.compact()
  put(edit heap, object, "a", :int(6))
  put(edit heap, object, "c", :int(7))
  expect listing(edit heap, object) == [("c", :int(7)), ("e", :int(5)), ("a", :int(6))]
  expect heap.layout(object) is none and heap.room(object) == 0
}

test "names that compete for a place in the cache keep their own values" {
  var heap = Heap()
  names = List.filled_by(2500, i => heap.name("p{i}"))
  object = heap.create()
  for i, name in names { heap.set(object, name, :int(i)) }
  for i, name in names { expect heap.get(object, name) == Value.int(i) }
}

test "shapes that compete for a place in the cache keep their own layouts" {
  var heap = Heap()
  objects = List.filled_by(1500, i => build(edit heap, [("p{i}", 1 << (i % 40)), ("x", i)]))
  x = heap.name("x")
  for i, object in objects { expect heap.get(object, x) == Value.int(i) }
}
