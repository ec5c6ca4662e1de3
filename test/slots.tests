// Examples of a slot's life: how it's freed, reused, given back by compacting and at last retired.
// model.tests tries all but the last on generated heaps, and large.stet on large ones.

import shapes { Heap, Property, Value }
import ./helpers { Call, build, create_many, listing, panics_on }

test "a freed object's slot and block go to the next one, which starts empty" {
  var heap = Heap()
  first = build(edit heap, [("x", 1)])
  heap.free(first)
  second = build(edit heap, [("y", 2)])
  expect second.index == first.index
  expect (heap.usage().field_bytes, heap.usage().vacant_bytes) == (4, 0)
  expect heap.is_live(second) and not heap.is_live(first)
  expect listing(edit heap, second) == [("y", :int(2))]
}

test "every call panics on a freed object, and doesn't reach the one that has its slot" {
  var heap = Heap()
  freed = build(edit heap, [("x", 1)])
  heap.free(freed)
  successor = build(edit heap, [("x", 2)])
  call = each(Call.all)
  if call == :unpin { heap.pin(successor) }
  expect panics_on(heap, call, freed)
}

test "a vacant slot isn't live, even for another heap's handle that has its generation" {
  var heap = Heap(), other = Heap()
  heap.free(heap.create())
  other.free(other.create())
  expect not heap.is_live(other.create())
}

test "compacting gives back the slots above the highest live object, and freeing doesn't" {
  var heap = Heap()
  expect heap.usage().slots == 0
  heap.compact()
  expect heap.usage().slots == 0

  objects = create_many(edit heap, 10)
  for index in [3, 7, 8, 9] { heap.free(objects[index]) }
  expect (heap.usage().objects, heap.usage().slots) == (6, 10)
  for _ in 0..2 {
    heap.compact()
    expect (heap.usage().objects, heap.usage().slots) == (6, 7)
  }
}

test "the vacant slots that stay are reused in the same order, and then the heap grows" {
  var heap = Heap()
  objects = create_many(edit heap, 6)
  for index in [1, 5, 2, 4] { heap.free(objects[index]) }
  heap.compact()
  expect heap.usage().slots == 4
  expect create_many(edit heap, 2).map(object => object.index) == [2, 1] and heap.usage().slots == 4
  expect create_many(edit heap, 3).map(object => object.index) == [4, 5, 6]
    and heap.usage().slots == 7
}

test "after a collection the lowest slots go first, but behind any that's then freed by hand" {
  var heap = Heap()
  objects = create_many(edit heap, 6)
  for index in [1, 4] { heap.free(objects[index]) }
  expect heap.collect([:object(objects[0]), :object(objects[3])]).freed == 2
  expect heap.create().index == 1
  heap.free(objects[3])
  expect create_many(edit heap, 5).map(object => object.index) == [3, 2, 4, 5, 6]
}

test "one pinned dictionary keeps every slot below it" {
  var heap = Heap()
  last = create_many(edit heap, 1000)[999]
  properties = [
    Property { name: heap.name("a"), value: :int(1) },
    Property { name: heap.name("b"), value: :float(0.5) },
  ]
  heap.make_dictionary(last)
  heap.pin(last)
  for property in properties { heap.set(last, property.name, property.value) }

  expect heap.collect([]).freed == 999
  heap.compact()
  expect heap.usage().slots == 1000
  expect heap.is_pinned(last) and heap.shape_of(last) is none
  expect heap.properties(last) == properties

  heap.unpin(last)
  expect heap.collect([]).freed == 1 and heap.usage().slots == 1000
  heap.compact()
  expect heap.usage().slots == 0
}

test "the objects that stay keep their handles, values and weakness" {
  var heap = Heap()
  (a, b, _) = (heap.create(), heap.create(), heap.create())
  (next, n, back) = (heap.name("next"), heap.name("n"), heap.name("back"))
  heap.set(a, next, :object(b))
  heap.make_weak(b)
  heap.set(b, n, :int(300))
  heap.set(b, back, :object(a))

  expect heap.collect([:object(a)]).freed == 1
  heap.compact()
  expect heap.usage().slots == 2
  expect heap.get(a, next) == Value.object(b) and heap.is_weak(b)
  expect heap.properties(b)
    == [Property { name: n, value: :int(300) }, Property { name: back, value: :object(a) }]
}

test "a freed object's handle leads nowhere, even once the heap has grown over its index again" {
  var heap = Heap()
  (strong, weak, stale) = (heap.create(), heap.create(), heap.create())
  held = heap.name("held")
  heap.make_weak(weak)
  for holder in [strong, weak] { heap.set(holder, held, :object(stale)) }
  heap.free(stale)
  heap.compact()

  has_grown = each(false, true)
  if has_grown { expect heap.create().index == stale.index }
  expect not heap.is_live(stale)
  expect heap.collect([strong, weak, stale].map(Value.object)).freed == Int(has_grown)
  expect heap.get(strong, held) == Value.object(stale) and heap.get(weak, held) is none
}

test "an object with an index that's never been used still fits in a small field" {
  var heap = Heap()
  heap.free(heap.create())
  heap.compact()
  (holder, fresh, held) = (heap.create(), heap.create(), heap.name("held"))
  heap.set(holder, held, :object(fresh))
  expect heap.layout(holder).map(fields => fields[0].representation.size()) == 1
}

// An index is retired after this many objects have used it.
const uses_of_an_index = 65_535

test "a slot is retired before its generation can wrap around" {
  var heap = Heap()
  first = heap.create()
  heap.free(first)
  for _ in 1..uses_of_an_index { heap.free(heap.create()) }
  expect heap.usage().slots == 1
  expect heap.create().index == 1 and not heap.is_live(first)
}

test "retired slots are given back, and the heap grows past them without wearing out others" {
  var heap = Heap()
  (low, first) = (heap.create(), heap.create())
  heap.free(first)
  for _ in 1..2 * uses_of_an_index { heap.free(heap.create()) }
  heap.free(low)
  expect heap.usage().slots == 3

  for uses in 1..=2 {
    heap.compact()
    expect heap.usage().slots == 0
    (a, b) = (heap.create(), heap.create())
    expect (a.index, a.generation) == (0, u16(uses))
      and (b.index, b.generation) == (3, u16(uses - 1))
    expect heap.usage().slots == 4 and not heap.is_live(first)
    expect heap.collect([]).freed == 2
  }
}

test "a collection lists no retired slot for reuse, even one that it retires itself" {
  var heap = Heap()
  for _ in 1..uses_of_an_index { heap.free(heap.create()) }
  (last, _, _, kept) = (heap.create(), heap.create(), heap.create(), heap.create())
  if each(false, true) { heap.free(last) }
  for _ in 0..each(1, 2) { heap.collect([:object(kept)]) }
  if each(false, true) { heap.compact() }
  expect List.filled_by(3, _ => heap.create().index) == [1, 2, 4]
}

test "an index that's given back on its last use is retired after that use" {
  var heap = Heap()
  for _ in 1..uses_of_an_index { heap.free(heap.create()) }
  heap.compact()
  last = heap.create()
  expect last.index == 0
  heap.free(last)
  if each(false, true) { heap.compact() }
  expect heap.create().index == 1
}
