// Examples of how compacting gives back slots, as a user sees it. model.tests tries it on generated
// heaps, and large.stet on large ones.

import shapes { Heap, Object, Property, Value }
import sim

fn Heap.create_many(edit self, count: Int) -> List<Object> { List.filled_by(count, _ => @create()) }

test "compacting gives back the slots above the highest live object, and freeing doesn't" {
  var heap = Heap()
  expect heap.usage().slots == 0
  heap.compact()
  expect heap.usage().slots == 0

  objects = heap.create_many(10)
  for index in [3, 7, 8, 9] { heap.free(objects[index]) }
  expect (heap.usage().objects, heap.usage().slots) == (6, 10)
  for _ in 0..2 {
    heap.compact()
    expect (heap.usage().objects, heap.usage().slots) == (6, 7)
  }
}

test "the vacant slots that stay are reused in the same order, and then the heap grows" {
  var heap = Heap()
  objects = heap.create_many(6)
  for index in [1, 5, 2, 4] { heap.free(objects[index]) }
  heap.compact()
  expect heap.usage().slots == 4
  expect heap.create_many(2).map(object => object.index) == [2, 1] and heap.usage().slots == 4
  expect heap.create_many(3).map(object => object.index) == [4, 5, 6] and heap.usage().slots == 7
}

test "after a collection the lowest slots go first, but behind any that's then freed by hand" {
  var heap = Heap()
  objects = heap.create_many(6)
  for index in [1, 4] { heap.free(objects[index]) }
  expect heap.collect([:object(objects[0]), :object(objects[3])]).freed == 2
  expect heap.create().index == 1
  heap.free(objects[3])
  expect heap.create_many(5).map(object => object.index) == [3, 2, 4, 5, 6]
}

test "one pinned dictionary keeps every slot below it" {
  var heap = Heap()
  last = heap.create_many(1000)[999]
  properties = [
    Property { name: heap.name("a"), value: :int(1) },
    Property { name: heap.name("b"), value: :float(0.5) },
  ]
  heap.make_dictionary(last)
  heap.pin(last)
  for property in properties { heap.set(last, property.name, property.value) }

  expect heap.collect([]).freed == 999
  heap.compact()
  expect heap.usage().slots == 1000
  expect heap.is_pinned(last) and heap.shape_of(last) is none
  expect heap.properties(last) == properties

  heap.unpin(last)
  expect heap.collect([]).freed == 1 and heap.usage().slots == 1000
  heap.compact()
  expect heap.usage().slots == 0
}

test "the objects that stay keep their handles, values and weakness" {
  var heap = Heap()
  (a, b, _) = (heap.create(), heap.create(), heap.create())
  (next, n, back) = (heap.name("next"), heap.name("n"), heap.name("back"))
  heap.set(a, next, :object(b))
  heap.make_weak(b)
  heap.set(b, n, :int(300))
  heap.set(b, back, :object(a))

  expect heap.collect([:object(a)]).freed == 1
  heap.compact()
  expect heap.usage().slots == 2
  expect heap.get(a, next) == Value.object(b) and heap.is_weak(b)
  expect heap.properties(b)
    == [Property { name: n, value: :int(300) }, Property { name: back, value: :object(a) }]
}

test "a freed object's handle leads nowhere, even once the heap has grown over its index again" {
  var heap = Heap()
  (strong, weak, stale) = (heap.create(), heap.create(), heap.create())
  held = heap.name("held")
  heap.make_weak(weak)
  for holder in [strong, weak] { heap.set(holder, held, :object(stale)) }
  heap.free(stale)
  heap.compact()

  has_grown = each(false, true)
  if has_grown { expect heap.create().index == stale.index }
  expect not heap.is_live(stale)
  expect heap.collect([strong, weak, stale].map(Value.object)).freed == Int(has_grown)
  expect heap.get(strong, held) == Value.object(stale) and heap.get(weak, held) is none
}

test "an object with an index that's never been used still fits in a small field" {
  var heap = Heap()
  heap.free(heap.create())
  heap.compact()
  (holder, fresh, held) = (heap.create(), heap.create(), heap.name("held"))
  heap.set(holder, held, :object(fresh))
  expect heap.layout(holder).map(fields => fields[0].representation.size()) == 1
}

// Returns a compacted heap that has had this many objects, and the first ten, which are still live.
fn after_burst(count: Int) -> (Heap, List<Object>) {
  var heap = Heap()
  kept = copy heap.create_many(count)[..10]
  heap.collect(kept.map(Value.object))
  heap.compact()
  (heap, kept)
}

// The heap can only need a slot's 16 bytes, and 4 for its vacancy, again if it gave them back.
test "a second burst has to ask for the first one's memory again" {
  var heap = after_burst(10_010).0, objects = List<Object>()
  objects.reserve(10_000)
  expect sim.bytes_allocated(() => for _ in 0..10_000 { objects.push(heap.create()) }) >= 160_000
  expect sim.bytes_allocated(() => for object in objects { heap.free(object) }) >= 40_000
}

fn cost_of_emptying_after_burst(count: Int) -> Int {
  var (heap, kept) = after_burst(count)
  sim.bytes_allocated(
    () => for size in reverse 0..kept.size {
      heap.collect(kept[..size].map(Value.object))
      heap.compact()
    }
  )
}

test "later collections and compactions take no more memory for a larger burst" {
  expect cost_of_emptying_after_burst(10_000) == cost_of_emptying_after_burst(20)
}
