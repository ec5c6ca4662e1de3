// Examples of collecting, as a user sees it. model.tests tries it on generated heaps, and
// large.stet on large ones.

import shapes { Collection, Heap, Value }
import ./helpers { listing, put }

test "cycles are freed, and what the roots lead to is kept, through a dictionary too" {
  var heap = Heap()
  (a, b, c) = (heap.create(), heap.create(), heap.create())
  (d, e, f) = (heap.create(), heap.create(), heap.create())
  heap.make_dictionary(d)
  for (holder, held) in [(a, b), (b, a), (f, f), (c, d), (d, e)] {
    put(edit heap, holder, "next", :object(held))
  }

  roots = [Value.object(c), :object(c), :int(7)]
  expect heap.collect(roots) == Collection { freed: 3, foreign_ids: [] }
  expect [a, b, c, d, e, f].filter(object => heap.is_live(object)) == [c, d, e]
  expect heap.collect(roots).freed == 0
  expect heap.collect([]).freed == 3
  usage = heap.usage()
  expect (usage.objects, usage.dictionaries, usage.field_bytes) == (0, 0, 0)
}

test "the runtime is asked once about each reachable foreign id, and about no other" {
  var heap = Heap(), asked = List<u64>()
  (r, q, p) = (heap.create(), heap.create(), heap.create())
  put(edit heap, r, "closure", :foreign(9))
  put(edit heap, q, "closure", :foreign(5))
  collection = heap.collect([:object(r)], id => {
    asked.push(id)
    match id {
      9 => [:object(p), :foreign(2)]
      2 => [:foreign(9)]
      else => [:object(q)]
    }
  })

  expect collection == Collection { freed: 1, foreign_ids: [2, 9] }
  expect asked == [9, 2] and not heap.is_live(q)
  expect heap.collect([:object(r)]) == Collection { freed: 1, foreign_ids: [9] }
  expect not heap.is_live(p)
}

test "foreign ids may be roots, and are reported once each and ascending, however large" {
  var heap = Heap()
  ids: List<u64> = [0, 1, 1 << 63, u64.max_value()]
  roots = (ids.reversed() + ids).map(id => Value.foreign(id))
  expect heap.collect(roots) == Collection { freed: 0, foreign_ids: ids }
}

type UnknownId { id: u64 }

test "if the runtime fails to answer, its failure is passed on and nothing is freed" {
  var heap = Heap()
  garbage = heap.create()
  expect heap.collect([:foreign(3)], id => fail UnknownId { id }) fails UnknownId { id: 3 }
  expect heap.is_live(garbage)
}

test "a collection that frees nothing still reorders the vacant slots, and one that fails doesn't" {
  var heap = Heap()
  objects = List.filled_by(3, _ => heap.create())
  for index in [1, 0, 2] { heap.free(objects[index]) }
  expect heap.collect([:foreign(3)], id => fail UnknownId { id }) fails UnknownId { id: 3 }

  has_collected = each(false, true)
  if has_collected { expect heap.collect([]).freed == 0 }
  indexes = List.filled_by(3, _ => heap.create().index)
  expect indexes == if has_collected { [0, 1, 2] } else { [2, 0, 1] }
}

test "a freed object's handle doesn't keep the object that has its index" {
  var heap = Heap()
  (r, x) = (heap.create(), heap.create())
  put(edit heap, r, "x", :object(x))
  heap.free(x)
  y = heap.create()
  expect y.index == x.index

  second_root = each(Value.object(x), :foreign(1))
  expect heap.collect([:object(r), second_root], _ => [:object(x)]).freed == 1
  expect listing(edit heap, r) == [("x", :object(x))]
  expect not heap.is_live(x) and not heap.is_live(y)
}

test "an outdated object is read in the layout that it has, and stays outdated" {
  var heap = Heap()
  (idle, busy, held) = (heap.create(), heap.create(), heap.create())
  put(edit heap, idle, "x", :int(1))
  put(edit heap, idle, "next", :object(held))
  put(edit heap, busy, "x", :float(0.1))
  expect heap.collect([:object(idle)]).freed == 1
  expect heap.is_live(held) and heap.is_outdated(idle) and heap.room(idle) == 4
}

test "a weak object loses its freed objects, and that doesn't count toward the limit" {
  var heap = Heap(deletion_limit: 1)
  (w, p, q) = (heap.create(), heap.create(), heap.create())
  heap.make_weak(w)
  kept: List<(Text, Value)> = [("b", :int(1)), ("c", :object(q)), ("d", :foreign(4))]
  put(edit heap, w, "a", :object(p))
  for (text, value) in kept { put(edit heap, w, text, value) }
  put(edit heap, w, "e", :object(p))
  expect heap.collect([:object(w)], _ => [:object(q)]) == Collection { freed: 1, foreign_ids: [4] }
  expect listing(edit heap, w) == kept

  alike = heap.create()
  for (text, value) in kept { put(edit heap, alike, text, value) }
  expect heap.shape_of(w) == heap.shape_of(alike)

  (b, d) = (heap.name("b"), heap.name("d"))
  heap.delete(w, b)
  expect heap.shape_of(w) is not none
  heap.delete(w, d)
  expect heap.shape_of(w) is none and heap.is_weak(w)
  expect heap.collect([:object(w)], _ => [:object(q)]) == Collection { freed: 2, foreign_ids: [] }
  expect listing(edit heap, w) == []
}

test "a weak object loses an object that was freed by hand, even if its index is in use again" {
  var heap = Heap()
  (w, gone) = (heap.create(), heap.create())
  put(edit heap, w, "gone", :object(gone))
  put(edit heap, w, "itself", :object(w))
  heap.free(gone)
  successor = heap.create()
  heap.make_weak(w)
  if each(false, true) { heap.make_dictionary(w) }
  expect heap.property_count(w) == 2
  expect heap.collect([:object(w), :object(successor)]).freed == 0
  expect listing(edit heap, w) == [("itself", :object(w))]
}

test "a weak object that loses a property may outdate others, and one that loses none isn't touched" {
  var heap = Heap()
  (loser, idle) = (heap.create(), heap.create())
  put(edit heap, loser, "gone", :object(heap.create()))
  put(edit heap, loser, "x", :int(1 << 40))
  put(edit heap, idle, "x", :int(1))
  for object in [loser, idle] { heap.make_weak(object) }
  expect heap.collect([:object(loser), :object(idle)]).freed == 1
  expect heap.shape_of(loser) == heap.shape_of(idle)
  expect heap.is_outdated(idle) and heap.room(idle) == 4
  expect listing(edit heap, loser) == [("x", :int(1 << 40))]
    and listing(edit heap, idle) == [("x", :int(1))]
}

test "weak objects lose their properties in the order of their indexes, and not of the roots" {
  var heap = Heap()
  (a, b, c) = (heap.create(), heap.create(), heap.create())
  (a_x, b_x) = each((1, 1000), (1000, 1))
  for object in [a, b] { heap.make_weak(object) }
  for (object, text, x) in [(a, "u", a_x), (b, "v", b_x)] {
    put(edit heap, object, text, :object(c))
    put(edit heap, object, "x", :int(x))
  }

  expect heap.collect([:object(b), :object(a)]).freed == 1
  expect heap.shape_of(a) is not none and heap.shape_of(a) == heap.shape_of(b)
  expect heap.is_outdated(a) == (b_x == 1000) and not heap.is_outdated(b)
  expect listing(edit heap, a) == [("x", :int(a_x))] and listing(edit heap, b) == [("x", :int(b_x))]
}

test "a weak object keeps its foreign ids only while it's reachable, and its successor isn't weak" {
  var heap = Heap()
  w = heap.create()
  put(edit heap, w, "cached", :object(heap.create()))
  put(edit heap, w, "closure", :foreign(4))
  heap.pin(w)
  for _ in 0..2 { heap.make_weak(w) }
  expect heap.collect([]) == Collection { freed: 1, foreign_ids: [4] }

  heap.unpin(w)
  expect heap.is_weak(w)
  expect heap.collect([]) == Collection { freed: 1, foreign_ids: [] }
  successor = heap.create()
  expect successor.index == w.index and not heap.is_weak(successor)
}
