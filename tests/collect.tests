// Examples of collecting, as a user sees it. model.tests tries it on generated heaps, and
// test/large.stet on large ones.

import shapes { Collection, Heap, Object, Value }

fn Heap.put(edit self, object: Object, text: Str, value: Value) {
  name = @name(text)
  @set(object, name, value)
}

fn Heap.listing(edit self, object: Object) -> List<(Text, Value)> {
  properties = @properties(object)
  properties.map(property => (copy @text(property.name), property.value))
}

test "cycles are freed, and what the roots lead to is kept, through a dictionary too" {
  var heap = Heap()
  (a, b, c) = (heap.create(), heap.create(), heap.create())
  (d, e, f) = (heap.create(), heap.create(), heap.create())
  heap.make_dictionary(d)
  for (holder, held) in [(a, b), (b, a), (f, f), (c, d), (d, e)] {
    heap.put(holder, "next", :object(held))
  }

  roots = [Value.object(c), :object(c), :int(7)]
  expect heap.collect(roots) == Collection { freed: 3, foreign_ids: [] }
  expect [a, b, c, d, e, f].filter(object => heap.is_live(object)) == [c, d, e]
  expect heap.collect(roots).freed == 0
  expect heap.collect([]).freed == 3
  usage = heap.usage()
  expect (usage.objects, usage.dictionaries, usage.field_bytes) == (0, 0, 0)
}

test "the runtime is asked once about each reachable foreign id, and about no other" {
  var heap = Heap(), asked = List<u64>()
  (r, q, p) = (heap.create(), heap.create(), heap.create())
  heap.put(r, "closure", :foreign(9))
  heap.put(q, "closure", :foreign(5))
  collection = heap.collect([:object(r)], id => {
    asked.push(id)
    match id {
      9 => [:object(p), :foreign(2)]
      2 => [:foreign(9)]
      else => [:object(q)]
    }
  })

  expect collection == Collection { freed: 1, foreign_ids: [2, 9] }
  expect asked == [9, 2] and not heap.is_live(q)
  expect heap.collect([:object(r)]) == Collection { freed: 1, foreign_ids: [9] }
  expect not heap.is_live(p)
}

test "foreign ids may be roots, and are reported once each and ascending, however large" {
  var heap = Heap()
  ids: List<u64> = [0, 1, 1 << 63, u64.max_value()]
  roots = (ids.reversed() + ids).map(id => Value.foreign(id))
  expect heap.collect(roots) == Collection { freed: 0, foreign_ids: ids }
}

type UnknownId { id: u64 }

test "if the runtime fails to answer, its failure is passed on and nothing is freed" {
  var heap = Heap()
  garbage = heap.create()
  expect heap.collect([:foreign(3)], id => fail UnknownId { id }) fails UnknownId { id: 3 }
  expect heap.is_live(garbage)
}

test "a freed object's handle doesn't keep the object that has its index" {
  var heap = Heap()
  (r, x) = (heap.create(), heap.create())
  heap.put(r, "x", :object(x))
  heap.free(x)
  y = heap.create()
  expect y.index == x.index

  second_root = each(Value.object(x), :foreign(1))
  expect heap.collect([:object(r), second_root], _ => [:object(x)]).freed == 1
  expect heap.listing(r) == [("x", :object(x))]
  expect not heap.is_live(x) and not heap.is_live(y)
}

test "an outdated object is read in the layout that it has, and stays outdated" {
  var heap = Heap()
  (idle, busy, held) = (heap.create(), heap.create(), heap.create())
  heap.put(idle, "x", :int(1))
  heap.put(idle, "next", :object(held))
  heap.put(busy, "x", :float(0.1))
  expect heap.collect([:object(idle)]).freed == 1
  expect heap.is_live(held) and heap.is_outdated(idle) and heap.room(idle) == 4
}
