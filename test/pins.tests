// Examples of pinning. Weak objects are in collect.tests.

import shapes { Heap }
import ./helpers { panics_on, put }

test "two pins need two unpins, and until then the object can't be freed" {
  var heap = Heap()
  object = heap.create()
  for _ in 0..2 { heap.pin(object) }
  unpins = each(0..=2)
  for _ in 0..unpins { heap.unpin(object) }
  expect heap.is_pinned(object) == (unpins < 2)
  expect panics_on(heap, :free, object) == (unpins < 2)
  expect panics_on(heap, :unpin, object) == (unpins == 2)
}

test "a pinned object is a root until its last unpin, and the next object isn't pinned" {
  var heap = Heap()
  (q, p) = (heap.create(), heap.create())
  put(edit heap, p, "q", :object(q))
  for _ in 0..2 { heap.pin(p) }
  expect heap.collect([]).freed == 0

  heap.unpin(p)
  heap.compact()
  expect heap.collect([]).freed == 0
  expect heap.is_pinned(p) and panics_on(heap, :free, p)

  heap.unpin(p)
  expect heap.collect([]).freed == 2
  (_, next) = (heap.create(), heap.create())
  expect next.index == p.index and not heap.is_pinned(next) and panics_on(heap, :unpin, next)
}
