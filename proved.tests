// The claims cover only calls that return, so this shows that ordinary ones do.
test "each law returns after a widening, a compaction and a reused index" {
  var heap = Heap()
  (object, other, x) = (heap.create(), heap.create(), heap.name("x"))
  calls = [Call.set(other, x, :float(0.1)), :get(object, x), :compact, :create]
  expect store_then_read(edit heap, object, x, :int(7), calls) == Value.int(7)
  expect list_before_and_after(edit heap, object, calls).1 == [Property { name: x, value: :int(7) }]
  expect name_before_and_after(edit heap, "x", [:name("y"), :compact]) == (x, some(x), x)
  expect not is_live_after_free(edit heap, object, [:create])
}

test "each law returns after a collection" {
  var heap = Heap()
  (object, held, x) = (heap.create(), heap.create(), heap.name("x"))
  runtime = Runtime { held: Map.of_pairs([(1, [:object(object)])]) }
  calls = [Call.create, :make_weak(held), :collect([:foreign(1)], runtime)]
  expect store_then_read(edit heap, object, x, :object(held), calls) == Value.object(held)
  expect list_before_and_after(edit heap, object, calls).1.size == 1
  expect not dangles_after_collect(edit heap, object, x, [:foreign(1)], runtime)
  expect collect_or_fail(edit heap, [:foreign(2)], runtime) fails UnknownId { id: 2 }
  expect is_live_while_pinned(edit heap, object, [:collect([], runtime)])
  expect create_after_collect(edit heap, [], runtime, [:create, :compact]).index == 3
}
