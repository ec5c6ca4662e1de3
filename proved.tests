// The claims cover only calls that return, so this shows that ordinary ones do.
test "each law returns after a widening, a compaction and a reused index" {
  var heap = Heap()
  (object, other, x) = (heap.create(), heap.create(), heap.name("x"))
  calls = [Call.set(other, x, :float(0.1)), :get(object, x), :compact, :create]
  expect store_then_read(edit heap, object, x, :int(7), calls) == Value.int(7)
  expect list_before_and_after(edit heap, object, calls).1 == [Property { name: x, value: :int(7) }]
  expect name_before_and_after(edit heap, "x", [:name("y"), :compact]) == (x, x)
  expect not is_live_after_free(edit heap, object, [:create])
}
