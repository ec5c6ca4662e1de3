// Builds objects in turns, where one widens each field that the others have just added, and checks
// the time that it takes. The full sizes need an optimized build, which turns.sh makes.

import shapes { Heap, Name, Object, Property, Value }
import ./checks { check }

// The last row widens each column, and so outdates all the others before they get the next one.
fn fill_by_columns(row_count: Int, column_count: Int) {
  start = Clock.monotonic()
  var heap = Heap()
  names = List.filled_by(column_count, k => heap.name("p{k}"))
  rows = List.filled_by(row_count, _ => heap.create())
  last = rows[row_count - 1]
  for name in names {
    for row in rows {
      heap.set(row, name, if row == last { :nil } else { :int(1) })
    }

    check(Clock.monotonic() - start < 10s, "a table is filled by columns within 10 seconds")
  }

  for row in rows {
    check(heap.is_outdated(row) == (row != last), "every row but the last is outdated")
    check_fields(edit heap, row, last, names, if row == last { :nil } else { :int(1) })
  }
}

fn widen_in_turns(field_count: Int) {
  start = Clock.monotonic()
  var heap = Heap()
  names = List.filled_by(field_count, k => heap.name("p{k}"))
  (a, b) = (heap.create(), heap.create())
  for name in names {
    heap.set(a, name, :int(1))
    heap.set(b, name, :int(1000))
    check(Clock.monotonic() - start < 10s, "two objects are built in turns within 10 seconds")
  }

  check_fields(edit heap, a, b, names, :int(1))
  check_fields(edit heap, b, a, names, :int(1000))
}

fn check_fields(edit heap: Heap, object: Object, alike: Object, names: [Name], value: Value) {
  check(heap.shape_of(object) == heap.shape_of(alike), "objects built in turns share a shape")
  layout = heap.layout(object) else panic("it has no shape")
  check(layout.all(field => field.representation.size() == 2), "each field takes 2 bytes")
  check(
    heap.properties(object) == names.map(name => Property { name, value }),
    "each field reads back as it was set",
  )
}

fn main() {
  divisor = if Env.args() is ["--full"] { 1 } else { 100 }
  fill_by_columns(20_000 / divisor, 2000)
  widen_in_turns(200_000 / divisor)
}
