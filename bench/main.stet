// Times the package beside a Map for each object, and checks that the two give the same answers.
// The argument is the number of objects.

import shapes { Heap, Name, Object, Value }

const field_count = 8
const passes = 10

fn number_in(value: Value?) -> Int {
  some(:int(number)) = value else panic("every property here is an integer")
  number
}

// Runs the work, and prints the time for each of its operations.
fn timed<R>(label: Str, operations: Int, work: fn() -> R) -> R {
  start = Clock.monotonic()
  answer = work()
  nanoseconds = (Clock.monotonic() - start).float_seconds() * 1e9 / F64(operations)
  Console.print("{label.pad_end(24)}{nanoseconds.to_fixed(1).pad_start(8)} ns")
  answer
}

fn with_shapes(edit heap: Heap, names: [Name], count: Int) -> Int {
  objects = timed("shapes: add", count * names.size, () => List.filled_by(count, i => {
    object = heap.create()
    for k, name in names { heap.set(object, name, :int((i + k) % 100)) }
    object
  }))

  Console.print("shapes: {heap.usage().field_bytes / count} bytes of fields for each object")
  timed(
    "shapes: set",
    passes * count * names.size,
    () => for pass in 0..passes {
      for object in objects {
        for k, name in names { heap.set(object, name, :int(pass + k)) }
      }
    },
  )

  var total =
    timed("shapes: get", passes * count * names.size, () => sum(edit heap, objects, names))
  roots = objects.map(Value.object)
  _ = timed("shapes: collect", count, () => heap.collect(roots))
  heap.set(objects[0], names[0], :int(1 << 20))
  timed(
    "shapes: migrate",
    count,
    () => for object in objects { total += number_in(heap.get(object, names[0])) },
  )

  timed("shapes: delete", count, () => for object in objects { heap.delete(object, names[1]) })
  timed("shapes: compact", count, () => heap.compact())
  total += sum(edit heap, objects, names[2..])
  timed("shapes: free", count, () => for object in objects { heap.free(object) })
  total
}

fn sum(edit heap: Heap, objects: [Object], names: [Name]) -> Int {
  var total = 0
  for _ in 0..passes {
    for object in objects {
      for name in names { total += number_in(heap.get(object, name)) }
    }
  }

  total
}

fn with_maps(names: [Name], count: Int) -> Int {
  var maps = timed("maps: add", count * names.size, () => List.filled_by(count, i => {
    var map = Map<Name, Value>()
    for k, name in names { map[name] = :int((i + k) % 100) }
    map
  }))

  timed(
    "maps: set",
    passes * count * names.size,
    () => for pass in 0..passes {
      for edit map in maps {
        for k, name in names { map[name] = :int(pass + k) }
      }
    },
  )

  var total = timed("maps: get", passes * count * names.size, () => sum_maps(maps, names))
  maps[0][names[0]] = :int(1 << 20)
  for map in maps { total += number_in(map.get(names[0])) }
  total + sum_maps(maps, names[2..])
}

fn sum_maps(maps: [Map<Name, Value>], names: [Name]) -> Int {
  var total = 0
  for _ in 0..passes {
    for map in maps {
      for name in names { total += number_in(map.get(name)) }
    }
  }

  total
}

fn object_count() -> Int? {
  match Env.args() {
    [] => 1_000_000
    [text] if text.to_int() is some(count) and count > 0 => count
    else => none
  }
}

fn main() -> u8 {
  count = object_count() else {
    Log.line("usage: bench [OBJECTS]")
    return 2
  }

  var heap = Heap()
  names = List.filled_by(field_count, i => heap.name("field{i}"))
  if with_shapes(edit heap, names, count) != with_maps(names, count) {
    Log.line("the shapes and the maps gave different answers")
    return 1
  }

  0
}
