// A tour of the package: two points share a shape, one outgrows a field, and the other catches up.
// Then a collection frees what the script can no longer reach.

import shapes { Heap, Object, Value }

fn main() {
  var heap = Heap(deletion_limit: 1)
  (x, y, label) = (heap.name("x"), heap.name("y"), heap.name("label"))

  (near, far) = (heap.create(), heap.create())
  for point in [near, far] {
    heap.set(point, x, :int(3))
    heap.set(point, y, :int(4))
  }

  Console.print("The points share a shape: {heap.shape_of(near) == heap.shape_of(far)}")
  print_object(edit heap, "near", near)

  heap.set(far, x, :int(100_000))
  heap.set(far, y, :float(0.5))
  Console.print("After far gets wider values, near is outdated: {heap.is_outdated(near)}")
  print_object(edit heap, "far", far)
  print_object(edit heap, "near", near)
  Console.print("After being read, near is outdated: {heap.is_outdated(near)}")

  heap.set(far, label, :symbol(heap.name("summit")))
  heap.delete(far, x)
  Console.print("One deletion is within the limit:")
  print_object(edit heap, "far", far)
  heap.delete(far, y)
  Console.print("A second one passes it:")
  print_object(edit heap, "far", far)
  show_collection(edit heap, near, far)
}

// A weak cache holds both points, and the script has only a closure that captured `near`.
fn show_collection(edit heap: Heap, near: Object, far: Object) {
  cache = heap.create()
  heap.make_weak(cache)
  heap.pin(cache)  // It belongs to native code, so no root leads to it.
  for (text, point) in [("near", near), ("far", far)] {
    name = heap.name(text)
    heap.set(cache, name, :object(point))
  }

  Console.print("A pinned, weak cache holds both points:")
  print_object(edit heap, "cache", cache)

  captures: List<List<Value>> = [[:object(near)], [:object(far)]]
  collection = heap.collect([:foreign(0)], id => captures[id])
  Console.print(
    "Collecting from closure 0 frees {collection.freed}, and keeps closures {collection.foreign_ids}:"
  )
  print_object(edit heap, "cache", cache)
}

// Prints each property, with the bytes that hold it.
fn print_object(edit heap: Heap, title: Str, object: Object) {
  layout = heap.layout(object)
  properties = heap.properties(object)
  var parts = List<Text>()
  for i, property in properties {
    place = if layout is some(fields) {
      "bytes {fields[i].offset}..{fields[i].offset + fields[i].representation.size()}"
    } else {
      "in a dictionary"
    }

    parts.push("{heap.text(property.name)} = {describe(heap, property.value)} ({place})")
  }

  Console.print("  {title}: {parts.join(", ")}")
}

fn describe(heap: Heap, value: Value) -> Text {
  match value {
    :nil => "nil"
    :bool(flag) => "{flag}"
    :int(number) => "{number}"
    :float(number) => "{number}"
    :symbol(name) => heap.text(name)
    :object(object) => "object {object.index}"
    :foreign(id) => "foreign value {id}"
  }
}
