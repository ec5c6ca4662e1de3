// What several files of tests share. These make only the calls that a user can.

import shapes { Heap, Name, Object, Value }
import sim
import tasks

pub fn create_many(edit heap: Heap, count: Int) -> List<Object> {
  List.filled_by(count, _ => heap.create())
}

// Creates an object with integer properties.
pub fn build(edit heap: Heap, properties: [(Str, Int)]) -> Object {
  object = heap.create()
  for (text, number) in properties { put(edit heap, object, text, :int(number)) }
  object
}

pub fn put(edit heap: Heap, object: Object, text: Str, value: Value) {
  name = heap.name(text)
  heap.set(object, name, value)
}

// Sets this many properties, which are named from p0 on.
pub fn fill(edit heap: Heap, object: Object, count: Int, value: Value = :int(1)) {
  for i in 0..count { put(edit heap, object, "p{i}", value) }
}

pub fn remove(edit heap: Heap, object: Object, text: Str) -> Value? {
  name = heap.name(text)
  heap.delete(object, name)
}

pub fn listing(edit heap: Heap, object: Object) -> List<(Text, Value)> {
  properties = heap.properties(object)
  properties.map(property => (copy heap.text(property.name), property.value))
}

pub fn offsets(edit heap: Heap, object: Object) -> List<u32> {
  (heap.layout(object) else panic("it has no shape")).map(field => field.offset)
}

// Each call that takes an object, but for `is_live`.
pub type Call =
  | get
  | set
  | delete
  | make_dictionary
  | properties
  | count
  | shape_of
  | layout
  | room
  | is_outdated
  | free
  | pin
  | unpin
  | is_pinned
  | make_weak
  | is_weak

pub fn make_call(edit heap: Heap, call: Call, object: Object, name: Name) {
  match call {
    :get => _ = heap.get(object, name)
    :set => heap.set(object, name, :int(3))
    :delete => heap.delete(object, name)
    :make_dictionary => heap.make_dictionary(object)
    :properties => _ = heap.properties(object)
    :count => _ = heap.property_count(object)
    :shape_of => _ = heap.shape_of(object)
    :layout => _ = heap.layout(object)
    :room => _ = heap.room(object)
    :is_outdated => _ = heap.is_outdated(object)
    :free => heap.free(object)
    :pin => heap.pin(object)
    :unpin => heap.unpin(object)
    :is_pinned => _ = heap.is_pinned(object)
    :make_weak => heap.make_weak(object)
    :is_weak => _ = heap.is_weak(object)
  }
}

// Whether a call panics. It's made on a copy of the heap.
pub fn panics_on(heap: Heap, call: Call, object: Object) -> Bool {
  sim.allow_panics(1)
  tasks.isolated(() => {
    var scratch = copy heap
    x = scratch.name("x")
    make_call(edit scratch, call, object, x)
  }) catch tasks.StopReport { reason: :panic, .. } {
    return true
  }

  false
}
