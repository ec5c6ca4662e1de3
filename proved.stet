// The harms that a user must never meet, each as a function that makes the calls a user would.
// Their claims name only what those calls return. This file is only here for its proofs.

import ./shapes { Heap, Name, Object, Property, Value }
import ./src/listings

// Every call that changes a heap.
pub type Call =
  | name(Text)
  | create
  | get(Object, Name)
  | set(Object, Name, Value)
  | delete(Object, Name)
  | properties(Object)
  | layout(Object)
  | make_dictionary(Object)
  | free(Object)
  | compact
  | pin(Object)
  | unpin(Object)
  | make_weak(Object)

fn make(edit heap: Heap, call: Call) {
  match call {
    :name(text) => _ = heap.name(text)
    :create => _ = heap.create()
    :get(object, name) => _ = heap.get(object, name)
    :set(object, name, value) => heap.set(object, name, value)
    :delete(object, name) => heap.delete(object, name)
    :properties(object) => _ = heap.properties(object)
    :layout(object) => _ = heap.layout(object)
    :make_dictionary(object) => heap.make_dictionary(object)
    :free(object) => heap.free(object)
    :compact => heap.compact()
    :pin(object) => heap.pin(object)
    :unpin(object) => heap.unpin(object)
    :make_weak(object) => heap.make_weak(object)
  }
}

// The object whose properties a call is meant to change.
spec fn Call.target(self) -> Object? {
  match self {
    :set(object, _, _) | :delete(object, _) | :free(object) => object
    else => none
  }
}

// Whether a call is meant to change this property.
spec fn Call.overwrites(self, object: Object, name: Name) -> Bool {
  match self {
    :set(target, key, _) | :delete(target, key) => (target, key) == (object, name)
    :free(target) => target == object
    else => false
  }
}

// A value that's stored comes back bit for bit, after any calls that leave that property alone.
pub fn store_then_read(
  edit heap: Heap,
  object: Object,
  name: Name,
  value: Value,
  calls: [Call],
) -> Value? {
  proved require every call in calls { not call.overwrites(object, name) }
  claim identical(result, some(value))

  heap.set(object, name, value)
  for call in calls {
    invariant identical(listings.value_in(heap.listing_of(object), name), some(value))

    spec before = heap.listing_of(object)
    make(edit heap, call)
    proof if call is :set(_, key, stored) {
      listings.set_keeps_other_values(before, key, stored, name)
    }

    proof if call is :delete(_, key) { listings.delete_keeps_other_values(before, key, name) }
  }

  heap.get(object, name)
}

// Widening, migrating, compacting and changing other objects never change an object's values or
// their order.
pub fn list_before_and_after(
  edit heap: Heap,
  object: Object,
  calls: [Call],
) -> (List<Property>, List<Property>) {
  proved require every call in calls { call.target() != object }
  claim identical(result.0, result.1)

  before = heap.properties(object)
  for call in calls {
    invariant heap.is_live(object) and identical(heap.listing_of(object), before)

    make(edit heap, call)
  }

  (before, heap.properties(object))
}

// A text always gets the same Name, and that Name gives the text back.
pub fn name_before_and_after(edit heap: Heap, text: Str, calls: [Call]) -> (Name, Name) {
  claim result.0 == result.1 and heap.text(result.0) == text

  before = heap.name(text)
  for call in calls {
    invariant heap.has_name(text, before)

    make(edit heap, call)
  }

  (before, heap.name(text))
}

// A freed object's handle never reaches another object.
pub fn is_live_after_free(edit heap: Heap, object: Object, calls: [Call]) -> Bool {
  claim not result

  heap.free(object)
  for call in calls {
    invariant heap.has_expired(object)

    make(edit heap, call)
  }

  heap.is_live(object)
}
