// The harms that a user must never meet, each as a function that makes the calls a user would.
// Their claims are about what those calls return, or the heap that they leave. This file is only
// here for its proofs.

import ./shapes { Heap, Name, Object, Property, Value }
import ./src/listings

// What each foreign id holds. A function that takes a closure is proved for those that it's given,
// so this stands for any runtime.
pub data Runtime { held: Map<u64, List<Value>> }

fn Runtime.held_by(self, id: u64) -> List<Value> { @held.get(id) else [] }

// Every call that changes a heap.
pub type Call =
  | name(Text)
  | create
  | get(Object, Name)
  | set(Object, Name, Value)
  | delete(Object, Name)
  | properties(Object)
  | layout(Object)
  | make_dictionary(Object)
  | free(Object)
  | compact
  | pin(Object)
  | unpin(Object)
  | make_weak(Object)
  | collect(List<Value>, Runtime)

fn make(edit heap: Heap, call: Call) {
  claim every object: Object {
    if (old heap).has_expired(object) { heap.has_expired(object) }
  }

  claim every object: Object {
    if (old heap).contents(object) is some(was) and not was.is_weak and is_weak(heap, object) {
      call is :make_weak(target) and target == object
    }
  }

  claim every object: Object {
    if (old heap).contents(object) is some(was)
        and call.target() != object
        and not (was.is_weak and call is :collect(_, _)) {
      heap.has_expired(object)
        or (heap.contents(object) is some(now) and identical(now.listing, was.listing))
    }
  }

  claim every object: Object {
    if is_pinned(old heap, object) and not is_pinned(heap, object) {
      call is :unpin(target) and target == object
    }
  }

  claim if (old heap).reuses_lowest_first() and call is not :free(_) { heap.reuses_lowest_first() }

  claim match call {
    :set(object, name, value) => heap.was_set(old heap, object, name, value)
    :delete(object, name) =>
      identical(heap.listing_of(object), listings.after_delete((old heap).listing_of(object), name))
    :free(object) => heap.has_expired(object)
    else => true
  }

  match call {
    :name(text) => _ = heap.name(text)
    :create => _ = heap.create()
    :get(object, name) => _ = heap.get(object, name)
    :set(object, name, value) => heap.set(object, name, value)
    :delete(object, name) => heap.delete(object, name)
    :properties(object) => _ = heap.properties(object)
    :layout(object) => _ = heap.layout(object)
    :make_dictionary(object) => heap.make_dictionary(object)
    :free(object) => heap.free(object)
    :compact => heap.compact()
    :pin(object) => heap.pin(object)
    :unpin(object) => heap.unpin(object)
    :make_weak(object) => heap.make_weak(object)
    :collect(roots, runtime) => heap.collect(roots, id => runtime.held_by(id))
  }
}

// The object whose properties a call is meant to change.
spec fn Call.target(self) -> Object? {
  match self {
    :set(object, _, _) | :delete(object, _) | :free(object) => object
    else => none
  }
}

// Whether a call is meant to change this property.
spec fn Call.overwrites(self, object: Object, name: Name) -> Bool {
  match self {
    :set(target, key, _) | :delete(target, key) => (target, key) == (object, name)
    :free(target) => target == object
    else => false
  }
}

// Whether a collection among these calls might find the object weak.
spec fn may_sweep(calls: [Call], heap: Heap, object: Object) -> Bool {
  (any call in calls { call is :collect(_, _) })
    and (is_weak(heap, object)
      or any call in calls { call is :make_weak(target) and target == object })
}

spec fn is_pinned(heap: Heap, object: Object) -> Bool { (heap.contents(object)?.pins else 0) > 0 }

spec fn is_weak(heap: Heap, object: Object) -> Bool { heap.contents(object)?.is_weak == true }

// A value that's stored comes back bit for bit, after any calls that leave that property alone.
pub fn store_then_read(
  edit heap: Heap,
  object: Object,
  name: Name,
  value: Value,
  calls: [Call],
) -> Value? {
  proved require every call in calls { not call.overwrites(object, name) }
  proved require not may_sweep(calls, heap, object)
  claim identical(result, some(value))

  heap.set(object, name, value)
  for call in calls {
    invariant not may_sweep(calls, heap, object)
    invariant heap.has_expired(object)
      or identical(listings.value_in(heap.listing_of(object), name), some(value))

    spec before = heap.listing_of(object)
    make(edit heap, call)
    proof if call is :set(_, key, stored) {
      listings.set_keeps_other_values(before, key, stored, name)
    }

    proof if call is :delete(_, key) { listings.delete_keeps_other_values(before, key, name) }
  }

  heap.get(object, name)
}

// Widening, migrating, compacting and changing other objects never change an object's values or
// their order.
pub fn list_before_and_after(
  edit heap: Heap,
  object: Object,
  calls: [Call],
) -> (List<Property>, List<Property>) {
  proved require every call in calls { call.target() != object }
  proved require not may_sweep(calls, heap, object)
  claim identical(result.0, result.1)

  before = heap.properties(object)
  for call in calls {
    invariant not may_sweep(calls, heap, object)
    invariant heap.has_expired(object)
      or (heap.is_live(object) and identical(heap.listing_of(object), before))

    make(edit heap, call)
  }

  (before, heap.properties(object))
}

// A text always gets the same Name, `find_name` finds it, and it gives the text back.
pub fn name_before_and_after(edit heap: Heap, text: Str, calls: [Call]) -> (Name, Name?, Name) {
  claim result.1 == result.0 and result.2 == result.0 and heap.text(result.0) == text

  before = heap.name(text)
  for call in calls {
    invariant heap.has_name(text, before)

    make(edit heap, call)
  }

  found = heap.find_name(text)
  (before, found, heap.name(text))
}

// After a collection, and until one is freed by hand, a new object leaves no lower slot unused.
pub fn create_after_collect(
  edit heap: Heap,
  roots: [Value],
  runtime: Runtime,
  calls: [Call],
) -> Object {
  proved require every call in calls { call is not :free(_) }
  claim every index in 0..result.index { heap.is_taken(index) }

  heap.collect(roots, id => runtime.held_by(id))
  for call in calls {
    // The collection leaves the vacant slots in order, and none of these calls upsets that.
    invariant heap.reuses_lowest_first()

    make(edit heap, call)
  }

  heap.create()
}

// A freed object's handle never reaches another object.
pub fn is_live_after_free(edit heap: Heap, object: Object, calls: [Call]) -> Bool {
  claim not result

  heap.free(object)
  for call in calls { make(edit heap, call) }

  heap.is_live(object)
}

// A collection never leaves a survivor that isn't weak holding an object that it has just freed.
pub fn dangles_after_collect(
  edit heap: Heap,
  holder: Object,
  name: Name,
  roots: [Value],
  runtime: Runtime,
) -> Bool {
  claim not result

  some(:object(held)) = heap.get(holder, name) else return false
  if heap.is_weak(holder) or not heap.is_live(held) { return false }
  proof if heap.can_reach(roots, id => runtime.held_by(id), :object(holder)) {
    shapes.held_is_reachable(heap, roots, id => runtime.held_by(id), :object(holder), :object(held))
  }

  heap.collect(roots, id => runtime.held_by(id))
  heap.is_live(holder) and not heap.is_live(held)
}

// An object that native code has pinned stays live until it's unpinned.
pub fn is_live_while_pinned(edit heap: Heap, object: Object, calls: [Call]) -> Bool {
  proved require every call in calls { not (call is :unpin(target) and target == object) }
  claim result

  heap.pin(object)
  for call in calls {
    invariant is_pinned(heap, object)

    make(edit heap, call)
  }

  heap.is_live(object)
}

pub data UnknownId { id: u64 }

// If the runtime fails to answer, no object is freed or changed.
pub fn collect_or_fail(edit heap: Heap, roots: [Value], runtime: Runtime) {
  claim if fails { identical(heap, old heap) }

  heap.collect(roots, id => runtime.held.get(id) else fail UnknownId { id })
}
