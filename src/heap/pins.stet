// Pins and weakness, which together are an object's retention: how a collection treats it.

part of shapes

data Retention { pins: Size = 0, is_weak: Bool = false }

// What the heap keeps for the few objects that are pinned or weak, by their indexes.
type Retentions {
  // An object that has the default has no entry, and so takes no memory here.
  entries: Map<u32, Retention> = Map(),
  // The weak objects that a collection has stopped from learning room (see learned_room.stet). As
  // a flag in `entries`, this would cost a lookup there for each property that a pinned object
  // gains.
  stopped_learning: Set<u32> = Set(),
}

// Keeps an object from being freed. Pins count, so each needs an `unpin` of its own.
pub fn Heap.pin(edit self, object: Object) {
  claim (old self).contents(object) is some(was)
    and identical(@contents(object), some(Contents { ..was, pins: was.pins + 1 }))
  claim @changed_only(old self, object) and @touched_nothing(old self)

  retention = @retention(object)
  @set_retention(object, Retention { ..retention, pins: retention.pins + 1 })
}

// Takes one pin off an object, and panics if it has none.
pub fn Heap.unpin(edit self, object: Object) {
  claim (old self).contents(object) is some(was)
    and was.pins > 0
    and identical(@contents(object), some(Contents { ..was, pins: was.pins - 1 }))
  claim @changed_only(old self, object) and @touched_nothing(old self)

  retention = @retention(object)
  if retention.pins == 0 { panic("this object isn't pinned") }
  @set_retention(object, Retention { ..retention, pins: retention.pins - 1 })
}

pub fn Heap.is_pinned(self, object: Object) -> Bool {
  claim @contents(object) is some(contents) and result == (contents.pins > 0)

  @retention(object).pins > 0
}

// Makes an object weak for good. Its properties then keep no object alive, and each collection
// removes those that hold a freed one. Its foreign ids stay reachable, with all that they hold.
pub fn Heap.make_weak(edit self, object: Object) {
  claim (old self).contents(object) is some(was)
    and identical(@contents(object), some(Contents { ..was, is_weak: true }))
  claim @changed_only(old self, object) and @touched_nothing(old self)

  @set_retention(object, Retention { ..@retention(object), is_weak: true })
}

pub fn Heap.is_weak(self, object: Object) -> Bool {
  claim @contents(object) is some(contents) and result == contents.is_weak

  @retention(object).is_weak
}

fn Heap.retention(self, object: Object) -> Retention {
  if @slot(object).has_retention() { @retentions.entries[object.index] } else { Retention {} }
}

fn Heap.set_retention(edit self, object: Object, retention: Retention) {
  proved require @is_live(object)
  proved require retention.is_weak or not @retentions.stopped_learning.has(object.index)

  is_default = retention == Retention {}
  if is_default {
    @retentions.entries.swap_remove(object.index)
  } else {
    @retentions.entries[object.index] = retention
  }

  @slots[object.index].flag_retention(not is_default)
}

// Drops all that's kept for an object that's being freed.
fn Retentions.forget(edit self, index: u32) {
  @entries.swap_remove(index)
  @stopped_learning.swap_remove(index)
}

fn Retentions.shrink_to_fit(edit self) {
  @entries.shrink_to_fit()
  @stopped_learning.shrink_to_fit()
}
