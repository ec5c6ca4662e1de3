// Pins and weakness, which together are an object's retention: how a collection treats it.

part of shapes

data Retention { pins: Size = 0, is_weak: Bool = false }

// Keeps an object from being freed. Pins count, so each needs an `unpin` of its own.
pub fn Heap.pin(edit self, object: Object) {
  claim (old self).contents(object) is some(was)
    and identical(@contents(object), some(Contents { ..was, pins: was.pins + 1 }))
  claim @changed_only(old self, object) and @touched_nothing(old self)

  retention = @retention(object)
  @set_retention(object, Retention { ..retention, pins: retention.pins + 1 })
}

// Takes one pin off an object, and panics if it has none.
pub fn Heap.unpin(edit self, object: Object) {
  claim (old self).contents(object) is some(was)
    and was.pins > 0
    and identical(@contents(object), some(Contents { ..was, pins: was.pins - 1 }))
  claim @changed_only(old self, object) and @touched_nothing(old self)

  retention = @retention(object)
  if retention.pins == 0 { panic("this object isn't pinned") }
  @set_retention(object, Retention { ..retention, pins: retention.pins - 1 })
}

pub fn Heap.is_pinned(self, object: Object) -> Bool {
  claim @contents(object) is some(contents) and result == (contents.pins > 0)

  @retention(object).pins > 0
}

// Makes an object weak for good. Its properties then keep no object alive, and each collection
// removes those that hold a freed one. Its foreign ids stay reachable, with all that they hold.
pub fn Heap.make_weak(edit self, object: Object) {
  claim (old self).contents(object) is some(was)
    and identical(@contents(object), some(Contents { ..was, is_weak: true }))
  claim @changed_only(old self, object) and @touched_nothing(old self)

  @set_retention(object, Retention { ..@retention(object), is_weak: true })
}

pub fn Heap.is_weak(self, object: Object) -> Bool {
  claim @contents(object) is some(contents) and result == contents.is_weak

  @retention(object).is_weak
}

fn Heap.retention(self, object: Object) -> Retention {
  if @slot(object).has_retention() { @retentions[object.index] } else { Retention {} }
}

fn Heap.set_retention(edit self, object: Object, retention: Retention) {
  proved require @is_live(object)

  is_default = retention == Retention {}
  if is_default {
    @retentions.swap_remove(object.index)
  } else {
    @retentions[object.index] = retention
  }

  @slots[object.index].flag_retention(not is_default)
}
