// The few tests of the heap that read its private fields. The rest are in test/, by topic.

import ./test/helpers { build, listing, put }

test "compacting drops what only freed objects and overwritten values needed" {
  var heap = Heap()
  gone = build(edit heap, [("a", 1), ("b", 2), ("c", 3)])
  kept = build(edit heap, [("x", 1 << 40)])
  old_shape = heap.shape_of(build(edit heap, [("a", 1)]))
  put(edit heap, kept, "x", :int(7))
  heap.free(gone)
  expect heap.usage()
    == Usage { objects: 2, dictionaries: 0, slots: 3, shapes: 5, field_bytes: 12, vacant_bytes: 4 }

  heap.compact()
  expect heap.usage()
    == Usage { objects: 2, dictionaries: 0, slots: 3, shapes: 3, field_bytes: 8, vacant_bytes: 0 }
  expect listing(edit heap, kept) == [("x", :int(7))]

  // The new shape for x has the id that the old one for a had.
  expect heap.shape_of(kept)?.id == 1 and old_shape?.id == 1
  expect heap.shape_of(kept) != old_shape
}

test "an object that's no longer pinned takes no more memory than one that never was" {
  var heap = Heap()
  object = heap.create()
  heap.pin(object)
  heap.unpin(object)
  expect heap.retentions.entries.is_empty()
}
