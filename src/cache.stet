// Remembers recent lookups of a name in a shape, so that most accesses never visit the tree.
//
// A lookup is keyed by the layout's version too, and the cache is cleared whenever a field is
// widened. So it only ever matches an object that's up to date, and a hit needs no other test.

import ./fields { Representation }
import ./tree { ShapeId, Version, root }
import ./values { Encoded, Name }

const index_bits = 10
const capacity = 1 << index_bits

// No slot has this for its shape.
pub const no_shape: ShapeId = 0xffff_ffff

pub type Outcome =
  | present  // The shape has the field.
  | absent
  | addable  // The shape lacks the field, and `next_shape` adds it.

// Each outcome uses only the parts that it needs. They aren't cases of a variant, since the parts
// that a hit reads are then in the same place for all.
pub data Lookup {
  outcome: Outcome,
  offset: u32 = 0,
  representation: Representation = Representation { kind: :nil, width: :one },
  next_shape: ShapeId = root,
  next_version: Version = 0,
}

// Whether the value can be stored with no more than this lookup.
pub inline fn Lookup.accepts(self, value: Encoded) -> Bool {
  @outcome != :absent and @representation.holds(value)
}

type Entry { shape: ShapeId, version: Version, name: u32, lookup: Lookup }

const unused = Entry { shape: no_shape, version: 0, name: 0, lookup: Lookup { outcome: :absent } }

pub type Cache { entries: Box<[Entry; capacity]> }

pub fn Cache.new() -> Cache {
  claim every key: (ShapeId, Version, Name) { result.remembered(key) is none }

  Cache { entries: Box.of([unused; capacity]) }
}

pub inline fn Cache.get(self, shape: ShapeId, version: Version, name: Name) -> read Lookup? {
  claim if shape != no_shape { result == @remembered((shape, version, name)) }

  entry = @entries[position(shape, name)]
  if entry.shape == shape and entry.name == name.index and entry.version == version {
    entry.lookup
  } else {
    none
  }
}

pub fn Cache.put(edit self, shape: ShapeId, version: Version, name: Name, lookup: Lookup) {
  claim every key: (ShapeId, Version, Name) {
    if @remembered(key) is some(found) {
      if key == (shape, version, name) {
        found == lookup
      } else {
        (old self).remembered(key) == found
      }
    }
  }

  @entries[position(shape, name)] = Entry { shape, version, name: name.index, lookup }
}

pub fn Cache.clear(edit self) {
  claim every key: (ShapeId, Version, Name) { @remembered(key) is none }

  @entries.fill(unused)
}

// The name is added after the hash, so names that were interned together don't collide in a shape.
inline fn position(shape: ShapeId, name: Name) -> Size {
  (((shape *% 0x9e37_79b1) >> (32 - index_bits)) +% name.index) % capacity
}

// The lookup that the cache has for a shape, a version and a name.
pub spec fn Cache.remembered(self, key: (ShapeId, Version, Name)) -> Lookup? {
  opaque
  (shape, version, name) = key
  entry = @entries[position(shape, name)]
  is_hit =
    shape != no_shape and (entry.shape, entry.version, entry.name) == (shape, version, name.index)
  if is_hit { entry.lookup } else { none }
}
