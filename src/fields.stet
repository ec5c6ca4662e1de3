// How a field stores its value in an object's bytes, and how it widens to hold another.
//
// A field keeps the low 1, 2, 4 or 8 bytes of a value's word. While it has held one kind of value,
// the shape knows the kind. Once it has held two, it's mixed, and starts with a byte that gives the
// kind. Fields are packed with no padding.

import ./values { Encoded, Kind }

pub table Width | bytes: Int | largest_word: u64 {
  one           | 1          | 0xff
  two           | 2          | 0xffff
  four          | 4          | 0xffff_ffff
  eight         | 8          | 0xffff_ffff_ffff_ffff
}

// The kind is none if the field is mixed.
pub data Representation { kind: Kind?, width: Width }

// The bytes that the field takes in each object.
pub fn Representation.size(self) -> Size { @width.bytes + Int(@kind is none) }

internal fn Representation.holds(self, value: Encoded) -> Bool {
  claim result
    == ((@kind is none or @kind == value.kind) and value.word.bit_width() <= 8 * @width.bytes)

  (@kind is none or @kind == value.kind) and value.word <= @width.largest_word
}

internal fn narrowest(value: Encoded) -> Representation {
  claim result.holds(value)
  claim every other: Representation {
    if other.holds(value) { result.size() <= other.size() }
  }

  Representation { kind: value.kind, width: width_of(value.word) }
}

// Returns the narrowest representation that holds this value and all that self does.
internal fn Representation.widened(self, value: Encoded) -> Representation {
  claim result.holds(value) and result.covers(self)
  claim every earlier: Encoded {
    if @holds(earlier) { result.holds(earlier) }
  }

  claim every other: Representation {
    if other.holds(value) and other.covers(self) { other.covers(result) }
  }

  // Migration relies on this, since it only ever moves a field toward the end of its object.
  claim if @holds(value) { result == self } else { result.size() > @size() }

  Representation {
    kind: if @kind == value.kind { @kind } else { none },
    width: if value.word <= @width.largest_word { @width } else { width_of(value.word) },
  }
}

// Whether this holds every value that the other does.
internal spec fn Representation.covers(self, other: Representation) -> Bool {
  (@kind is none or @kind == other.kind) and @width.bytes >= other.width.bytes
}

table width_of(word: u64) -> Width {
  0..=0xff        => :one
  0..=0xffff      => :two
  0..=0xffff_ffff => :four
  else            => :eight
}

pub inline fn load(bytes: [u8], at: Size, representation: Representation) -> Encoded {
  claim value_at(bytes, at, representation) == result

  if representation.kind is some(kind) {
    Encoded { kind, word: load_word(bytes, at, representation.width) }
  } else {
    Encoded { kind: Kind.all[bytes[at]], word: load_word(bytes, at + 1, representation.width) }
  }
}

pub inline fn store(edit bytes: [u8], at: Size, representation: Representation, value: Encoded) {
  claim if representation.holds(value) { value_at(bytes, at, representation) == value }
  claim if representation.holds(value) { load(bytes, at, representation) == value }
  claim every i in 0..bytes.size {
    if not at <= i < at + representation.size() { bytes[i] == (old bytes)[i] }
  }

  claim keeps_other_fields(old bytes, bytes, at, at + representation.size())

  if representation.kind is none {
    bytes[at] = u8(Int(value.kind))
    store_word(edit bytes, at + 1, representation.width, value.word)
  } else {
    store_word(edit bytes, at, representation.width, value.word)
  }
}

// Moves a field's value to its place in a later layout, which may overlap the old one.
pub inline fn relocate(
  edit bytes: [u8],
  from: Size,
  before: Representation,
  to: Size,
  after: Representation,
) {
  claim if after.covers(before) {
    value_at(bytes, to, after) == value_at(old bytes, from, before)
  }

  claim if after.covers(before) { load(bytes, to, after) == load(old bytes, from, before) }
  claim every i in 0..bytes.size {
    if not to <= i < to + after.size() { bytes[i] == (old bytes)[i] }
  }

  claim keeps_other_fields(old bytes, bytes, to, to + after.size())

  value = load(bytes, from, before)
  store(edit bytes, to, after, value)
}

inline fn load_word(bytes: [u8], at: Int, width: Width) -> u64 {
  match width {
    :one => bytes[at]
    :two => bytes.load_le16(at)
    :four => bytes.load_le32(at)
    :eight => bytes.load_le64(at)
  }
}

// A word that's too large for the width panics, and is never cut short.
inline fn store_word(edit bytes: [u8], at: Int, width: Width, word: u64) {
  match width {
    :one => bytes[at] = u8(word)
    :two => bytes.store_le16(at, u16(word))
    :four => bytes.store_le32(at, u32(word))
    :eight => bytes.store_le64(at, word)
  }
}

// What a field's bytes mean, or none if they're out of range or name no kind.
pub spec fn value_at(bytes: [u8], at: Int, representation: Representation) -> Encoded? {
  opaque
  if at < 0 or at + representation.size() > bytes.size { return none }
  if representation.kind is some(kind) {
    return Encoded { kind, word: word_at(bytes, at, representation.width) }
  }

  Encoded { kind: try Kind.all.get(bytes[at]), word: word_at(bytes, at + 1, representation.width) }
}

spec fn word_at(bytes: [u8], at: Int, width: Width) -> u64 {
  require 0 <= at and at + width.bytes <= bytes.size

  match width {
    :one => bytes[at]
    :two => bytes.load_le16(at)
    :four => bytes.load_le32(at)
    :eight => bytes.load_le64(at)
  }
}

// A field's value depends on its own bytes alone, wherever they are.
pub proof fn same_bytes_same_value(
  a: [u8],
  from: Int,
  b: [u8],
  to: Int,
  representation: Representation,
) {
  require 0 <= from, from + representation.size() <= a.size
  require 0 <= to, to + representation.size() <= b.size
  require every i in to..to + representation.size() { b[i] == a[i - to + from] }
  claim value_at(b, to, representation) == value_at(a, from, representation)
}

// Whether any field that's outside start..end has the value that it had.
pub spec fn keeps_other_fields(before: [u8], after: [u8], start: Int, end: Int) -> Bool {
  every at: Int {
    every other: Representation {
      if at + other.size() <= start or end <= at {
        value_at(after, at, other) == value_at(before, at, other)
      }
    }
  }
}
