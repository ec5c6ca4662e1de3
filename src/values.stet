// The values that a property can hold, and how each becomes a word of 64 bits.
//
// A word is made so that common values are small numbers. A field can then keep just its low bytes,
// and widening any field is the same job: adding zeros at the top.

must not panic

// A property's name, or any other text that a heap has interned.
pub type Name { pub readonly index: u32 }

// Refers to an object. No two live objects have the same index, so a collector can keep its marks
// by that. The generation tells an object from earlier ones that had its index.
pub type Object { pub readonly index: u32, pub readonly generation: u16 }

pub Name is Equal
pub Object is Equal

pub type Value =
  | nil
  | bool(Bool)
  | int(Int)
  | float(F64)
  | symbol(Name)
  | object(Object)
  | foreign(u64)  // The caller's own id for something that it keeps, such as a string or a closure.

pub type Kind = nil | bool | int | float | symbol | object | foreign

pub data Property { name: Name, value: Value }

pub data Encoded { kind: Kind, word: u64 }

pub fn name_at(index: u32) -> Name { Name { index } }

pub fn object_at(index: u32, generation: u16) -> Object { Object { index, generation } }

pub inline fn encode(value: Value) -> Encoded {
  claim identical(decode(result), value)

  match value {
    :nil => Encoded { kind: :nil, word: 0 }
    :bool(flag) => Encoded { kind: :bool, word: if flag { 1 } else { 0 } }
    :int(number) => Encoded { kind: :int, word: to_zigzag(number) }
    // A round number such as 0.5 or 1000.0 has zeros in its low bytes, so those go to the top.
    :float(number) => Encoded { kind: :float, word: number.bits().swap_bytes() }
    :symbol(name) => Encoded { kind: :symbol, word: name.index }
    :object(object) => Encoded { kind: :object, word: pack_object(object) }
    :foreign(id) => Encoded { kind: :foreign, word: id }
  }
}

pub inline fn decode(encoded: Encoded) -> Value {
  word = encoded.word
  match encoded.kind {
    :nil => :nil
    :bool => :bool(word != 0)
    :int => :int(from_zigzag(word))
    :float => :float(F64.from_bits(word.swap_bytes()))
    :symbol => :symbol(Name { index: u32.wrap(word) })
    :object => :object(unpack_object(word))
    :foreign => :foreign(word)
  }
}

// The numbers 0, -1, 1, -2, 2… become 0, 1, 2, 3, 4…, so a small one of either sign stays small.
fn to_zigzag(number: Int) -> u64 {
  claim from_zigzag(result) == number by bits

  (u64.wrap(number) <<% 1) ^ u64.wrap(number >> 63)
}

fn from_zigzag(word: u64) -> Int { Int.wrap((word >> 1) ^ (u64(0) -% (word & 1))) }

fn pack_object(object: Object) -> u64 {
  claim unpack_object(result) == object by bits

  (u64(object.generation) << 32) | u64(object.index)
}

fn unpack_object(word: u64) -> Object {
  Object { index: u32.wrap(word), generation: u16.wrap(word >> 32) }
}
