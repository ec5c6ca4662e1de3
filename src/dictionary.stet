// The private properties of an object that has left the tree of shapes.

import ./listings { after_delete, after_set, has_no_name_twice, position_in, value_in }
import ./values { Name, Property, Value }

// A Map loses its order when a key is removed, so each entry records when it was added.
type Entry { order: Size, value: Value }

pub type Dictionary {
  entries: Map<Name, Entry> = Map(),
  next_order: Size = 0,
  pub readonly listing: ProofOnly<List<Property>> = proof_only([]),
}
  // The entries are just those of the listing, and their orders rise along it.
  claim @entries.size == @listing.size
  claim every i in 0..@listing.size {
    @entries.get(@listing[i].name) is some(entry)
      and identical(entry.value, @listing[i].value)
      and entry.order < @next_order
  }
  claim every name: Name {
    if @entries.has(name) { position_in(@listing, name) is not none }
  }
  claim every j in 0..@listing.size {
    every i in 0..j {
      order_of(@entries, @listing[i].name) < order_of(@entries, @listing[j].name)
    }
  }

spec fn order_of(entries: Map<Name, Entry>, name: Name) -> Int { entries.get(name)?.order else -1 }

pub fn Dictionary.of(properties: [Property]) -> Dictionary {
  proved require has_no_name_twice(properties)
  claim identical(result.listing, properties)

  var dictionary = Dictionary {}
  for property in properties { dictionary.set(property.name, property.value) }

  dictionary
}

pub fn Dictionary.size(self) -> Size {
  claim result == @listing.size

  @entries.size
}

pub fn Dictionary.get(self, name: Name) -> Value? {
  claim identical(result, value_in(@listing, name))

  @entries.get(name)?.value
}

pub fn Dictionary.set(edit self, name: Name, value: Value) {
  claim identical(@listing, after_set(old @listing, name, value))

  edit entry = @entries.get_or_insert(name, Entry { order: @next_order, value })
  entry.value = value
  if entry.order == @next_order { @next_order += 1 }
  @listing = proof_only(after_set(@listing, name, value))
}

pub fn Dictionary.delete(edit self, name: Name) -> Value? {
  claim identical(result, value_in(old @listing, name))
  claim identical(@listing, after_delete(old @listing, name))

  @listing = proof_only(after_delete(@listing, name))
  @entries.swap_remove(name)?.value
}

// Gives back the spare room, if most of the entries that were ever added are gone. The deletions
// then pay for the copy, and a large dictionary that's still in use isn't copied at all.
pub fn Dictionary.shrink(edit self) {
  claim identical(@listing, old @listing)

  if @next_order > 2 * @entries.size { self = Dictionary.of(@properties()) }
}

pub fn Dictionary.properties(self) -> List<Property> {
  claim identical(result, @listing)

  var entries = @entries.entry_list()
  entries.sort_by_int(each => each.value.order)

  // The sorted entries' positions in the listing rise, and so are 0, 1, 2 and so on.
  spec positions = entries.map(each => position_in(@listing, each.key) else -1)
  prove every i in 0..entries.size {
    identical(@entries.get(entries[i].key), some(entries[i].value))
  }

  prove every i in 0..entries.size {
    0 <= positions[i] < entries.size and @listing[positions[i]].name == entries[i].key
  }

  prove every i in 1..entries.size { positions[i - 1] < positions[i] }
  prove every i in 0..entries.size { positions[i] == i } by { rising_positions(positions, i) }
  entries.map(each => Property { name: each.key, value: each.value.value })
}

proof fn rising_positions(positions: [Int], at: Int) {
  require 0 <= at < positions.size
  require every i in 0..positions.size { 0 <= positions[i] < positions.size }
  require every i in 1..positions.size { positions[i - 1] < positions[i] }
  claim positions[at] == at
}
