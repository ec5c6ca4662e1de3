// The private properties of an object that has left the tree of shapes.

import ./values { Name, Property, Value }

// A Map loses its order when a key is removed, so each entry records when it was added.
type Entry { order: Size, value: Value }

pub type Dictionary { entries: Map<Name, Entry> = Map(), next_order: Size = 0 }

pub fn Dictionary.of(properties: [Property]) -> Dictionary {
  var dictionary = Dictionary {}
  for property in properties { dictionary.set(property.name, property.value) }
  dictionary
}

pub fn Dictionary.size(self) -> Size { @entries.size }

pub fn Dictionary.get(self, name: Name) -> Value? { @entries.get(name)?.value }

pub fn Dictionary.set(edit self, name: Name, value: Value) {
  edit entry = @entries.get_or_insert(name, Entry { order: @next_order, value })
  entry.value = value
  if entry.order == @next_order { @next_order += 1 }
}

pub fn Dictionary.delete(edit self, name: Name) -> Value? { @entries.swap_remove(name)?.value }

pub fn Dictionary.properties(self) -> List<Property> {
  var entries = @entries.entry_list()
  entries.sort_by_int(each => each.value.order)
  entries.map(each => Property { name: each.key, value: each.value.value })
}
