// An object as its user sees it: a plain list of properties. Claims compare the heap with this, and
// nothing here is compiled.

import ./values { Name, Property, Value }

pub spec fn has_no_name_twice(listing: [Property]) -> Bool {
  every j in 0..listing.size {
    every i in 0..j { listing[i].name != listing[j].name }
  }
}

pub spec fn position_in(listing: [Property], name: Name) -> Int? {
  listing.find_where(property => property.name == name)
}

pub spec fn value_in(listing: [Property], name: Name) -> Value? {
  if position_in(listing, name) is some(i) { listing[i].value } else { none }
}

// A new property goes last, and an existing one keeps its place.
pub spec fn after_set(listing: [Property], name: Name, value: Value) -> [Property] {
  property = Property { name, value }
  if position_in(listing, name) is some(i) {
    listing.with_item_at(i, property)
  } else {
    listing + [property]
  }
}

pub spec fn after_delete(listing: [Property], name: Name) -> [Property] {
  if position_in(listing, name) is some(i) { listing.without(i) } else { listing }
}

pub proof fn filter_deletes(listing: [Property], name: Name) {
  require has_no_name_twice(listing)
  decreases listing.size
  claim identical(listing.filter(property => property.name != name), after_delete(listing, name))
  claim has_no_name_twice(after_delete(listing, name))

  if listing.size > 0 { filter_deletes(listing[..listing.size - 1], name) }
}

pub proof fn set_keeps_other_values(listing: [Property], name: Name, value: Value, other: Name) {
  claim other == name
    or identical(value_in(after_set(listing, name, value), other), value_in(listing, other))
}

pub proof fn delete_keeps_other_values(listing: [Property], name: Name, other: Name) {
  claim other == name
    or identical(value_in(after_delete(listing, name), other), value_in(listing, other))
}
