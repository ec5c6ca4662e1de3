// The terms in which claims describe an object's layout. Nothing here is compiled.

import ./fields { Representation, same_bytes_same_value, value_at }
import ./values { Name, Property, encode }

// Where one field is. A layout is a list of these, in the order of an object's properties.
pub spec data Place { name: Name, offset: Int, representation: Representation }

pub spec fn Place.end(self) -> Int { @offset + @representation.size() }

pub spec fn size_of(layout: [Place]) -> Int {
  if layout.size == 0 { 0 } else { layout[layout.size - 1].end() }
}

// Whether each field is inside the object, and ends before any later one starts.
pub spec fn is_orderly(layout: [Place]) -> Bool {
  (every i in 0..layout.size { 0 <= layout[i].offset and layout[i].end() <= size_of(layout) })
    and every j in 0..layout.size {
      every i in 0..j { layout[i].end() <= layout[j].offset }
    }
}

pub spec fn lacks(layout: [Place], name: Name) -> Bool {
  every i in 0..layout.size { layout[i].name != name }
}

pub spec fn have_same_names(a: [Place], b: [Place]) -> Bool {
  a.size == b.size and every i in 0..a.size { a[i].name == b[i].name }
}

// Whether the later layout has the same names in the same order, in fields that are no narrower.
pub spec fn widens_to(earlier: [Place], later: [Place]) -> Bool {
  earlier.size == later.size and every i in 0..earlier.size {
    later[i].name == earlier[i].name and later[i].representation.covers(earlier[i].representation)
  }
}

// Whether a layout has these properties' names in order, in fields that are wide enough for their
// values.
pub spec fn suits(layout: [Place], properties: [Property]) -> Bool {
  layout.size == properties.size and every i in 0..layout.size {
    layout[i].name == properties[i].name
      and layout[i].representation.holds(encode(properties[i].value))
  }
}

// Whether an object's bytes hold just these properties, in this order and in this layout.
pub spec fn stores(bytes: [u8], start: Size, layout: [Place], listing: [Property]) -> Bool {
  layout.size == listing.size
    and every i in 0..layout.size { holds_at(bytes, start, layout[i], listing[i]) }
}

pub spec fn holds_at(bytes: [u8], start: Size, place: Place, property: Property) -> Bool {
  place.name == property.name
    and value_at(bytes, start + place.offset, place.representation) == encode(property.value)
}

// Whether no byte has changed outside start..end.
pub spec fn changed_only_within(before: [u8], after: [u8], start: Int, end: Int) -> Bool {
  after.size == before.size and every i in 0..after.size {
    if not start <= i < end { after[i] == before[i] }
  }
}

// An object's properties depend on its own bytes alone, wherever they are.
pub proof fn same_bytes_same_listing(
  a: [u8],
  from: Size,
  b: [u8],
  to: Size,
  layout: [Place],
  listing: [Property],
) {
  require is_orderly(layout), stores(a, from, layout, listing)
  require layout.size == 0 or (from + size_of(layout) <= a.size and to + size_of(layout) <= b.size)
  require every i in to..to + size_of(layout) { b[i] == a[i - to + from] }
  claim stores(b, to, layout, listing)

  // It's true of each field, since each lies inside the object.
  prove every i in 0..layout.size { holds_at(b, to, layout[i], listing[i]) } by {
    // The field has the same bytes in both places.
    same_bytes_same_value(
      a,
      from + layout[i].offset,
      b,
      to + layout[i].offset,
      layout[i].representation,
    )
  }
}
