// The terms in which claims describe an object's layout. Nothing here is compiled.

import ./fields { Representation }
import ./values { Name, Property, encode }

// Where one field is. A layout is a list of these, in the order of an object's properties.
pub spec data Place { name: Name, offset: Int, representation: Representation }

pub spec fn Place.end(self) -> Int { @offset + @representation.size() }

pub spec fn size_of(layout: [Place]) -> Int {
  if layout.size == 0 { 0 } else { layout[layout.size - 1].end() }
}

// Whether each field is inside the object, and ends before any later one starts.
pub spec fn is_orderly(layout: [Place]) -> Bool {
  (every i in 0..layout.size { 0 <= layout[i].offset and layout[i].end() <= size_of(layout) })
    and every j in 0..layout.size {
      every i in 0..j { layout[i].end() <= layout[j].offset }
    }
}

pub spec fn lacks(layout: [Place], name: Name) -> Bool {
  every i in 0..layout.size { layout[i].name != name }
}

pub spec fn have_same_names(a: [Place], b: [Place]) -> Bool {
  a.size == b.size and every i in 0..a.size { a[i].name == b[i].name }
}

// Whether the later layout has the same names in the same order, in fields that are no narrower.
pub spec fn widens_to(earlier: [Place], later: [Place]) -> Bool {
  earlier.size == later.size and every i in 0..earlier.size {
    later[i].name == earlier[i].name and later[i].representation.covers(earlier[i].representation)
  }
}

// Whether a layout has these properties' names in order, in fields that are wide enough for their
// values.
pub spec fn suits(layout: [Place], properties: [Property]) -> Bool {
  layout.size == properties.size and every i in 0..layout.size {
    layout[i].name == properties[i].name
      and layout[i].representation.holds(encode(properties[i].value))
  }
}
