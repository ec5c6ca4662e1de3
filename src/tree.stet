// The tree of shapes.
//
// The root is the shape with no properties, and each other shape adds one field to its parent's. So
// a shape's id also stands for its last field. A transition depends on the name alone, so there's
// just one shape for each list of names.
//
// Widening a field keeps every shape's id, but changes the layout of the shapes that have the
// field. Each widening is numbered and logged, so an earlier layout can be worked out from its
// version, and none has to be stored.

import ./cache { Cache, Lookup, no_shape }
import ./fields { Representation, narrowest }
import ./layouts { Place, have_same_names, is_orderly, lacks, size_of, suits, widens_to }
import ./listings { has_no_name_twice }
import ./values { Encoded, Name, Property, encode, name_at }

part proofs/layouts, proofs/links, proofs/lookups, proofs/versions

// A shape's id is larger than its parent's.
pub type ShapeId = u32

pub const root: ShapeId = 0

// The ids above this one are left for the heap to use as marks.
pub const last_shape: ShapeId = 0xffff_fff0

// The root is nobody's child, so its id can mark a missing one.
const no_child = root

// A layout's version is the number of the latest widening of any of its fields, or 0 for none.
pub type Version = u32

// Stands in for a shape's version until `settle` has worked out its new layout. All the shapes
// below an unsettled one are unsettled too.
const unsettled: Version = 0xffff_ffff

// Where an object keeps a property. The offset is in bytes, from the start of its fields.
pub data Field { name: Name, offset: u32, representation: Representation }

type Node {
  parent: ShapeId,
  field: Field,
  field_count: u32,
  // A shape and its line of first children are a branch, and share their entries in `members`. Any
  // other child starts a branch, which is known by that child's id.
  branch: ShapeId,
  version: Version,
  last_widening: Version = 0,
  newest_child: ShapeId = no_child,
  next_sibling: ShapeId = no_child,
}

// What a field was before a widening, and the number of that field's previous one.
type Widening { before: Representation, previous: Version }

pub type Tree {
  nodes: List<Node>,
  transitions: Map<(ShapeId, Name), ShapeId> = Map(),
  // For a branch and a name, the shape that added that name, on the branch or above it.
  members: Map<(ShapeId, Name), ShapeId> = Map(),
  // They're numbered from 1. A field has at most four: three of its width, and one to become mixed.
  widenings: List<Widening> = [],
  cache: Cache,
}

pub fn Tree.new() -> Tree {
  claim result.is_valid()

  // The root has no field, and nothing reads this one.
  field = Field {
    name: name_at(0),
    offset: 0,
    representation: Representation { kind: :nil, width: :one },
  }

  Tree {
    nodes: [Node { parent: root, field, field_count: 0, branch: root, version: 0 }],
    cache: Cache(),
  }
}

pub fn Tree.shape_count(self) -> Size { @nodes.size }

pub fn Tree.parent(self, shape: ShapeId) -> ShapeId { @nodes[shape].parent }

pub fn Tree.field_count(self, shape: ShapeId) -> Size { @nodes[shape].field_count }

// No object has the version that this returns for an unsettled shape.
pub fn Tree.version(self, shape: ShapeId) -> Version { @nodes[shape].version }

// The field's offset is only right once the shape is settled.
pub fn Tree.last_field(self, shape: ShapeId) -> Field { @nodes[shape].field }

// The bytes that an object of this shape needs, once the shape is settled.
pub fn Tree.size(self, shape: ShapeId) -> u32 {
  if shape == root { return 0 }
  field = @nodes[shape].field
  u32(field.offset + field.representation.size())
}

// Returns the shapes that added this one's fields, in the order of those fields.
pub fn Tree.path(self, shape: ShapeId) -> List<ShapeId> {
  proved require @is_linked()
  claim @is_path(result, shape)

  var path = List.filled(@field_count(shape), shape)
  for i in reverse 1..path.size {
    invariant path.size == 0 or path[path.size - 1] == shape
    invariant path.size == 0 or every j in i - 1..path.size {
      path[j] < @nodes.size and @nodes[path[j]].field_count == j + 1
    }

    invariant every j in i..path.size {
      path[j] < @nodes.size and path[j - 1] == @nodes[path[j]].parent
    }

    path[i - 1] = @nodes[path[i]].parent
  }

  path
}

// Returns the fields of an object that has this shape and this version, in order.
pub fn Tree.fields(self, shape: ShapeId, version: Version) -> List<Field> {
  spec layout = @layout_at(shape, version)
  proved require @is_valid() and shape < @nodes.size
  claim result.size == layout.size
  claim every i in 0..result.size { place_of(result[i]) == layout[i] }

  path = @path(shape)
  proof path_gives_the_layout(self, path, shape, version)
  var found = List<Field>(), offset = 0
  found.reserve(path.size)
  for i, member in path {
    invariant found.size == i and offset == size_of(layout[..i])

    representation = @representation_at(member, version)
    found.push(Field { name: @nodes[member].field.name, offset: u32(offset), representation })
    offset += representation.size()
  }

  found
}

// If the shape has this name, returns the shape that added it.
pub fn Tree.find(self, shape: ShapeId, name: Name) -> ShapeId? {
  proved require @is_linked()
  claim (result else root) == @member(shape, name) and result != root

  member = try @members.get((@nodes[shape].branch, name))

  // A larger id is further down the branch than the shape is.
  if member <= shape { member } else { none }
}

// Returns the settled shape that has one more field, which is wide enough for the value. The name
// has to be one that this shape lacks.
fn Tree.extend(edit self, shape: ShapeId, name: Name, value: Encoded) -> ShapeId {
  proved require @is_valid() and @is_settled(shape) and @member(shape, name) == root
  claim @is_valid() and @grew_from(old self) and @is_current(shape, (old @nodes)[shape].version)
  claim @is_child(result, shape) and @is_settled(result)
  claim @nodes[result].field.name == name and @nodes[result].field.representation.holds(value)

  child = @transitions.get((shape, name)) else { @add_child(shape, name, narrowest(value)) }
  @widen(child, value)
  @settle(child)
  child
}

// Returns the answer to a recent `look_up` or `look_up_next`, if this layout is still the latest.
// The shape may be one of the heap's marks, which never has an answer.
pub inline fn Tree.recall(self, shape: ShapeId, version: Version, name: Name) -> read Lookup? {
  proved require @is_valid() and shape != no_shape
  claim if result is some(lookup) { @answers(shape, version, name, lookup) }

  proof if @cache.remembered((shape, version, name)) is some(lookup) {
    lookup_fits_the_layout(self, shape, version, name, lookup)
  }

  @cache.get(shape, version, name)
}

// Says where a settled shape has this name, if it does.
pub fn Tree.look_up(edit self, shape: ShapeId, name: Name) -> Lookup {
  proved require @is_valid() and @is_settled(shape)
  claim @is_valid() and @grew_from(old self) and @has_fields_of(old self)
  claim @answers(shape, @nodes[shape].version, name, result) and result.outcome != :addable
  claim if @member(shape, name) != root {
    result.outcome == :present
      and result.representation == @nodes[@member(shape, name)].field.representation
  }

  var lookup = Lookup { outcome: :absent }
  if @find(shape, name) is some(member) {
    proof member_is_in_place(self, shape, name)
    field = @last_field(member)
    lookup = Lookup {
      outcome: :present,
      offset: field.offset,
      representation: field.representation,
    }
  }

  @remember(shape, name, lookup)
  lookup
}

// Says how an object adds a name that its settled shape lacks, with a field that holds the value.
pub fn Tree.look_up_next(edit self, shape: ShapeId, name: Name, value: Encoded) -> Lookup {
  proved require @is_valid() and @is_settled(shape) and @member(shape, name) == root
  claim @is_valid() and @grew_from(old self)
  claim @answers(shape, (old @nodes)[shape].version, name, result) and result.accepts(value)

  next_shape = @extend(shape, name, value)
  field = @last_field(next_shape)
  lookup = Lookup {
    outcome: :addable,
    offset: field.offset,
    representation: field.representation,
    next_shape,
    next_version: @version(next_shape),
  }

  @remember(shape, name, lookup)
  lookup
}

fn Tree.remember(edit self, shape: ShapeId, name: Name, lookup: Lookup) {
  proved require @is_valid() and @is_settled(shape) and @gives(shape, name, lookup)
  claim @is_valid() and identical(self, Tree { ..old self, cache: @cache })
  claim @answers(shape, @nodes[shape].version, name, lookup)

  @cache.put(shape, @version(shape), name, lookup)
  proof lookup_fits_the_layout(self, shape, @nodes[shape].version, name, lookup)
}

// Returns the settled shape for these properties, whose fields are wide enough for their values.
pub fn Tree.shape_for(edit self, properties: [Property]) -> ShapeId {
  proved require @is_valid() and has_no_name_twice(properties)
  claim @is_valid() and @grew_from(old self) and @is_settled(result)
  claim suits(@layout_at(result, latest), properties)

  var shape = root
  for i, property in properties {
    invariant @is_valid() and @grew_from(old self) and @is_settled(shape)
    invariant suits(@layout_at(shape, latest), properties[..i])

    spec (before, parent) = (self, shape)
    proof layout_has_the_members(self, shape, latest)
    shape = @extend(shape, property.name, encode(property.value))
    proof layout_only_widens(before, self, parent, latest)
    proof growth_adds_up(old self, before, self)
  }

  shape
}

fn Tree.add_child(
  edit self,
  parent: ShapeId,
  name: Name,
  representation: Representation,
) -> ShapeId {
  proved require @is_valid() and parent < @nodes.size
  proved require @member(parent, name) == root and not @transitions.has((parent, name))
  claim @is_valid() and @grew_from(old self) and @has_fields_of(old self)
  claim @is_child(result, parent) and @nodes[result].field.name == name

  if @nodes.size > last_shape { out_of_memory() }
  child = u32(@nodes.size)
  var node = Node {
    parent,
    field: Field { name, offset: 0, representation },
    field_count: @nodes[parent].field_count + 1,
    branch: @nodes[parent].branch,
    version: unsettled,
    next_sibling: @nodes[parent].newest_child,
  }

  if node.next_sibling != no_child {
    node.branch = child
    path = @path(parent)
    proof members_are_on_the_path(self, path, parent)
    for i, above in path {
      invariant every key: (ShapeId, Name) {
        member = (old self).member(parent, key.1)
        @members.get(key)
          == if key.0 == child and member != root and @nodes[member].field_count <= i {
            some(member)
          } else {
            (old @members).get(key)
          }
      }

      @members[(child, @nodes[above].field.name)] = above
    }
  }

  prove every any_name: Name {
    (@members.get((node.branch, any_name)) else root) == (old self).member(parent, any_name)
  }

  @members[(node.branch, name)] = child
  @transitions[(parent, name)] = child
  @nodes[parent].newest_child = child
  @nodes.push(node)
  prove every shape in 0..child {
    every any_name: Name {
      @member(shape, any_name) == (old self).member(shape, any_name)
    }
  }

  prove @is_linked()
  prove @has_fields_of(old self)
  proof cache_stays_right(old self, self)
  child
}

// Makes a shape's last field hold this value too. If that changes the field, the shape and all
// those below it are unsettled, and their objects are outdated.
pub fn Tree.widen(edit self, shape: ShapeId, value: Encoded) {
  proved require @is_valid() and 0 < shape < @nodes.size
  claim @is_valid() and @grew_from(old self)
  claim @nodes[shape].field.representation.holds(value)
  claim every above in 0..shape { @nodes[above].version == (old @nodes)[above].version }

  edit node = @nodes[shape]
  before = node.field.representation
  if before.holds(value) { return }
  if @widenings.size + 1 >= unsettled { out_of_memory() }

  @widenings.push(Widening { before, previous: node.last_widening })
  node.last_widening = u32(@widenings.size)
  node.field.representation = before.widened(value)
  prove every other in 0..@nodes.size {
    every version: Version {
      @stored_as(other, version)
        == if other == shape and version >= @widenings.size {
          before.widened(value)
        } else {
          (old self).stored_as(other, version)
        }
    }
  } by {
    later_entries_are_ignored(
      old @widenings,
      @widenings,
      (old @nodes)[other].field.representation,
      (old @nodes)[other].last_widening,
      version,
    )
  }

  proof stays_linked(old self, self)
  @unsettle(shape)
  @cache.clear()
  proof stays_linked(old self, self)
}

// It stops at shapes that are already unsettled, so a run of widenings visits each shape once.
fn Tree.unsettle(edit self, top: ShapeId) {
  proved require @is_linked() and 0 < top < @nodes.size
  proved require every shape in 1..@nodes.size {
    if @is_settled(shape) { @is_settled(@nodes[shape].parent) }
  }

  claim @only_unsettled(old self, top) and not @is_settled(top)
  claim every shape in 1..@nodes.size {
    if @is_settled(shape) { @is_settled(@nodes[shape].parent) }
  }

  var pending: List<ShapeId> = [top]
  while pending.pop() is some(shape) {
    invariant @only_unsettled(old self, top)
    invariant every i in 0..pending.size { top <= pending[i] < @nodes.size }
    invariant every other in 1..@nodes.size {
      if @is_settled(other) and (other == top or not @is_settled(@nodes[other].parent)) {
        pending.has(u32(other))
      }
    }

    if @nodes[shape].version == unsettled { continue }
    @nodes[shape].version = unsettled
    var child = @nodes[shape].newest_child
    while child != no_child {
      invariant child == no_child or @is_child(child, shape)
      invariant every i in 0..pending.size { top <= pending[i] < @nodes.size }
      invariant every other in 1..@nodes.size {
        if @is_settled(other) and (other == top or not @is_settled(@nodes[other].parent)) {
          pending.has(u32(other)) or (@nodes[other].parent == shape and other <= child)
        }
      }

      pending.push(child)
      child = @nodes[child].next_sibling
    }
  }
}

// Brings the offsets and the version of a shape up to date, along with those of the shapes above
// it.
pub fn Tree.settle(edit self, shape: ShapeId) {
  proved require @is_valid()
  claim @is_valid() and @grew_from(old self) and @has_fields_of(old self) and @is_settled(shape)

  var pending = List<ShapeId>(), above = shape
  while @nodes[above].version == unsettled {
    invariant (if pending.size == 0 { above } else { pending[0] }) == shape
    invariant every i in 0..pending.size {
      not @is_settled(pending[i])
        and @is_child(pending[i], if i + 1 < pending.size { pending[i + 1] } else { above })
    }

    pending.push(above)
    above = @nodes[above].parent
  }

  spec top = above
  for _at, below in reverse pending {
    // Only the offsets and versions of unsettled shapes change.
    invariant @has_links_of(old self) and @has_fields_of(old self) and identical(@cache, old @cache)
    invariant above == (if _at < pending.size { pending[_at] } else { top }) and @is_settled(above)
    invariant @settled_shapes_are_right()
    invariant every later in above + 1..@nodes.size {
      @nodes[later].version == (old @nodes)[later].version
    }

    @nodes[below].field.offset = @size(above)
    @nodes[below].version = max(@nodes[above].version, @nodes[below].last_widening)
    above = below
  }

  proof stays_linked(old self, self)
  proof cache_stays_right(old self, self)
}

// Returns how a shape's last field is stored in an object whose layout has this version.
pub fn Tree.representation_at(self, shape: ShapeId, version: Version) -> Representation {
  proved require @is_valid()
  claim result == @stored_as(shape, version)

  var representation = @nodes[shape].field.representation, number = @nodes[shape].last_widening
  while number > version {
    widening = @widenings[number - 1]
    representation = widening.before
    number = widening.previous
  }

  representation
}

// Returns the bytes that an object of this settled shape uses if its layout has this version. It
// visits only the fields from the first widened one on, since those before it are where they were.
pub fn Tree.size_at(self, shape: ShapeId, version: Version) -> Size {
  proved require @is_valid() and @is_settled(shape)
  claim result == size_of(@layout_at(shape, version))

  var size = 0, member = shape
  while @version(member) > version {
    invariant size + size_of(@layout_at(member, version)) == size_of(@layout_at(shape, version))

    size += @representation_at(member, version).size()
    member = @parent(member)
  }

  proof settled_layout_is_latest(self, member, version)
  @size(member) + size
}

// The claims above are written in these terms.

// No widening comes after this version, so a layout that has it is the latest.
pub const latest: Version = unsettled

pub spec fn place_of(field: Field) -> Place {
  Place { name: field.name, offset: field.offset, representation: field.representation }
}

// Whether an object could have this shape and this version.
pub spec fn Tree.has_layout(self, shape: ShapeId, version: Version) -> Bool {
  shape < @nodes.size and version <= @widenings.size
}

// The shape that `members` says added this name to a shape, or the root if there's none.
pub spec fn Tree.member(self, shape: Int, name: Name) -> ShapeId {
  if 0 <= shape < @nodes.size
      and @members.get((@nodes[shape].branch, name)) is some(member)
      and member <= shape {
    member
  } else {
    root
  }
}

pub spec fn Tree.is_valid(self) -> Bool {
  @is_linked() and @log_is_right() and @settled_shapes_are_right() and @cache_is_right()
}

pub spec fn Tree.is_settled(self, shape: Int) -> Bool {
  0 <= shape < @nodes.size and @nodes[shape].version != unsettled
}

// Whether an object that has this shape and this version is up to date.
pub spec fn Tree.is_current(self, shape: ShapeId, version: Version) -> Bool {
  @is_settled(shape) and @nodes[shape].version == version
}

// Whether a lookup is right for an object that has this shape and this version, and the object is
// up to date.
pub spec fn Tree.answers(
  self,
  shape: ShapeId,
  version: Version,
  name: Name,
  lookup: Lookup,
) -> Bool {
  layout = @layout_at(shape, version)
  place = Place { name, offset: lookup.offset, representation: lookup.representation }
  @is_current(shape, version) and match lookup.outcome {
    :present => any i in 0..layout.size { layout[i] == place }
    :absent => lacks(layout, name)
    :addable => lacks(layout, name)
      and lookup.offset == size_of(layout)
      and @is_current(lookup.next_shape, lookup.next_version)
      and @has_layout(lookup.next_shape, lookup.next_version)
      and @layout_at(lookup.next_shape, lookup.next_version) == layout + [place]
  }
}

// Where a settled shape's last field ends.
pub spec fn Tree.end_of(self, shape: Int) -> Int {
  if 0 < shape < @nodes.size {
    @nodes[shape].field.offset + @nodes[shape].field.representation.size()
  } else {
    0
  }
}

// How a shape's last field is stored in a layout that has this version.
pub spec fn Tree.stored_as(self, shape: Int, version: Version) -> Representation {
  require 0 <= shape < @nodes.size

  rolled_back(@widenings, @nodes[shape].field.representation, @nodes[shape].last_widening, version)
}

// The layout of an object that has this shape and this version.
pub spec fn Tree.layout_at(self, shape: Int, version: Version) -> [Place] {
  decreases shape
  claim is_orderly(result)

  if not 0 < shape < @nodes.size or @nodes[shape].parent >= shape { return [] }
  above = @layout_at(@nodes[shape].parent, version)
  above + [
    Place {
      name: @nodes[shape].field.name,
      offset: size_of(above),
      representation: @stored_as(shape, version),
    },
  ]
}

// Whether shapes have only been added and fields widened, and every earlier layout can still be
// worked out.
pub spec fn Tree.grew_from(self, before: Tree) -> Bool {
  @nodes.size >= before.nodes.size
    and @widenings.size >= before.widenings.size
    and (every shape in 0..before.nodes.size {
      (now, was) = (@nodes[shape], before.nodes[shape])
      now.parent == was.parent
        and now.field.name == was.field.name
        and now.field.representation.covers(was.field.representation)
    })
    and (every shape in 0..before.nodes.size {
      every name: Name { @member(shape, name) == before.member(shape, name) }
    })
    and every shape in 0..before.nodes.size {
      every version: Version {
        if version <= before.widenings.size {
          @stored_as(shape, version) == before.stored_as(shape, version)
        }
      }
    }
}
