// The tree of shapes.
//
// The root is the shape with no properties, and each other shape adds one field to its parent's. So
// a shape's id also stands for its last field. A transition depends on the name alone, so there's
// just one shape for each list of names.

import ./fields { Representation, narrowest }
import ./values { Encoded, Name, name_at }

// A shape's id is larger than its parent's.
internal type ShapeId = u32

internal const root: ShapeId = 0

// The root is nobody's child, so its id can mark a missing one.
const no_child = root

// Where an object keeps a property. The offset is in bytes, from the start of its fields.
pub data Field { name: Name, offset: u32, representation: Representation }

type Node {
  parent: ShapeId,
  field: Field,
  field_count: u32,
  // A shape and its line of first children are a branch, and share their entries in `members`. Any
  // other child starts a branch, which is known by that child's id.
  branch: ShapeId,
  first_child: ShapeId = no_child,
}

internal type Tree {
  nodes: List<Node>,
  transitions: Map<(ShapeId, Name), ShapeId> = Map(),
  // For a branch and a name, the shape that added that name, on the branch or above it.
  members: Map<(ShapeId, Name), ShapeId> = Map(),
}

internal fn Tree.new() -> Tree {
  // The root has no field, and nothing reads this one.
  field = Field {
    name: name_at(0),
    offset: 0,
    representation: Representation { kind: :nil, width: :one },
  }

  Tree { nodes: [Node { parent: root, field, field_count: 0, branch: root }] }
}

internal fn Tree.shape_count(self) -> Size { @nodes.size }

internal fn Tree.field_count(self, shape: ShapeId) -> Size { @nodes[shape].field_count }

internal fn Tree.last_field(self, shape: ShapeId) -> Field { @nodes[shape].field }

// The bytes that an object of this shape needs.
internal fn Tree.size(self, shape: ShapeId) -> u32 {
  if shape == root { return 0 }
  field = @nodes[shape].field
  u32(field.offset + field.representation.size())
}

// Returns the shapes that added this one's fields, in the order of those fields.
internal fn Tree.path(self, shape: ShapeId) -> List<ShapeId> {
  var path = List.filled(@field_count(shape), shape)
  for i in reverse 1..path.size { path[i - 1] = @nodes[path[i]].parent }
  path
}

// If the shape has this name, returns the shape that added it.
internal fn Tree.find(self, shape: ShapeId, name: Name) -> ShapeId? {
  member = try @members.get((@nodes[shape].branch, name))

  // A larger id is further down the branch than the shape is.
  if member <= shape { member } else { none }
}

// Returns the shape that has one more field, for a name that this one lacks.
internal fn Tree.extend(edit self, shape: ShapeId, name: Name, value: Encoded) -> ShapeId {
  if @transitions.get((shape, name)) is some(child) { return child }
  @add_child(shape, name, narrowest(value))
}

fn Tree.add_child(
  edit self,
  parent: ShapeId,
  name: Name,
  representation: Representation,
) -> ShapeId {
  child = u32(@nodes.size)
  var branch = @nodes[parent].branch
  if @nodes[parent].first_child == no_child {
    @nodes[parent].first_child = child
  } else {
    branch = child
    for above in @path(parent) { @members[(branch, @nodes[above].field.name)] = above }
  }

  field = Field { name, offset: @size(parent), representation }
  @nodes.push(Node { parent, field, field_count: @nodes[parent].field_count + 1, branch })
  @members[(branch, name)] = child
  @transitions[(parent, name)] = child
  child
}
