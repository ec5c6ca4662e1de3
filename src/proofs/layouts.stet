// What the tree's links and versions say about whole layouts.

part of tree

// Shapes that have the same names in the same order are the same shape.
pub proof fn names_decide_the_shape(
  tree: Tree,
  a: ShapeId,
  a_version: Version,
  b: ShapeId,
  b_version: Version,
) {
  require tree.is_valid(), a < tree.nodes.size, b < tree.nodes.size
  decreases a
  claim (a == b) == have_same_names(tree.layout_at(a, a_version), tree.layout_at(b, b_version))

  if a != root and b != root {
    names_decide_the_shape(tree, tree.nodes[a].parent, a_version, tree.nodes[b].parent, b_version)
  }
}

// An object's layout stays as it is, whatever happens to the tree.
pub proof fn layout_is_kept(before: Tree, after: Tree, shape: ShapeId, version: Version) {
  require after.grew_from(before), before.has_layout(shape, version)
  decreases shape
  claim after.layout_at(shape, version) == before.layout_at(shape, version)

  if before.nodes[shape].parent < shape {
    layout_is_kept(before, after, before.nodes[shape].parent, version)
  }
}

// A shape's latest layout has the names of any earlier one, and holds all that it could.
pub proof fn layout_only_widens(before: Tree, after: Tree, shape: ShapeId, version: Version) {
  require before.is_valid(), after.is_valid(), after.grew_from(before), shape < before.nodes.size
  decreases shape
  claim widens_to(before.layout_at(shape, version), after.layout_at(shape, latest))
  claim size_of(before.layout_at(shape, version)) <= size_of(after.layout_at(shape, latest))
  claim if size_of(before.layout_at(shape, version)) == size_of(after.layout_at(shape, latest)) {
    before.layout_at(shape, version) == after.layout_at(shape, latest)
  }

  if shape != root {
    layout_only_widens(before, after, before.nodes[shape].parent, version)
    prove after.stored_as(shape, latest).covers(before.stored_as(shape, version))
  }
}

// A settled shape's version and offsets describe its latest layout.
pub proof fn settled_layout_is_latest(tree: Tree, shape: ShapeId, version: Version) {
  require tree.is_valid(), tree.is_settled(shape), version >= tree.nodes[shape].version
  decreases shape
  claim tree.layout_at(shape, version) == tree.layout_at(shape, latest)
  claim size_of(tree.layout_at(shape, latest)) == tree.end_of(shape)
  claim tree.has_layout(shape, tree.nodes[shape].version)

  if shape != root {
    settled_layout_is_latest(tree, tree.nodes[shape].parent, version)
  }
}

// A layout has a field for each name that its shape finds, and no name twice.
pub proof fn layout_has_the_members(tree: Tree, shape: ShapeId, version: Version) {
  require tree.is_valid(), shape < tree.nodes.size
  decreases shape

  spec layout = tree.layout_at(shape, version)
  claim layout.size == tree.nodes[shape].field_count
  claim every i in 0..layout.size {
    member = tree.member(shape, layout[i].name)
    0 < member <= shape and tree.nodes[member].field_count == i + 1
  }

  claim every name: Name {
    member = tree.member(shape, name)
    member == root
      or (0 < tree.nodes[member].field_count <= layout.size
        and layout[tree.nodes[member].field_count - 1].name == name)
  }

  if shape != root {
    layout_has_the_members(tree, tree.nodes[shape].parent, version)
  }
}

// The field that a settled shape finds is in its layout.
proof fn member_is_in_place(tree: Tree, shape: ShapeId, name: Name) {
  require tree.is_valid(), tree.is_settled(shape), tree.member(shape, name) != root
  decreases shape

  spec node = tree.nodes[tree.member(shape, name)]
  claim 0 < node.field_count <= tree.layout_at(shape, latest).size
  claim tree.layout_at(shape, latest)[node.field_count - 1] == place_of(node.field)
  claim node.field.name == name and tree.is_settled(tree.member(shape, name))

  parent = tree.nodes[shape].parent
  layout_has_the_members(tree, shape, latest)
  settled_layout_is_latest(tree, parent, latest)
  if tree.member(shape, name) != shape { member_is_in_place(tree, parent, name) }
}

proof fn path_gives_the_layout(tree: Tree, path: [ShapeId], shape: ShapeId, version: Version) {
  require tree.is_valid(), tree.is_path(path, shape)
  decreases path.size

  spec layout = tree.layout_at(shape, version)
  claim path.size == layout.size
  claim every i in 0..path.size {
    layout[i].name == tree.nodes[path[i]].field.name
      and layout[i].representation == tree.stored_as(path[i], version)
      and layout[i].offset == size_of(layout[..i])
  }

  if path.size > 0 {
    path_gives_the_layout(tree, path[..path.size - 1], tree.nodes[shape].parent, version)
  }
}
