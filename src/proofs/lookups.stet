// What's true of the lookups that the tree has cached.

part of tree

spec fn Tree.cache_is_right(self) -> Bool {
  every key: (ShapeId, Version, Name) {
    if @cache.remembered(key) is some(lookup) {
      @is_current(key.0, key.1) and @gives(key.0, key.2, lookup)
    }
  }
}

// Whether the nodes give this answer for a name in a shape.
spec fn Tree.gives(self, shape: ShapeId, name: Name, lookup: Lookup) -> Bool {
  match lookup.outcome {
    :present => @is_field(@member(shape, name), lookup)
    :absent => @member(shape, name) == root
    :addable => @is_child(lookup.next_shape, shape)
      and @nodes[lookup.next_shape].field.name == name
      and @is_current(lookup.next_shape, lookup.next_version)
      and @is_field(lookup.next_shape, lookup)
  }
}

spec fn Tree.is_field(self, member: ShapeId, lookup: Lookup) -> Bool {
  member != root
    and @is_settled(member)
    and @nodes[member].field.offset == lookup.offset
    and @nodes[member].field.representation == lookup.representation
}

proof fn cache_stays_right(before: Tree, after: Tree) {
  require before.cache_is_right(), identical(after.cache, before.cache)
  require after.grew_from(before), after.has_fields_of(before)
  claim after.cache_is_right()
}

proof fn lookup_fits_the_layout(
  tree: Tree,
  shape: ShapeId,
  version: Version,
  name: Name,
  lookup: Lookup,
) {
  require tree.is_valid(), tree.is_current(shape, version), tree.gives(shape, name, lookup)
  claim tree.answers(shape, version, name, lookup)

  layout_has_the_members(tree, shape, version)
  settled_layout_is_latest(tree, shape, version)
  if lookup.outcome == :present { member_is_in_place(tree, shape, name) }
  if lookup.outcome == :addable {
    settled_layout_is_latest(tree, lookup.next_shape, lookup.next_version)
  }
}
