// What's true of the shapes' versions and offsets, and of the log of widenings.

part of tree

spec fn Tree.log_is_right(self) -> Bool {
  @widenings.size < unsettled
    and (every i in 0..@widenings.size { @widenings[i].previous <= i })
    and (every shape in 0..@nodes.size { @nodes[shape].last_widening <= @widenings.size })
    and every shape in 0..@nodes.size {
      every version: Version {
        @nodes[shape].field.representation.covers(@stored_as(shape, version))
      }
    }
}

spec fn Tree.settled_shapes_are_right(self) -> Bool {
  @nodes.size > 0 and @nodes[root].version == 0 and every shape in 1..@nodes.size {
    if @nodes[shape].version != unsettled { @follows_parent(shape) }
  }
}

spec fn Tree.follows_parent(self, shape: Int) -> Bool {
  require 0 <= shape < @nodes.size

  node = @nodes[shape]
  @is_settled(node.parent)
    and node.field.offset == @end_of(node.parent)
    and node.version == max(@nodes[node.parent].version, node.last_widening)
    and node.version <= @widenings.size
}

// Undoes the widenings that came after a version, starting from the one with this number.
spec fn rolled_back(
  widenings: [Widening],
  representation: Representation,
  number: Int,
  version: Version,
) -> Representation {
  decreases number

  if number <= version or number > widenings.size or widenings[number - 1].previous >= number {
    return representation
  }

  rolled_back(widenings, widenings[number - 1].before, widenings[number - 1].previous, version)
}

proof fn later_entries_are_ignored(
  widenings: [Widening],
  longer: [Widening],
  representation: Representation,
  number: Int,
  version: Version,
) {
  require number <= widenings.size <= longer.size
  require every i in 0..widenings.size { longer[i] == widenings[i] }
  decreases number
  claim rolled_back(longer, representation, number, version)
    == rolled_back(widenings, representation, number, version)

  if number > version and widenings[number - 1].previous < number {
    later_entries_are_ignored(
      widenings,
      longer,
      widenings[number - 1].before,
      widenings[number - 1].previous,
      version,
    )
  }
}

// Whether the trees have the same shapes, linked in the same way.
spec fn Tree.has_links_of(self, before: Tree) -> Bool {
  @nodes.size == before.nodes.size
    and identical(@transitions, before.transitions)
    and identical(@members, before.members)
    and every shape in 0..@nodes.size {
      (now, was) = (@nodes[shape], before.nodes[shape])
      now.parent == was.parent
        and now.field.name == was.field.name
        and now.field_count == was.field_count
        and now.branch == was.branch
        and now.newest_child == was.newest_child
        and now.next_sibling == was.next_sibling
    }
}

proof fn stays_linked(before: Tree, after: Tree) {
  require before.is_linked(), after.has_links_of(before)
  claim after.is_linked()
  claim every shape in 0..before.nodes.size {
    every name: Name { after.member(shape, name) == before.member(shape, name) }
  }

  prove every shape in 0..before.nodes.size {
    every name: Name { after.member(shape, name) == before.member(shape, name) }
  }
}

// Whether no field has widened, and no settled shape has changed.
pub spec fn Tree.has_fields_of(self, before: Tree) -> Bool {
  @nodes.size >= before.nodes.size
    and identical(@widenings, before.widenings)
    and every shape in 0..before.nodes.size {
      (now, was) = (@nodes[shape], before.nodes[shape])
      now.field.representation == was.field.representation
        and now.last_widening == was.last_widening
        and (was.version == unsettled
          or (now.version == was.version and now.field.offset == was.field.offset))
    }
}

// Whether all that has happened is that shapes from `top` on have become unsettled.
spec fn Tree.only_unsettled(self, before: Tree, top: ShapeId) -> Bool {
  identical(self, Tree { ..before, nodes: @nodes })
    and @nodes.size == before.nodes.size
    and every shape in 0..@nodes.size {
      @nodes[shape] == before.nodes[shape]
        or (shape >= top and @nodes[shape] == Node { ..before.nodes[shape], version: unsettled })
    }
}

pub proof fn growth_adds_up(first: Tree, second: Tree, third: Tree) {
  require second.grew_from(first), third.grew_from(second)
  claim third.grew_from(first)
}
