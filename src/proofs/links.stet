// What's true of the links between shapes, whatever their layouts are.

part of tree

spec fn Tree.is_linked(self) -> Bool {
  1 <= @nodes.size <= last_shape + 1
    and @nodes[root].field_count == 0
    and @nodes[root].parent == root
    and @parents_come_first()
    and @children_are_listed()
    and @transitions_are_exact()
    and @branches_are_lines()
    and @members_are_exact()
}

spec fn Tree.parents_come_first(self) -> Bool {
  every shape in 1..@nodes.size {
    parent = @nodes[shape].parent
    parent < shape and @nodes[shape].field_count == @nodes[parent].field_count + 1
  }
}

spec fn Tree.is_child(self, child: Int, parent: Int) -> Bool {
  0 < child < @nodes.size and @nodes[child].parent == parent
}

// A shape's list has all of its children, from the newest to the oldest.
spec fn Tree.children_are_listed(self) -> Bool {
  (every shape in 0..@nodes.size {
    @nodes[shape].newest_child == no_child or @is_child(@nodes[shape].newest_child, shape)
  })
    and (every shape in 1..@nodes.size {
      Node { parent, next_sibling, .. } = @nodes[shape]
      parent < shape
        and next_sibling < shape <= @nodes[parent].newest_child
        and (next_sibling == no_child or @is_child(next_sibling, parent))
    })
    and every newer in 1..@nodes.size {
      every older in 1..newer {
        if @nodes[older].parent == @nodes[newer].parent { older <= @nodes[newer].next_sibling }
      }
    }
}

// Each shape has a transition from its parent, and there are no others.
spec fn Tree.transitions_are_exact(self) -> Bool {
  (every shape in 1..@nodes.size {
    @transitions.get((@nodes[shape].parent, @nodes[shape].field.name)) is some(child)
      and child == shape
  })
    and every key: (ShapeId, Name) {
      if @transitions.get(key) is some(child) {
        @is_child(child, key.0) and @nodes[child].field.name == key.1
      }
    }
}

// A shape that has no children is the last on its branch.
spec fn Tree.branches_are_lines(self) -> Bool {
  (every shape in 0..@nodes.size { @nodes[shape].branch <= shape })
    and (every later in 0..@nodes.size {
      every shape in 0..later {
        if @nodes[shape].branch == @nodes[later].branch { @nodes[shape].newest_child != no_child }
      }
    })
    and (every key: (ShapeId, Name) {
      if @members.get(key) is some(member) { key.0 < @nodes.size and 0 < member < @nodes.size }
    })
    and every shape in 0..@nodes.size {
      every name: Name {
        if @nodes[shape].newest_child == no_child
            and @members.get((@nodes[shape].branch, name)) is some(member) {
          member <= shape
        }
      }
    }
}

// A shape finds its own name and its parent's names, and its own isn't among those.
spec fn Tree.members_are_exact(self) -> Bool {
  (every name: Name { @member(root, name) == root })
    and (every shape in 1..@nodes.size {
      @member(@nodes[shape].parent, @nodes[shape].field.name) == root
    })
    and every shape in 1..@nodes.size {
      every name: Name {
        @member(shape, name)
          == if name == @nodes[shape].field.name {
            shape
          } else {
            @member(@nodes[shape].parent, name)
          }
      }
    }
}

// Whether these are the shapes that added a shape's fields, in order.
spec fn Tree.is_path(self, path: [ShapeId], shape: ShapeId) -> Bool {
  (if path.size == 0 { shape == root } else { path[path.size - 1] == shape })
    and every i in 0..path.size {
      @is_child(path[i], if i == 0 { root } else { path[i - 1] })
    }
}

// A shape finds just the names on its path.
proof fn members_are_on_the_path(tree: Tree, path: [ShapeId], shape: ShapeId) {
  require tree.is_linked(), tree.is_path(path, shape)
  decreases path.size
  claim every above in path { tree.member(shape, tree.nodes[above].field.name) == above }
  claim every name: Name {
    member = tree.member(shape, name)
    member == root
      or (member <= shape
        and 0 < tree.nodes[member].field_count <= path.size
        and path[tree.nodes[member].field_count - 1] == member
        and tree.nodes[member].field.name == name)
  }

  claim path.size == tree.nodes[shape].field_count

  if path.size > 0 {
    members_are_on_the_path(tree, path[..path.size - 1], tree.nodes[shape].parent)
  }
}
