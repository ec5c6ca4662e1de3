// Follows a transition for each pair of a name's index and an integer.
fn Tree.follow(edit self, pairs: [(u32, Int)]) -> ShapeId {
  @shape_for(pairs.map(((index, number)) => Property { name: name_at(index), value: :int(number) }))
}

fn Tree.offsets(self, shape: ShapeId) -> List<u32> {
  @path(shape).map(member => @last_field(member).offset)
}

test "the same names in the same order lead to the same shape" {
  var tree = Tree()
  shape = tree.follow([(0, 1), (1, 2)])
  expect tree.follow([(0, 3), (1, 4)]) == shape
  expect tree.follow([(1, 2), (0, 1)]) != shape
  expect tree.shape_count() == 5
}

test "fields are packed in order" {
  var tree = Tree()
  shape = tree.follow([(0, 1), (1, 100_000), (2, 1000)])
  expect tree.offsets(shape) == [0, 1, 5] and tree.size(shape) == 7
}

test "a line of shapes shares one table of names" {
  var tree = Tree()
  _ = tree.follow(List.filled_by(100, i => (u32(i), 0)))
  expect tree.members.size == 100
}

test "a shape finds its own names, and none from its children or siblings" (
  objects: List<List<u8>>,
) {
  var tree = Tree()
  for picks in objects {
    indexes = Set.of(picks.map(pick => u32(pick % 5))).keys()
    shape = tree.follow(indexes.map(index => (index, 0)))
    expect tree.path(shape).map(member => tree.last_field(member).name.index) == indexes
  }

  for shape in 0..tree.shape_count() {
    for index in 0..5 {
      name = name_at(u32(index))
      expected = tree.path(u32(shape)).filter(member => tree.last_field(member).name == name)
      expect tree.find(u32(shape), name) == expected.first()
    }
  }
}

test "widening a field moves the later ones in every shape that has it, and in no other" {
  var tree = Tree()
  left = tree.follow([(0, 1), (1, 1), (2, 1000)])
  right = tree.follow([(0, 1), (1, 1), (3, 1)])
  apart = tree.follow([(0, 1), (2, 1)])
  _ = tree.follow([(0, 1), (1, 100_000)])

  for shape in [left, right, apart] { tree.settle(shape) }
  expect tree.offsets(left) == [0, 1, 5] and tree.size(left) == 7 and tree.version(left) == 1
  expect tree.offsets(right) == [0, 1, 5] and tree.size(right) == 6 and tree.version(right) == 1
  expect tree.offsets(apart) == [0, 1] and tree.version(apart) == 0
}

test "every layout that a shape has had can be worked out from its version" (
  steps: List<(u8, Encoded)>,
) {
  var tree = Tree(), history = List<(Version, List<Representation>)>()
  shape = tree.follow([(0, 0), (1, 0), (2, 0)])
  path = tree.path(shape)
  for (pick, value) in steps {
    history.push((tree.version(shape), path.map(member => tree.last_field(member).representation)))
    tree.widen(path[pick % 3], value)
    tree.settle(shape)
  }

  for (version, layout) in history {
    expect path.map(member => tree.representation_at(member, version)) == layout
  }
}
