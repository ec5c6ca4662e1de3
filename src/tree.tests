import ./values { encode }

// Follows a transition for each pair of a name's index and an integer.
fn Tree.shape_for(edit self, properties: [(u32, Int)]) -> ShapeId {
  var shape = root
  for (index, number) in properties { shape = @extend(shape, name_at(index), encode(:int(number))) }
  shape
}

fn Tree.offsets(self, shape: ShapeId) -> List<u32> {
  @path(shape).map(member => @last_field(member).offset)
}

test "the same names in the same order lead to the same shape" {
  var tree = Tree()
  shape = tree.shape_for([(0, 1), (1, 2)])
  expect tree.shape_for([(0, 3), (1, 4)]) == shape
  expect tree.shape_for([(1, 2), (0, 1)]) != shape
  expect tree.shape_count() == 5
}

test "fields are packed in order" {
  var tree = Tree()
  shape = tree.shape_for([(0, 1), (1, 100_000), (2, 1000)])
  expect tree.offsets(shape) == [0, 1, 5] and tree.size(shape) == 7
}

test "a line of shapes shares one table of names" {
  var tree = Tree()
  _ = tree.shape_for(List.filled_by(100, i => (u32(i), 0)))
  expect tree.members.size == 100
}

test "a shape finds its own names, and none from its children or siblings" (
  objects: List<List<u8>>,
) {
  var tree = Tree()
  for picks in objects {
    indexes = Set.of(picks.map(pick => u32(pick % 5))).keys()
    shape = tree.shape_for(indexes.map(index => (index, 0)))
    expect tree.path(shape).map(member => tree.last_field(member).name.index) == indexes
  }

  for shape in 0..tree.shape_count() {
    for index in 0..5 {
      name = name_at(u32(index))
      expected = tree.path(u32(shape)).filter(member => tree.last_field(member).name == name)
      expect tree.find(u32(shape), name) == expected.first()
    }
  }
}
