// Learned room lets objects that are built alike be allocated once, and not at every few fields.
//
// An object that gains properties leaves a trail through the tree of shapes, which outlasts it and
// costs it no memory. One that needs more room to enter a shape follows the trails of the last two
// objects to get there, and takes the room for the smaller. So it follows a change of habit within
// two objects, and ignores a single large one.
//
// An object is *learning* until it first loses a property, by a deletion or a collection. From then
// on it leaves no trail, since it may pass through a shape again and would count as two. Nor does
// it follow the others' trails, since it would never replace one that's too long.

part of shapes

// Where the last two objects to arrive at a shape went next, if they've moved on.
data Departures { latest: ShapeId = nowhere, earlier: ShapeId = nowhere }

// No property leads to the root, so its id can mark the end of a trail.
const nowhere = root

// By a shape's id, up to the highest that a trail has reached.
type Trails { departures: List<Departures> = [] }

// Makes room for the field that a lookup adds, and learns from that.
inline fn Heap.prepare_to_add(edit self, object: Object, lookup: Lookup) {
  spec end = lookup.offset + lookup.representation.size()
  proved require @is_live(object) and @slots[object.index].has_shape()
  proved require @tree.is_settled(lookup.next_shape) and @tree.end_of(lookup.next_shape) == end
  claim @only_moved(old self, object)
    and @slots[object.index].version == (old @slots)[object.index].version
  claim end <= @slots[object.index].block().room()

  slot = @slots[object.index]
  is_learning = @is_learning(object)
  if lookup.offset + lookup.representation.size() > slot.block().room() {
    size = if is_learning {
      @trails.predict_size(edit @tree, lookup.next_shape)
    } else {
      @tree.size(lookup.next_shape)
    }

    proof tree_grew(@slots, old @tree, @tree, @arena)
    @reserve(object, size)
  }

  if is_learning { @trails.note_transition(slot.shape, lookup.next_shape) }
}

// A deletion shows in the slot's count of them. A collection mustn't add to that count, and a slot
// has no bit to spare, so it lists the object in `stopped_learning`. That object is weak, which is
// for good, so one with no retention can't be listed there, and is spared the lookup.
inline fn Heap.is_learning(self, object: Object) -> Bool {
  proved require @is_live(object)
  claim result
    == (@slots[object.index].deletions == 0 and not @retentions.stopped_learning.has(object.index))

  slot = @slots[object.index]
  slot.deletions == 0
    and not (slot.has_retention() and @retentions.stopped_learning.has(object.index))
}

// Records that an object has gained a property, and so moved from a shape to one of its children.
fn Trails.note_transition(edit self, from: ShapeId, to: ShapeId) {
  @departures.grow_to(Int(to) + 1, Departures {})
  @departures[to] = Departures { latest: nowhere, earlier: @departures[to].latest }
  @departures[from].latest = to
}

// Returns the room to give an object that needs a new block to enter this settled shape.
fn Trails.predict_size(self, edit shapes: Tree, shape: ShapeId) -> u32 {
  proved require shapes.is_valid() and shapes.is_settled(shape)
  claim shapes.is_valid() and shapes.grew_from(old shapes) and shapes.has_fields_of(old shapes)
  claim result >= shapes.end_of(shape)

  // The two are the last to have reached each shape until they part. From there on, each is the
  // latest on its own trail.
  var fork = shape, next = @departures.get(shape) else return shapes.size(shape)
  while next.latest != nowhere and next.latest == next.earlier {
    fork = next.latest
    next = @departures[fork]
  }

  (recent, earlier) = (@end(fork, next.latest), @end(fork, next.earlier))
  shapes.settle(recent)
  shapes.settle(earlier)
  max(shapes.size(shape), min(shapes.size(recent), shapes.size(earlier)))
}

// Returns the last shape on the trail that leaves a shape by this link.
fn Trails.end(self, shape: ShapeId, link: ShapeId) -> ShapeId {
  var end = shape, next = link
  while next != nowhere {
    end = next
    next = @departures[end].latest
  }

  end
}
