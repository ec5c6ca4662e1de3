// Tests learned room, which is rule 6 in NOTES.md: objects that are built alike get their room at
// once, and one huge object doesn't make later ones huge.

import random
import shapes { Heap, Name, Object, Value, default_deletion_limit }
import ./helpers { build, create_many, fill, put, remove }

// Fills an object, and returns the room that it had after its first property.
fn first_room(edit heap: Heap, object: Object, count: Int, value: Value = :int(1)) -> Int {
  fill(edit heap, object, 1, value)
  room = heap.room(object)
  fill(edit heap, object, count, value)
  room
}

// Builds objects with these numbers of properties, one after another, and returns their first
// rooms. It frees each, so that only what the heap has learned from them is left.
fn first_rooms(edit heap: Heap, counts: [Int], value: Value = :int(1)) -> List<Int> {
  counts.map(count => {
    object = heap.create()
    room = first_room(edit heap, object, count, value)
    heap.free(object)
    room
  })
}

test "once two objects have grown alike, later ones get their room at once" {
  var heap = Heap()
  expect first_rooms(edit heap, [20, 20, 20, 20]) == [4, 4, 20, 20]
}

test "compacting forgets what was learned" {
  var heap = Heap()
  for object in create_many(edit heap, 2) { fill(edit heap, object, 20) }
  heap.compact()
  expect first_rooms(edit heap, [20, 20, 20]) == [4, 4, 20]
}

test "the room follows a widening" {
  var heap = Heap()
  _ = first_rooms(edit heap, [8, 8, 8])
  _ = first_rooms(edit heap, [8], :int(100_000))
  expect first_rooms(edit heap, [8]) == [32]
}

test "the room counts a widening that came after the objects that it's learned from" {
  var heap = Heap()
  short = build(edit heap, [("p0", 1)])
  _ = first_rooms(edit heap, [12, 8])
  put(edit heap, short, "p0", :int(1 << 40))

  // The smaller of those two would now take 15 bytes.
  expect first_rooms(edit heap, [8]) == [16]
}

test "one huge object doesn't make later ones huge" {
  var heap = Heap()
  expect first_rooms(edit heap, [1000, 8, 8, 1000, 8, 8]) == [4, 4, 8, 8, 8, 8]
}

test "a huge object is forgotten once smaller ones have followed it" {
  var heap = Heap()
  _ = first_rooms(edit heap, [1000, 8, 8, 8, 1000, 1])
  object = heap.create()
  fill(edit heap, object, 8)
  expect heap.room(object) == 8
}

test "when objects get smaller, only the first of them gets too much room" {
  var heap = Heap()
  expect first_rooms(edit heap, [64, 64, 64, 8, 8]) == [4, 4, 64, 64, 8]
}

test "two large objects in a row give their room to a small one, until compacting" {
  var heap = Heap()
  objects = [1000, 1000, 1, 1, 1, 8].map(count => {
    object = heap.create()
    fill(edit heap, object, count)
    object
  })

  expect objects.map(object => heap.room(object)) == [1024, 1024, 1024, 4, 4, 1024]
  heap.compact()
  expect objects.map(object => heap.room(object)) == [1024, 1024, 4, 4, 4, 8]
}

test "objects that start differently learn apart, even when they're built in turns" {
  var heap = Heap(), rooms = (0, 0)
  for _ in 0..3 {
    (large, small) = (build(edit heap, [("a", 1)]), build(edit heap, [("b", 1)]))
    rooms = (heap.room(large), heap.room(small))
    for i in 1..24 {
      put(edit heap, large, "p{i}", :nil)
      if i < 8 { put(edit heap, small, "p{i}", :nil) }
    }
  }

  expect rooms == (24, 8)
}

test "a huge object that's emptied by deleting and then refilled gives the next one no room" {
  var heap = Heap(deletion_limit: 255)
  names = List.filled_by(100, i => heap.name("p{i}"))
  (huge, small) = (heap.create(), heap.create())
  for name in names { heap.set(huge, name, :float(0.1)) }
  for name in names { heap.delete(huge, name) }
  for name in names { heap.set(huge, name, :float(0.1)) }
  heap.set(small, names[0], :float(0.1))
  expect heap.room(small) == 8
}

// Returns a weak object that has had one property, and lost it.
fn emptied_object(edit heap: Heap, is_by_collecting: Bool) -> Object {
  (object, temporary) = (heap.create(), heap.name("temporary"))
  heap.make_weak(object)
  heap.set(object, temporary, :object(heap.create()))
  if is_by_collecting { heap.collect([:object(object)]) } else { heap.delete(object, temporary) }
  object
}

test "an object that has lost a property grows in steps, and nothing more is learned from it" {
  var heap = Heap()
  is_by_collecting = each(false, true)
  for expected in [4, 4, 20, 20] {
    for _ in 0..3 {
      loser = emptied_object(edit heap, is_by_collecting)
      expect first_room(edit heap, loser, 20) <= 8
    }

    object = heap.create()
    expect first_room(edit heap, object, 20) == expected
  }
}

test "an object that has lost a property still grows in steps after a pin and a compaction" {
  var heap = Heap()
  loser = emptied_object(edit heap, each(false, true))
  heap.pin(loser)
  heap.unpin(loser)
  heap.compact()
  expect create_many(edit heap, 3).map(object => first_room(edit heap, object, 20)) == [4, 4, 20]
  expect first_room(edit heap, loser, 1) == 4
}

test "objects that lose nothing get their room at once, even weak ones in a loser's slot" {
  var heap = Heap()
  is_by_collecting = each(false, true)
  for expected in [4, 4, 20, 20] {
    loser = emptied_object(edit heap, is_by_collecting)
    heap.free(loser)
    object = heap.create()
    expect object.index == loser.index

    heap.make_weak(object)
    heap.collect([:object(object)])
    expect remove(edit heap, object, "p0") is none
    expect first_room(edit heap, object, 20) == expected
  }
}

// The rest try generated histories.

const name_count = 200

// An object that's being given the names from `next` on.
type Builder { object: Object, next: Int }

type World { heap: Heap, names: List<Name>, builders: List<Builder> = [], rng: random.Rng }

fn World.new(seed: u64, deletion_limit: u8 = default_deletion_limit) -> World {
  var heap = Heap(deletion_limit)
  names = List.filled_by(name_count, i => heap.name("p{i}"))
  World { heap, names, rng: random.new(seed) }
}

// Objects start in one of two ways, so that they often compete for what's learned.
fn World.start(edit self) {
  @builders.push(Builder { object: @heap.create(), next: @rng.below(2) })
}

fn World.add(edit self, at: Int, value: Value) {
  edit builder = @builders[at]
  @heap.set(builder.object, @names[builder.next], value)
  builder.next += 1
}

// The integers take 1, 2, 4 or 8 bytes.
fn World.any_value(edit self) -> Value {
  if @rng.below(10) == 0 { :nil } else { :int(1 << [0, 0, 0, 10, 20, 40][@rng.below(6)]) }
}

// Builds objects in turns, and deletes from them, frees them and compacts along the way.
fn World.run_any_history(edit self) {
  for _ in 0..@rng.below(150) {
    if @builders.is_empty() or @rng.below(10) == 0 { @start() }
    at = @rng.below(@builders.size)
    match @rng.below(50) {
      0..=2 => @heap.delete(@builders[at].object, @names[@rng.below(8)])
      3..=5 => @heap.free(@builders.remove(at).object)
      6 => @heap.compact()
      else => {
        value = @any_value()
        @add(at, value)
      }
    }
  }
}

// The room that README.md allows an object whose fields take this many bytes.
fn is_snug(room: Int, size: Int) -> Bool { size <= room < size + max(4, size / 4) }

test "after any history, the third of several objects built alike gets its room at once" (
  seed: u64,
) {
  var world = World(seed)
  world.run_any_history()
  values = List.filled_by(1 + world.rng.below(40), _ => world.any_value())
  for earlier in 0..5 {
    object = world.heap.create()
    rooms = List.filled_by(values.size, i => {
      world.heap.set(object, world.names[i], values[i])
      world.heap.room(object)
    })

    if earlier >= 2 {
      layout = world.heap.layout(object) else panic("it has no shape")
      size = layout.sum(field => field.representation.size())
      expect rooms.all(room => room == rooms[0]) and is_snug(rooms[0], size)
    }
  }
}

// Every field here takes one byte, so an object needs as many bytes as it has properties.
test "one huge object gives no other its room, however they take turns" (seed: u64) {
  var world = World(seed), largest_other = 0
  huge = world.rng.below(4)
  for _ in 0..300 {
    if world.builders.size <= huge or world.rng.below(25) == 0 { world.start() }
    at = if world.rng.below(2) == 0 {
      world.builders.size - 1
    } else {
      world.rng.below(world.builders.size)
    }

    limit = if at == huge { name_count } else { 2 + at * 7 % 13 }
    for _ in 0..1 + world.rng.below(if at == huge { 80 } else { 4 }) {
      if world.builders[at].next < limit { world.add(at, :int(1)) }
    }

    if at != huge {
      object = world.builders[at].object
      largest_other = max(largest_other, world.heap.property_count(object))
      expect world.heap.room(object) < largest_other + max(4, largest_other / 4)
    }
  }
}

// Has an object lose some of its properties, in one of the ways that it can.
fn World.lose_some(edit self, object: Object) {
  names = @heap.properties(object).map(property => property.name)
  lost = match @rng.below(4) {
    0 => names.first_items(1)
    1 => names.last_items(1)
    else => names[min(@rng.below(4), names.size)..]
  }

  if @rng.below(2) == 0 {
    for name in lost.reversed() { @heap.delete(object, name) }
  } else {
    @heap.make_weak(object)
    for name in lost { @heap.set(object, name, :object(@heap.create())) }
    @heap.collect(@builders.map(builder => Value.object(builder.object)))
  }
}

// The small objects have up to 4 fields, and no field takes more than 9 bytes.
test "one huge object gives no other its room, whatever it loses and regains" (seed: u64) {
  var world = World(seed, deletion_limit: 255)
  world.start()
  huge = world.builders[0].object
  for _ in 0..40 {
    match world.rng.below(16) {
      0..=3 => for name in world.names[world.rng.below(2)..60] {
        world.heap.set(huge, name, :int(1))
      }
      4..=6 => world.lose_some(huge)
      7 => world.lose_some(world.builders[world.rng.below(world.builders.size)].object)
      8 if world.rng.below(4) == 0 => world.heap.compact()
      8 => if world.heap.is_pinned(huge) { world.heap.unpin(huge) } else { world.heap.pin(huge) }
      else => {
        if world.builders.size == 1 or world.rng.below(2) == 0 { world.start() }
        at = 1 + world.rng.below(world.builders.size - 1)
        for _ in 0..1 + world.rng.below(3) {
          if world.builders[at].next < 4 { world.add(at, :int(1)) }
        }
      }
    }

    expect world.builders[1..].all(small => world.heap.room(small.object) <= 40)
  }
}

test "an object's first room is for the smaller of the two before it" (counts: List<u8>) {
  var world = World(0), sizes = List.filled(2, 1)
  for count in counts {
    (object, size) = (world.heap.create(), 1 + Int(count) % 70)
    world.heap.set(object, world.names[0], :int(1))
    expect is_snug(world.heap.room(object), min(sizes[sizes.size - 1], sizes[sizes.size - 2]))
    for name in world.names[1..size] { world.heap.set(object, name, :int(1)) }
    sizes.push(size)
  }
}

// Objects of very different sizes follow one another, and some part ways after a few properties.
// Every field takes one byte.
test "whenever an object needs room, it's for the smaller of the last two that started like it" (
  seed: u64,
) {
  var world = World(seed), built = List<List<Name>>()
  for _ in 0..30 {
    size = 1 + world.rng.below([2, 12, 12, 70][world.rng.below(4)])
    (fork, skipped) = (world.rng.below(8), world.rng.below(3) / 2)
    names = List.filled_by(size, i => world.names[if i < fork { i } else { i + skipped }])
    object = world.heap.create()
    for count in 1..=size {
      before = world.heap.room(object)
      world.heap.set(object, names[count - 1], :int(1))
      if count <= before {
        expect world.heap.room(object) == before
        continue
      }

      alike = built.filter(other => other.first_items(count) == names[..count])
      expected = if alike is [.., earlier, last] { min(earlier.size, last.size) } else { count }
      expect is_snug(world.heap.room(object), expected)
    }

    built.push(names)
  }
}
