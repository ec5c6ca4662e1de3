// Compares the package, as its users see it, with plain lists of names and values. The model is
// written from SPEC.md, README.md and NOTES.md, and calls none of the package's code.

import random
import shapes { Heap, Name, Object, Shape, Value }

// Picks one of a world's names.
pub type Key = u8

// Picks a value that a collection might follow, which a generated Value seldom is.
pub type Reference = live(u8) | freed(u8) | foreign(u8)

const foreign_id_count = 6

fn foreign_id(pick: u8) -> u64 { pick % foreign_id_count }

// A step's first number picks one of the objects.
pub type Step =
  | create
  | set(u8, Key, Value)
  | fill(u8, Key, Value)  // Sets each name up to this one.
  | clone(u8)
  | get(u8, Key)
  | list(u8)
  | layout(u8)
  | delete(u8, Key)
  | make_dictionary(u8)
  | free(u8)
  | compact
  | pin(u8)
  | unpin(u8)
  | make_weak(u8)
  | link(u8, Key, Reference)
  | hold(u8, Reference)  // Gives a value to a foreign id, which the number picks.
  | collect(List<Reference>)

pub type DeletionLimit = u8 where it <= 4

pub data Plain {
  object: Object,
  properties: List<(Name, Value)> = [],
  deletions: Int = 0,
  is_dictionary: Bool = false,
  pins: Int = 0,
  is_weak: Bool = false,
  // Whether one of its fields has widened since it was last touched.
  is_outdated: Bool = false,
}

// What a field needs for all the values that it has been given.
type Need { first_kind: Text, is_mixed: Bool, width: Int }

fn Plain.names(self) -> List<Name> { @properties.map(((name, _)) => name) }

pub type World {
  pub heap: Heap,
  deletion_limit: Int,
  names: List<Name>,
  pub readonly objects: List<Plain> = [],
  pub readonly freed: List<Object> = [],
  pub readonly slot_count: Int = 0,
  // The vacant indexes that were freed by hand since the last collection, in that order.
  freed_by_hand: List<u32> = [],
  held_by: Map<u64, List<Value>> = Map(),
  // A field is known by the names that lead up to it and include its own.
  fields: Map<List<Name>, Need> = Map(),
  // The shape that each list of names has had since the last compaction, and those from before it.
  shapes: Map<List<Name>, Shape> = Map(),
  dropped_shapes: List<Shape> = [],
}

// Unlike `==`, this tells 0.0 from -0.0, and finds a NaN the same as itself.
fn is_same(a: Value?, b: Value?) -> Bool {
  if a is some(:float(x)) and b is some(:float(y)) { x.bits() == y.bits() } else { a == b }
}

// Returns a value's kind, and the bytes that README.md says it needs.
fn needs(value: Value) -> (Str, Int) {
  (kind, fits) = match value {
    :nil => ("nil", [true; 3])
    :bool(_) => ("bool", [true; 3])
    :int(n) => ("int", [i8.of(n) is not none, i16.of(n) is not none, i32.of(n) is not none])
    :float(x) => ("float", [x.bits() <<% 8 == 0, x.bits() <<% 16 == 0, x.bits() <<% 32 == 0])
    :symbol(name) => ("symbol", fits_unsigned(name.index))
    :object(object) =>
      ("object", if object.generation == 0 { fits_unsigned(object.index) } else { [false; 3] })
    :foreign(id) => ("foreign", fits_unsigned(id))
  }

  (kind, 1 << (fits.find(true) else 3))
}

fn fits_unsigned(n: u64) -> [Bool; 3] { [n < 1 << 8, n < 1 << 16, n < 1 << 32] }

// Returns the position of the object that a step's number picks.
fn World.at(self, pick: u8) -> Int { Int(pick) % @objects.size }

fn World.name(self, key: Key) -> Name { @names[Int(key) % @names.size] }

fn World.value(self, reference: Reference) -> Value {
  match reference {
    :live(pick) => :object(@objects[@at(pick)].object)
    :freed(_) if @freed.is_empty() => :nil
    :freed(pick) => :object(@freed[Int(pick) % @freed.size])
    :foreign(pick) => :foreign(foreign_id(pick))
  }
}

fn World.run(edit self, step: Step) {
  if @objects.is_empty() { @create() }
  match step {
    :create => @create()
    :set(pick, key, value) => @set(@at(pick), @name(key), value)
    :fill(pick, last, value) => @fill(@at(pick), last, value)
    :clone(pick) => @clone(@at(pick))
    :get(pick, key) => @check_get(@at(pick), @name(key))
    :list(pick) => @check_object(@at(pick))
    :layout(pick) => @check_layout(@at(pick))
    :delete(pick, key) => @delete(@at(pick), @name(key))
    :make_dictionary(pick) => @make_dictionary(@at(pick))
    :free(pick) => @free(@objects[@at(pick)].object)
    :compact => @compact()
    :pin(pick) => @pin(@at(pick))
    :unpin(pick) => @unpin_if_pinned(@at(pick))
    :make_weak(pick) => @make_weak(@at(pick))
    :link(pick, key, held) => @set(@at(pick), @name(key), @value(held))
    :hold(pick, held) => @hold(foreign_id(pick), @value(held))
    :collect(roots) => @collect(roots.map(root => @value(root)))
  }
}

pub fn World.is_in_use(self, index: Int) -> Bool {
  @objects.any(plain => plain.object.index == index)
}

// No run here is long enough to retire an index.
pub fn World.create(edit self) {
  var lowest = 0
  while @is_in_use(lowest) { lowest += 1 }

  object = @heap.create()
  expect object.index == (@freed_by_hand.pop() else u32(lowest))
  expect object.generation == @freed.count(earlier => earlier.index == object.index)
  if object.index == @slot_count { @slot_count += 1 }
  @objects.push(Plain { object })
}

pub fn World.free(edit self, object: Object) {
  at = @objects.find_where(plain => plain.object == object) else panic("it isn't live")
  for _ in 0..@objects.remove(at).pins { @heap.unpin(object) }
  @heap.free(object)
  @freed.push(object)
  @freed_by_hand.push(object.index)
}

fn World.set(edit self, at: Int, name: Name, value: Value) {
  edit plain = @objects[at]
  @heap.set(plain.object, name, value)
  plain.is_outdated = false

  position = plain.names().find(name) else plain.properties.size
  if position == plain.properties.size { plain.properties.push((name, value)) }
  plain.properties[position] = (name, value)
  @note_given(at, position)
}

fn World.fill(edit self, at: Int, last: Key, value: Value) {
  for key in 0..=Int(last) % @names.size { @set(at, @names[key], value) }
}

fn World.clone(edit self, at: Int) {
  properties = @objects[at].properties
  @create()
  for (name, value) in properties { @set(@objects.size - 1, name, value) }
}

fn World.delete(edit self, at: Int, name: Name) {
  edit plain = @objects[at]
  found = @heap.delete(plain.object, name)
  plain.is_outdated = false
  position = plain.names().find(name) else {
    expect found is none
    return
  }

  expect is_same(found, plain.properties.remove(position).1)
  plain.deletions += 1
  if plain.deletions > @deletion_limit { plain.is_dictionary = true }
  for later in position..@objects[at].properties.size { @note_given(at, later) }
}

fn World.make_dictionary(edit self, at: Int) {
  edit plain = @objects[at]
  @heap.make_dictionary(plain.object)
  plain.is_dictionary = true
  plain.is_outdated = false
}

fn World.pin(edit self, at: Int) {
  edit plain = @objects[at]
  @heap.pin(plain.object)
  plain.pins += 1
}

fn World.unpin_if_pinned(edit self, at: Int) {
  edit plain = @objects[at]
  if plain.pins == 0 { return }
  @heap.unpin(plain.object)
  plain.pins -= 1
}

fn World.make_weak(edit self, at: Int) {
  edit plain = @objects[at]
  @heap.make_weak(plain.object)
  plain.is_weak = true
}

fn World.hold(edit self, id: u64, value: Value) { @held_by.get_or_insert(id, []).push(value) }

fn World.compact(edit self) {
  @heap.compact()
  @slot_count = @objects.map(plain => Int(plain.object.index) + 1).max() else 0
  @freed_by_hand.retain(index => index < @slot_count)
  @fields.clear()
  @dropped_shapes.extend(@shapes.values())
  @shapes.clear()
  for at in 0..@objects.size {
    for position in 0..@objects[at].properties.size { @note_given(at, position) }
  }

  for edit plain in @objects { plain.is_outdated = false }
  expect @heap.usage().vacant_bytes == 0 and @heap.usage().shapes == @fields.size + 1
}

// Returns the reachable objects and foreign ids, by adding what they hold until nothing is new.
fn World.reachable(self, roots: [Value]) -> List<Value> {
  var reached = List<Value>()
  loop {
    var found = copy roots
    for plain in @objects {
      if plain.pins > 0 { found.push(:object(plain.object)) }
      if not reached.has(:object(plain.object)) { continue }
      for (_, value) in plain.properties {
        if not (plain.is_weak and value is :object(_)) { found.push(value) }
      }
    }

    for id, held in @held_by {
      if reached.has(:foreign(id)) { found.extend(held) }
    }

    size = reached.size
    for value in found {
      if value is :object(_) | :foreign(_) { reached.push_unique(value) }
    }

    if reached.size == size { return reached }
  }
}

fn World.collect(edit self, roots: [Value]) {
  reached = @reachable(roots)
  ids = reached.filter_map(value => if value is :foreign(id) { some(id) } else { none }).sorted()
  garbage = @objects.map(plain => plain.object).filter(object => not reached.has(:object(object)))
  @objects.retain(plain => not garbage.has(plain.object))
  @freed.extend(garbage)
  @freed_by_hand.clear()
  rooms = @objects.map(plain => @heap.room(plain.object))

  var asked = List<u64>()
  collection = @heap.collect(roots, id => {
    asked.push(id)
    @held_by.get(id) else []
  })

  expect collection.freed == garbage.size and collection.foreign_ids == ids
  expect asked.sorted() == ids
  for at in List.filled_by(@objects.size, i => i).sorted_by(i => @objects[i].object.index) {
    if not @lose_freed_values(at) { expect @heap.room(@objects[at].object) == rooms[at] }
  }
}

// Returns whether the object lost any.
fn World.lose_freed_values(edit self, at: Int) -> Bool {
  live = @objects.map(plain => Value.object(plain.object))
  edit plain = @objects[at]
  kept = plain.properties.filter(((_, value)) => value is not :object(_) or live.has(value))
  if not plain.is_weak or kept.size == plain.properties.size { return false }

  plain.properties = kept
  plain.is_outdated = false
  for position in 0..kept.size { @note_given(at, position) }
  true
}

fn World.note_given(edit self, at: Int, position: Int) {
  plain = @objects[at]
  if plain.is_dictionary { return }
  path = copy plain.names()[..=position]
  (kind, width) = needs(plain.properties[position].1)
  edit need = @fields.get_or_insert(path, Need { first_kind: kind, is_mixed: false, width })
  is_mixed = need.is_mixed or kind != need.first_kind
  if is_mixed == need.is_mixed and width <= need.width { return }

  need.is_mixed = is_mixed
  need.width = max(need.width, width)
  for other_at, edit other in @objects {
    has_field = not other.is_dictionary and other.names().first_items(path.size) == path
    if has_field and other_at != at { other.is_outdated = true }
  }
}

fn World.check_get(edit self, at: Int, name: Name) {
  plain = @objects[at]
  expected = plain.names().find(name).map(position => plain.properties[position].1)
  expect is_same(@heap.get(plain.object, name), expected)
  @objects[at].is_outdated = false
}

fn World.check_object(edit self, at: Int) {
  plain = @objects[at]
  found = @heap.properties(plain.object)
  @objects[at].is_outdated = false
  expect not @heap.is_outdated(plain.object)
  expect found.map(property => property.name) == plain.names()
  for i, (_, value) in plain.properties { expect is_same(found[i].value, value) }
  @check_layout(at)
}

fn World.check_layout(edit self, at: Int) {
  @objects[at].is_outdated = false
  plain = @objects[at]
  layout = @heap.layout(plain.object) else {
    expect plain.is_dictionary
    return
  }

  // The fields are packed, and each is exactly as wide as what it has been given requires.
  expect layout.map(field => field.name) == plain.names()
  var offset = 0
  for i, field in layout {
    need = @fields[plain.names()[..=i]]
    expect field.offset == offset
    expect field.representation.width.bytes == need.width
    expect (field.representation.kind is none) == need.is_mixed
    offset += need.width + Int(need.is_mixed)
  }

  expect offset <= @heap.room(plain.object)
}

// Compares all that can be seen without touching an object, so outdated ones stay that way.
fn World.check_heap(edit self) {
  expect @objects.all(plain => @heap.is_live(plain.object))
  expect @objects.all(plain => @heap.is_outdated(plain.object) == plain.is_outdated)
  expect @objects.all(plain => @heap.is_pinned(plain.object) == (plain.pins > 0))
  expect @objects.all(plain => @heap.is_weak(plain.object) == plain.is_weak)
  expect not @freed.any(object => @heap.is_live(object))
  usage = @heap.usage()
  expect usage.objects == @objects.size and usage.slots == @slot_count
  expect usage.dictionaries == @objects.count(plain => plain.is_dictionary)
  expect usage.field_bytes == @objects.sum(plain => @heap.room(plain.object))
  @check_sharing()
}

fn World.check_sharing(edit self) {
  for one in @objects {
    expect @heap.property_count(one.object) == one.properties.size
    expect (@heap.shape_of(one.object) is none) == one.is_dictionary
    shape = @heap.shape_of(one.object) else continue
    first_seen = @shapes.get_or_insert(one.names(), shape)
    expect shape == first_seen and not @dropped_shapes.has(shape)
    for other in @objects {
      is_shared = @heap.shape_of(one.object) == @heap.shape_of(other.object)
      expect is_shared == (not other.is_dictionary and one.names() == other.names())
    }
  }
}

pub fn world_after(deletion_limit: u8, name_count: Int, steps: [Step]) -> World {
  var heap = Heap(deletion_limit)
  names = List.filled_by(name_count, i => heap.name("p{i}"))
  var world = World { heap, deletion_limit, names }
  for step in steps {
    world.run(step)
    world.check_heap()
  }

  world
}

fn check_run(deletion_limit: u8, name_count: Int, steps: [Step]) {
  var world = world_after(deletion_limit, name_count, steps)
  for at in 0..world.objects.size { world.check_object(at) }
}

// With few names, objects often share a shape or the start of one.
test "a heap behaves like plain lists of properties" (limit: DeletionLimit, steps: List<Step>) {
  check_run(limit, 5, steps)
}

test "it does with many names too" (limit: DeletionLimit, steps: List<Step>) {
  check_run(limit, 40, steps)
}

// Generated values soon make every field as wide as it can be. These are mostly small, so fields go
// on widening a step at a time, while objects of many ages wait to migrate.
test "it still does in a long run of slow widenings" (limit: DeletionLimit, seed: u64) {
  var rng = random.new(seed)
  check_run(limit, 5, List.filled_by(150, _ => random_step(edit rng)))
}

// These objects start with up to 40 fields, so a migration moves many and leaves many alone.
test "it still does when wide objects widen slowly" (limit: DeletionLimit, seed: u64) {
  var rng = random.new(seed)
  steps = List.filled_by(60, i => {
    (pick, key) = (u8(rng.below(256)), u8(rng.below(40)))
    match if i == 0 { 0 } else { rng.below(20) } {
      0 => Step.fill(pick, key, :int(rng.below(100)))
      1..=2 => :clone(pick)
      3..=4 => :get(pick, key)
      5 => :layout(pick)
      6 => :delete(pick, key)
      7..=9 => random_step(edit rng)
      else => :set(pick, key, random_value(edit rng))
    }
  })

  check_run(limit, 40, steps)
}

// Generated steps seldom build much before they collect it. These build tangled heaps first.
test "it still does when tangled heaps are collected" (limit: DeletionLimit, seed: u64) {
  var rng = random.new(seed)
  steps = List.filled_by(120, _ => {
    (pick, key) = (u8(rng.below(256)), u8(rng.below(5)))
    match rng.below(30) {
      0..=3 => Step.create
      4 => :clone(pick)
      5..=14 => :link(pick, key, random_reference(edit rng))
      15..=16 => :hold(pick, random_reference(edit rng))
      17..=18 => :make_weak(pick)
      19 => :pin(pick)
      20 => :unpin(pick)
      21 if rng.below(2) == 0 => :make_dictionary(pick)
      21 => :compact
      22..=23 => :collect(List.filled_by(rng.below(5), _ => random_reference(edit rng)))
      else => random_step(edit rng)
    }
  })

  check_run(limit, 5, steps)
}

fn random_step(edit rng: random.Rng) -> Step {
  pick = u8(rng.below(256))
  key = u8(min(rng.below(5), rng.below(5)))
  match rng.below(20) {
    0..=1 => :create
    2..=4 => :get(pick, key)
    5 => :list(pick)
    6..=8 => :delete(pick, key)
    9 => :free(pick)
    10 if rng.below(8) == 0 => :compact
    11 => :layout(pick)
    else => :set(pick, key, random_value(edit rng))
  }
}

fn random_reference(edit rng: random.Rng) -> Reference {
  pick = u8(rng.below(256))
  match rng.below(8) {
    0 => :freed(pick)
    1..=2 => :foreign(pick)
    else => :live(pick)
  }
}

fn random_value(edit rng: random.Rng) -> Value {
  match rng.below(40) {
    0 => :nil
    1 => :float(F64(rng.below(100)) / 10.0)
    2 => :int(-rng.below(1 << 40))
    3..=4 => :int(rng.below(1 << 30))
    5..=8 => :int(-rng.below(1 << 15))
    else => :int(rng.below(256) - 128)
  }
}
