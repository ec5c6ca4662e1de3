// Compact layouts for the objects of a scripting language, through shapes that they share.
//
// A Heap owns the objects, their shapes and their properties' names. Nothing ties an Object, a Name
// or a Shape to its heap, so use each only with the heap that it came from.
//
// This file has the public types, the heap's state, and the calls for names and usage. Each other
// job has a part in src/heap/, with its public calls first and its private steps after them:
// - objects.stet creates and frees objects, and slots.stet says what's kept for each.
// - properties.stet reads, stores, deletes and lists their properties.
// - migration.stet moves an object's fields, and learned_room.stet decides how much room it gets.
// - pins.stet has pins and weakness, collection.stet collects, and compaction.stet compacts.
// - terms.stet defines the words that the claims use.

pub module

import ./src/arena { Arena, Block, are_apart }
import ./src/cache { Lookup }
import ./src/dictionary { Dictionary }
import ./src/fields
import ./src/layouts {
  changed_only_within, holds_at, same_bytes_same_listing, size_of, stores, suits,
}
import ./src/listings { after_delete, after_set, has_no_name_twice, value_in }
import ./src/tree { ShapeId, Tree, Version, last_shape, latest, root }
import ./src/values { Encoded, decode, encode }

part src/heap/collection, src/heap/compaction, src/heap/learned_room, src/heap/migration
part src/heap/objects, src/heap/pins, src/heap/properties, src/heap/slots, src/heap/terms
part src/proofs/heap, src/proofs/marks

pub type Value = values.Value
pub type Kind = values.Kind
pub type Name = values.Name
pub type Object = values.Object
pub type Property = values.Property
pub type Field = tree.Field
pub type Representation = fields.Representation
pub type Width = fields.Width

// Stands for a list of names in order. It stays the same when a field is widened. A Shape from
// before a `compact` equals none from after it, so a cache that's keyed by shape just misses.
pub type Shape { id: ShapeId, compactions: Size }

pub Shape is Equal

pub data Usage {
  objects: Size,
  dictionaries: Size,  // How many of the objects have one.
  slots: Size,         // In use or not. Only compacting lowers this.
  shapes: Size,        // This counts the empty shape, and those that objects only passed through.
  field_bytes: Size,   // The room that objects have, whether or not their fields fill it.
  vacant_bytes: Size,  // The room that they've left behind, which waits for another object.
}

pub data Collection {
  freed: Size,             // How many objects were freed.
  foreign_ids: List<u64>,  // The reachable ones, ascending and each once.
}

// How many deletions an object may have in its life and still keep a shape.
pub const default_deletion_limit: u8 = 8

type PrivateDictionary { owner: Object, dictionary: Dictionary }

pub type Heap {
  deletion_limit: u8,
  names: Map<Text, Name> = Map(),
  slots: List<Slot> = [],
  vacant_slots: List<u32> = [],  // The last is reused first.
  // The generation of each slot that `compact` has given back, from the highest index down to the
  // one after the last slot. If those started over at 0, their old handles would be live again.
  trimmed_generations: List<u16> = [],
  tree: Tree,
  trails: Trails = Trails {},
  arena: Arena,
  dictionaries: List<PrivateDictionary> = [],
  retentions: Retentions = Retentions {},
  object_count: Size = 0,
  compactions: Size = 0,
}
  claim @tree.is_valid() and @arena.is_valid() and @slots.size <= 1 << 32
  claim are_sound(@slots, @tree, @arena)
  claim are_paired(@slots, @dictionaries)
  claim are_vacant(@slots, @vacant_slots)
  claim every i, entry in @names.entry_list() { entry.value.index == i }
  claim every i in 0..@slots.size {
    @slots[i].shape <= vacant and @slots[i].deletions <= @deletion_limit
  }
  // Only a live, weak object is listed as having stopped learning, so no later one inherits that.
  claim every index: u32 {
    if @retentions.stopped_learning.has(index) {
      index < @slots.size
        and @slots[index].has_retention()
        and @retentions.entries.get(index)?.is_weak == true
    }
  }
  // No call forgets a name or renumbers one. `name` only adds them, and `dictionary` lends a place.
  claim every method except [name, dictionary] { identical(@names, old @names) }
  // Only compacting gives back slots.
  claim every pub method except [compact] { @slots.size >= old @slots.size }
  // Only freeing by hand upsets the order that a collection leaves the vacant slots in.
  claim every method except [free, dictionary] {
    if (old self).reuses_lowest_first() { @reuses_lowest_first() }
  }

pub fn Heap.new(deletion_limit: u8 = default_deletion_limit) -> Heap {
  claim result.deletion_limit == deletion_limit
  claim every object: Object { result.contents(object) is none }

  Heap { deletion_limit, tree: Tree(), arena: Arena() }
}

// Returns the one Name for this text, which lasts as long as the heap. Do it once for each name in
// a script, and not at each access.
pub fn Heap.name(edit self, text: Str) -> Name {
  claim @text(result) == text
  claim if (old @names).get(text) is some(known) { result == known }
  claim (old @names).entry_list().is_prefix_of(@names.entry_list())
  claim identical(self, Heap { ..old self, names: @names })

  next = values.name_at(u32.of(@names.size) else out_of_memory())
  @names.get_or_insert(text, next)
}

// Returns a text's Name only if it has one already. Use it to read or delete by a computed key,
// since it keeps no memory, and no object has a property whose text has no Name.
pub fn Heap.find_name(self, text: Str) -> Name? {
  claim every name: Name { (result == name) == @has_name(text, name) }
  claim never allocates

  @names.get(text)
}

pub fn Heap.text(self, name: Name) -> Str { @names.key_at(name.index) }

// Returns the bytes that are set aside for an object's fields, which is 0 for a dictionary.
pub fn Heap.room(self, object: Object) -> Size { @slot(object).block().room() }

pub fn Heap.usage(self) -> Usage {
  Usage {
    objects: @object_count,
    dictionaries: @dictionaries.size,
    slots: @slots.size,
    shapes: @tree.shape_count(),
    field_bytes: @arena.bytes.size - @arena.vacant_bytes,
    vacant_bytes: @arena.vacant_bytes,
  }
}
