# shapes
This Stet package stores the objects of a scripting language. It's for the author of an interpreter whose objects can gain and lose properties at any time, and who doesn't want to pay for a hash table in each one. An object with eight small integers takes 24 bytes here, where a `Map` takes about 250. The package can also collect the objects that a script no longer reaches.

Objects that are built alike share a *shape*, which maps their properties' names to byte offsets. Each property is kept in a *field*, which starts as narrow as its value allows, and widens when a value needs more. The other objects with that field are then *outdated*, and each *migrates* to the new layout when it's next *touched* by `get`, `set`, `delete`, `properties` or `layout`. An object that has had too many deletions leaves its shape for a private *dictionary*.

Some ways of using it take far more time or memory than you'd expect, so read [Limits](#limits) before you rely on it.

## Getting started
Add the package to your program with `stet add PATH/TO/THIS/FOLDER local/shapes`. Each example here is a whole program, and its comments show what it prints.

```stet
import local/shapes { Heap }

fn main() {
  var heap = Heap()
  (x, y) = (heap.name("x"), heap.name("y"))

  (near, far) = (heap.create(), heap.create())
  for point in [near, far] {
    // Each field takes one byte.
    heap.set(point, x, :int(3))
    heap.set(point, y, :int(4))
  }

  // Now x takes four.
  heap.set(far, x, :int(100_000))
  Console.print("{heap.is_outdated(near)}")  // true
  if heap.get(near, y) is some(:int(number)) { Console.print("{number}") }  // 4
  Console.print("{heap.is_outdated(near)}")  // false
  Console.print("{heap.shape_of(near) == heap.shape_of(far)}")  // true
}
```

For a longer tour, run `stet build demo/main.stet -o tmp/demo && tmp/demo` in this folder.

## Calls
| Call | What it does |
|-|-|
| `Heap(deletion_limit: 8)` | Makes a heap, which owns its objects, names and shapes. |
| `name(text)`, `text(name)` | Intern a text as a Name, and get the text back. |
| `find_name(text)` | Returns a text's name if it has one already, or else none. It changes nothing and keeps no memory. |
| `create()`, `free(object)`, `is_live(object)` | Make an object, free it, and ask whether it's still there. Using a freed object panics, and so does freeing a pinned one. |
| `get(object, name)` | Returns a value, or none if the property is missing. |
| `set(object, name, value)` | Stores a value. A new property goes last. |
| `delete(object, name)` | Removes a property and returns its value. The deletion that passes the limit switches the object to a private dictionary. |
| `properties(object)`, `property_count(object)` | List the properties in the order they were added, or count them. |
| `make_dictionary(object)` | Switches an object to a private dictionary at once. |
| `shape_of(object)`, `layout(object)` | Return its shape, or its fields' offsets and representations. Both are none for a dictionary. Widening doesn't change an object's Shape, but after `compact` no Shape equals one from before. |
| `collect(roots)`, `collect(roots, held_by)` | Frees the objects that can't be reached. Returns how many, and the reachable foreign ids. |
| `pin(object)`, `unpin(object)`, `is_pinned(object)` | Keep an object alive for native code. Pins count, and unpinning an object that has none panics. |
| `make_weak(object)`, `is_weak(object)` | Stop an object's properties from keeping objects alive, for good. |
| `compact()` | Lays out the live objects afresh, and gives back the memory that they don't need. |
| `is_outdated(object)`, `room(object)`, `usage()` | Show what the heap is doing. An object's *room* is the bytes that are set aside for its fields. `usage().slots` counts the slots, in use or not. |

## Computed keys
When a script computes a key, use `find_name` to read or delete by it, and `name` only to store. If a text has no name, no object has that property.

```stet
import local/shapes { Heap, Object, Value }

fn get_by_key(edit heap: Heap, object: Object, key: Str) -> Value? {
  name = try heap.find_name(key)
  heap.get(object, name)
}

fn main() {
  var heap = Heap()
  (scores, ann) = (heap.create(), heap.name("ann"))
  heap.make_dictionary(scores)
  heap.set(scores, ann, :int(7))

  if get_by_key(edit heap, scores, "ann") is some(:int(score)) { Console.print("{score}") }  // 7
  Console.print("{get_by_key(edit heap, scores, "bo") is none}")  // true
}
```

## Collecting
The heap collects when you call `collect`, and only then. A *foreign id* is your own number for something that you keep outside the heap, such as a string or a closure.

```stet
import local/shapes { Heap, Value }

fn main() {
  var heap = Heap()
  (callback, entry) = (heap.name("callback"), heap.name("entry"))
  (globals, captured, cache, stale) = (heap.create(), heap.create(), heap.create(), heap.create())

  // This is what each of your own closures holds.
  closures: List<List<Value>> = [[:object(captured)]]
  heap.set(globals, callback, :foreign(0))

  // A cache's keys come and go, so it's best as a dictionary.
  heap.make_dictionary(cache)
  heap.make_weak(cache)
  heap.pin(cache)
  heap.set(cache, entry, :object(stale))

  collection = heap.collect([:object(globals)], id => closures[id])
  Console.print("{collection.freed} {collection.foreign_ids}")  // 1 [0]
  Console.print("{heap.is_live(captured)} {heap.is_live(stale)}")  // true false
  Console.print("{heap.property_count(cache)}")  // 0
}
```

- **What's kept.** The roots and the pinned objects are reachable, and so is what a reachable object or foreign id holds. Every other object is freed, cycles included. A freed object's handle leads nowhere, and is no error.
- **Foreign ids.** `held_by` is called once for each reachable id, and for no other. Without it, they hold nothing. `foreign_ids` lists them in ascending order, so that you can drop the rest of your own. `held_by` can't use the heap. If it fails, `collect` passes that on and changes nothing.
- **Weak objects.** Their properties keep no object alive, but their foreign ids stay reachable, with all that those hold. A collection removes each property that holds a freed object, whenever that was freed. The object changes shape as after a deletion, which may outdate others, but nothing counts toward the limit. Objects that aren't weak go on holding freed handles, which `is_live` detects.

## Compacting
Freeing and collecting leave memory vacant for later objects, and only `compact` gives it back. It drops the spare and vacant room, the unused shapes and what the heap has learned about room, and narrows each field to the values that it holds now. It also shrinks the tables of dictionaries, pins and weakness to fit what's left of them. A dictionary itself is shrunk once more than half of the properties that it has had are gone.

Each object has a *slot*, at its index. Compacting gives back the slots above the highest index that a live object has, or all of them if none is live. The vacant slots below that stay, and are reused before the heap grows from its end. After a collection, they're reused lowest index first, whenever they were freed. A slot that you then free by hand goes ahead of those, the latest first. Compacting keeps that order.

## Sizes and speed
| Value | 1 byte | 2 bytes | 4 bytes | 8 bytes |
|-|-|-|-|-|
| `:nil`, `:bool(flag)` | always | | | |
| `:int(n)` | fits an i8 | an i16 | an i32 | the rest |
| `:float(x)`, less its trailing zero bytes | 0.0, 2.0 | 0.5, 10.0 | 1000.25 | 0.1 |
| `:symbol(name)`, `:object(object)` | the first 256 | the first 65,536 | the rest | an object that reuses a freed one's index |
| `:foreign(id)` | fits a u8 | a u16 | a u32 | the rest |

A field that has held two kinds of value takes one more byte, so an integer never turns into a float. An object's slot takes 16 bytes, and a vacant one takes 20. An object that's pinned or weak also takes an entry in a table.

The heap learns how much room to give. When an object needs more room to enter a shape, it gets the smaller of what the last two objects to enter that shape have grown to. So from the third on, objects that are built alike, one after another, are allocated once, and one huge object gives no other its room.

These times are for a million objects with eight small integers each. To measure them yourself, run `stet build bench/main.stet -o tmp/bench && tmp/bench`.

| | Add | Set | Get | Memory for an object |
|-|-|-|-|-|
| This package | 13 ns | 4.7 ns | 3.3 ns | 24 bytes |
| A `Map<Name, Value>` for each | 12 ns | 4.4 ns | 4.3 ns | about 250 bytes |

Migrating one of those takes 80 ns, and deleting a property 220 ns. A deletion takes time in proportion to the object's properties. A migration takes it only for the first widened field and those after it, so objects can be filled in turns or by columns, whatever their values are.

A collection or a compaction takes time in step with the heap's size, which counts its vacant slots but not those that were given back. For a collection, keeping one of the objects above takes a little longer than migrating it, and a chain of two million takes about 0.1 s.

## Limits
**Handles and capacity**
- **Nothing ties an Object, a Name or a Shape to its heap.** One from another heap can reach the wrong object or property, with no panic. Use each only with the heap that it came from.
- **A name lasts as long as its heap,** even through collecting and compacting. Look up computed keys with `find_name`, since `name` would keep every missing one.
- **A heap has a fixed capacity.** It has room for 16 GiB of fields and 4 GiB in one object, and going past either panics. It also has room for 2^32 objects and about as many names and shapes. Going past one of those stops the program, as running out of memory does.

**Shapes**
- **Each new list of names adds a shape, which stays until `compact`.** A shape takes some 200 bytes, and one that branches off from an earlier list takes about 35 more for each name before the branch. A deletion can add a shape for each property after the deleted one, and so can a weak object's loss in a collection. Call `make_dictionary` on a hash table or a weak cache, and it has none of these costs.
- **Records with many optional properties can take more memory than dictionaries, even after compacting.** With a random nine tenths of 100 names each, 100,000 of them took 814 MB, against 609 as dictionaries. Make them dictionaries, or give them all the same names in the same order, with `:nil` for what's missing.
- **Widening a field that has many after it is slow.** Widening each of 10,000 fields of one object in turn takes about a second, and each of 40,000 takes about 20. Another object can cause that too, since it widens the field for all that share it. Reading each of 100,000 properties of one object, and storing a wider number under the same name in another, takes minutes. Read them all first with `properties`, or make either object a dictionary.

**Room**
- **Two large objects in a row give their room to a small one that starts like them, until compacting.** After two with 1,000 properties, one with just the first of those gets 1,024 bytes rather than 4. Compact afterward, or give the large ones a different first property.
- **Objects that are built in turns, or one inside another, grow a step at a time,** since each looks as if it has stopped short. Where you can, finish one before you start the next.
- **Learning stops for an object once it loses a property,** by a deletion or a collection. For the rest of its life it grows a step at a time, and what it grows to isn't counted. So objects that each delete a temporary property on the way may never get their room at once. Delete it last, or keep it outside the object.
- **Vacant room serves only objects of its own size, until compacting.** A program whose objects change size over time should compact when `usage().vacant_bytes` gets large.

**Compacting and slots**
- **Compacting migrates every outdated object, so it can raise the memory in use.** A million objects of 100 small integers went from 125 MB to 1,006 after just one's fields were set to 0.1. Free such an object or make it a dictionary before you compact, and the rest stay narrow. Compacting also holds both the old layouts and the new ones while it runs.
- **One live object with a high index keeps every slot below it,** since objects never change their index. If you free a burst of objects by hand, collect before you create more, so that the new ones take the lowest slots.
- **Retired slots stay below any higher live object, and slow each collection a little.** A slot is retired for good once 65,535 objects have used it, so that no handle is ever reused. Compacting gives back only those above the highest live object, and they return when the heap grows past them. Only a new heap is rid of them.
- **Compacting doesn't give back quite everything.** The heap keeps 2 bytes for each slot that it gives back, and up to 2 more in reserve, so that a freed object's handle never reaches a later one. A program that made two million objects and kept ten holds 8 MB after compacting, where keeping the slots would take 45. After more bursts it can hold some 20 MB more, which Stet's allocator keeps for reuse.

## What's proved
`stet prove` shows that these rules hold after any calls, for objects of any size, with a shape or a dictionary. proved.stet states the main ones in terms of the calls that you'd make.

The proofs are about calls that return, on a heap's own objects and names. They don't show that a call ends or that it doesn't panic. The rules for collecting are proved for a `held_by` that looks its answers up in a table.

**Values**
- `get` returns exactly the value that was last stored, and `properties` lists the properties in the order that they were added. A float keeps its bits, except that all NaNs are one value.
- `set` and `delete` change just the property that they name, and no other object's. The only other way for a live object to lose a property is for it to be weak, as below.
- Widening, migrating, compacting and switching to a dictionary never change a value or the order.
- A text always gets the same Name, and that Name gives the text back. `find_name` returns that Name if the text has one, and none otherwise. It changes nothing and allocates nothing.

**Shapes and layouts**
- Two objects that aren't dictionaries share a shape if they have the same names in the same order, and not otherwise.
- An object becomes a dictionary on the deletion that passes its heap's limit, or by `make_dictionary`, and in no other way.
- An object isn't outdated after `get`, `set`, `delete`, `properties`, `layout` or `compact`.
- An object's fields fit in its room and never overlap, and no two objects' rooms overlap.
- The functions that choose a field's width choose the narrowest that holds its values.
- The room that an object asks for is rounded up by less than 4 bytes or a quarter, whichever is more.

**Freeing and collecting**
- A freed object's handle is never live again, even if its slot is given back and the heap grows over it.
- A collection frees every object that can't be reached, and none that can. It reports just the reachable foreign ids, ascending and each once.
- A weak object that survives loses just the properties that hold freed objects. Every other survivor, and a weak one with nothing to lose, keeps its values, order, shape and room, and isn't migrated.
- After a collection, and until an object is freed by hand, each new one takes the lowest index that has no live object and isn't retired, even if the heap is compacted in between.
- A collection brings no object nearer to becoming a dictionary. If `held_by` fails, it changes nothing at all.
- Pins count, and a pinned object stays live until its last pin is removed. Only `pin`, `unpin` and `make_weak` change a live object's pins or weakness, and they migrate nothing and change no shape.

**Compacting**
- After `compact`, the heap has no slot above its highest live object. No other call gives back a slot.
- Each live object keeps its handle, values, order, pins and weakness.
- The vacant slots that stay keep their order.

## What's only tested
`stet test --scripts` runs the tests, most of which are in test/.

Generated lists of calls are compared with a plain model, on objects of up to 40 properties. That tests that valid calls return, and these rules too:
- A heap's fields are packed, and no wider than the values that they've been given require.
- An object is outdated exactly when one of its fields has widened since it was last touched.
- A list of names keeps its Shape until `compact`, and gets a new one then.
- The counts in `usage()` and a collection's `freed` are right, and `compact` drops the vacant room and the unused shapes.
- A slot that was freed by hand since the latest collection is reused first.
- `held_by` is called once for each reachable id and for no other, and a collection is just as right when it has effects.

Other generated tests cover room, time and memory:
- Objects get the room that the rule for learning gives them, even when others lose and regain properties.
- An object doesn't pay for the fields before its first widened one.
- After compacting, a heap holds no more for a large burst of dictionaries, pins and weak objects than for a small one.
- The memory that `compact` takes depends only on what the objects hold now. The exception is that giving back slots or shrinking a table takes a copy of what stays, and up to 2 bytes for each index ever used.

Examples test the default deletion limit, the sizes of values, when a slot is retired, the reuse of freed memory, and that each misuse under [Calls](#calls) panics. Scripts run the large sizes, such as two million objects or 200,000 properties in one. They hold collecting, compacting and filling objects in turns to time limits, and measure what a compacted heap still holds.

The times and megabytes on this page were measured by hand. No test reaches the heap's capacity.
