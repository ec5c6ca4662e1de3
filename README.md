# shapes
A Stet package that gives the objects of a scripting language compact fixed layouts. Objects that are built alike share a *shape*, which maps their properties' names to byte offsets. A field starts as narrow as its value allows, and widens when a value needs more. The other objects with that field are then *outdated*, and each migrates when it's next touched.

Add it to a program with `stet add PATH/TO/THIS/FOLDER local/shapes`, and then:

```stet
import local/shapes { Heap }

fn main() {
  var heap = Heap()
  (x, y) = (heap.name("x"), heap.name("y"))

  (near, far) = (heap.create(), heap.create())
  for point in [near, far] {
    heap.set(point, x, :int(3))  // Each field takes one byte.
    heap.set(point, y, :int(4))
  }

  heap.set(far, x, :int(100_000))  // Now x takes four.
  Console.print("{heap.is_outdated(near)}")  // true
  if heap.get(near, y) is some(:int(number)) { Console.print("{number}") }  // 4
  Console.print("{heap.is_outdated(near)}")  // false
  Console.print("{heap.shape_of(near) == heap.shape_of(far)}")  // true
}
```

demo/main.stet is a longer tour. Build and run it with `stet build demo/main.stet -o tmp/demo && tmp/demo`.

## Calls
| Call | What it does |
|-|-|
| `Heap(deletion_limit: 8)` | Makes a heap. Use its Objects, Names and Shapes with no other. |
| `name(text)`, `text(name)` | Intern a text, and get it back. A name lasts as long as the heap. |
| `find_name(text)` | Returns a text's name if it has one already, or else none. It changes nothing and keeps no memory. |
| `create()`, `free(object)`, `is_live(object)` | Manage objects. Using a freed object panics, and so does freeing a pinned one. |
| `collect(roots)`, `collect(roots, held_by)` | Frees the objects that can't be reached. Returns how many, and the reachable foreign ids. |
| `pin(object)`, `unpin(object)`, `is_pinned(object)` | Keep an object alive for native code. Pins count, and unpinning an object that has none panics. |
| `make_weak(object)`, `is_weak(object)` | Stop an object's properties from keeping objects alive, for good. |
| `get(object, name)` | Returns a value, or none if the property is missing. |
| `set(object, name, value)` | Stores a value. A new property goes last. |
| `delete(object, name)` | Removes a property and returns its value. The deletion that passes the limit switches the object to a private dictionary. |
| `properties(object)`, `property_count(object)` | List the properties in the order they were added, or count them. |
| `make_dictionary(object)` | Switches an object to a private dictionary at once. |
| `shape_of(object)`, `layout(object)` | Return its shape, or its fields' offsets and representations. Both are none for a dictionary. |
| `is_outdated(object)`, `room(object)`, `usage()` | Show what the heap is doing. `usage().slots` counts the slots, in use or not. |
| `compact()` | Gives back spare room, unused shapes and the slots above the highest live object. It also shrinks dictionaries and the tables of pins and weakness, and narrows fields to what they hold now. |

## Computed keys
Use `find_name` to read or delete by a key that a script computes, and `name` only to store. `name` would keep every missing key for good. If a text has no name, no object has that property.

```stet
import local/shapes { Heap, Object, Value }

fn get_by_key(edit heap: Heap, object: Object, key: Str) -> Value? {
  name = try heap.find_name(key)
  heap.get(object, name)
}
```

## Collecting
The heap collects when you call `collect`, and only then.

```stet
import local/shapes { Heap, Value }

fn main() {
  var heap = Heap()
  (callback, entry) = (heap.name("callback"), heap.name("entry"))
  (globals, captured, cache, stale) = (heap.create(), heap.create(), heap.create(), heap.create())

  closures: List<List<Value>> = [[:object(captured)]]  // What each of your own closures holds.
  heap.set(globals, callback, :foreign(0))
  heap.set(cache, entry, :object(stale))
  heap.make_weak(cache)
  heap.pin(cache)

  collection = heap.collect([:object(globals)], id => closures[id])
  Console.print("{collection.freed} {collection.foreign_ids}")  // 1 [0]
  Console.print("{heap.is_live(captured)} {heap.is_live(stale)}")  // true false
  Console.print("{heap.property_count(cache)}")  // 0
}
```

- **What's kept.** The roots and the pinned objects are reachable, and so is what a reachable object or foreign id holds. Every other object is freed, cycles included. A freed object's handle leads nowhere, and is no error.
- **Foreign ids.** `held_by` is called once for each reachable id, and for no other. Without it, they hold nothing. `foreign_ids` lists them in ascending order, so that you can drop the rest of your own. `held_by` can't use the heap. If it fails, `collect` passes that on and changes nothing.
- **Weak objects.** Their properties keep no object alive, but their foreign ids stay reachable, with all that those hold. A collection removes each property that holds a freed object, whenever that was freed. The object changes shape as after a deletion, which may outdate others, but nothing counts toward the limit. Objects that aren't weak go on holding freed handles.

## Giving back memory
Each object has a *slot*, at its index. Freeing and collecting leave the slot vacant for a later object, so only `compact` lowers `usage().slots`. It gives back the slots above the highest index that a live object has, or all of them if none is live. The vacant slots below that stay, and are reused before the heap grows again.

Objects never change their index, so **one live object with a high index keeps every slot below it.** After a collection, vacant slots are reused lowest index first, whenever they were freed, so new objects keep clear of a burst's high slots. A slot that you then free by hand goes ahead of those, the latest first. Compacting keeps the order. So if you free a burst by hand, collect before you create more objects.

A vacant slot takes 20 bytes. Once it's given back, the heap keeps 2 of them, and up to 2 more in reserve, so that a freed object's handle never reaches a later one. A program that made two million objects and kept ten holds 8 MB after compacting, where keeping the slots would take 45. After more bursts it can hold some 20 MB more, which Stet's allocator keeps for reuse.

Compacting also shrinks what the heap holds for dictionaries, pins and weakness, so that it's in step with what's left of them. A dictionary gives back its room if most of the properties that it has had are gone. Until you compact, they all keep the room that they grew to.

## Values and their sizes
| Value | 1 byte | 2 bytes | 4 bytes | 8 bytes |
|-|-|-|-|-|
| `:nil`, `:bool(flag)` | always | | | |
| `:int(n)` | fits an i8 | an i16 | an i32 | the rest |
| `:float(x)`, less its trailing zero bytes | 0.0, 2.0 | 0.5, 10.0 | 1000.25 | 0.1 |
| `:symbol(name)`, `:object(object)` | the first 256 | the first 65,536 | the rest | an object that reuses a freed one's index |
| `:foreign(id)`, for a string or a closure that you keep | fits a u8 | a u16 | a u32 | the rest |

A field that has held two kinds of value takes one more byte, so an integer never turns into a float. Each object also has a slot of 16 bytes. When an object needs more room to enter a shape, it gets the smaller of what the last two objects to enter that shape have grown to. So from the third on, objects that are built alike, one after another, are allocated once, and one huge object gives no other its room. Objects that are built in turns, or one inside another, look as if they've stopped short, so they grow a step at a time.

**Learning stops for an object once it loses a property,** by a deletion or a collection. From then on it grows a step at a time, and what it grows to isn't counted. So an object that's emptied and refilled counts only once, and objects that each delete a temporary property on the way may never get their room at once.

## Speed and memory
These are for a million objects with eight small integers each. Build bench/main.stet as you would the demo to time them yourself.

| | Add | Set | Get | Memory for an object |
|-|-|-|-|-|
| This package | 13 ns | 4.7 ns | 3.3 ns | 24 bytes |
| A `Map<Name, Value>` for each | 12 ns | 4.4 ns | 4.3 ns | about 250 bytes |

Migrating one of those takes 80 ns, and deleting a property 220 ns. A deletion takes time in proportion to the object's properties. A migration takes it only for the first widened field and those after it, so objects can be filled in turns or by columns, whatever their values are.

**Widening a field that has many after it is slow.** Widening each of 10,000 fields of one object in turn takes about a second, and each of 40,000 takes about 20. Another object can cause that too, since it widens the field for all that share it. Reading each of 100,000 properties of one object, and storing a wider number under the same name in another, takes minutes. Read them all first with `properties`, or make either object a dictionary.

Each new list of names adds a shape, of some 200 bytes, which stays until `compact`. One that branches off from an earlier list takes about 35 more for each name before the branch. A deletion can add a shape for each property after the deleted one. Call `make_dictionary` on an object that a script uses as a hash table, and it has none of these costs.

A collection or a compaction takes time in step with the heap's size, which counts its vacant slots but not those that were given back. For a collection, keeping one of the objects above takes a little longer than migrating it, and a chain of two million takes about 0.1 s. A collection migrates no object, and changes no survivor's shape or room, except for a weak one that loses properties. Names stay, and unused shapes wait for `compact`. That includes those that a weak object leaves behind at each loss, so a large cache is best made a dictionary. Only an object that's pinned or weak takes memory for that, as an entry in a table.

## What's proved
These rules hold after any calls, for objects of any size, with a shape or a dictionary. proved.stet states the main ones in terms of the calls that you'd make.

**Values**
- `get` returns exactly the value that was last stored, and `properties` lists the properties in the order that they were added. A float keeps its bits, except that all NaNs are one value.
- `set` and `delete` change just the property that they name, and no other object's. The only other way for a live object to lose a property is for it to be weak, as below.
- Widening, migrating, compacting and switching to a dictionary never change a value or the order.
- A text always gets the same Name, and that Name gives the text back. `find_name` returns that Name if the text has one, and none otherwise. It changes nothing and allocates nothing.

**Shapes and layouts**
- Two objects that aren't dictionaries share a shape if they have the same names in the same order, and not otherwise.
- An object becomes a dictionary on the deletion that passes its heap's limit, or by `make_dictionary`, and in no other way.
- An object isn't outdated after `get`, `set`, `delete`, `properties`, `layout` or `compact`.
- An object's fields fit in its room and never overlap, and no two objects' rooms overlap.
- A field is no wider than its values need. Only part of this is proved: the functions that choose a width choose the narrowest. That the heap keeps to their choice is only tested.
- An object's room is rounded up by less than 4 bytes or a quarter, whichever is more. How much it asks for, and so all that's said above about learning room, is only tested.

**Freeing and collecting**
- A freed object's handle is never live again, even if its slot is given back and the heap grows over it.
- A collection frees every object that can't be reached, and none that can. It reports just the reachable foreign ids, ascending and each once.
- A weak object that survives loses just the properties that hold freed objects. Every other survivor, and a weak one with nothing to lose, keeps its values, order, shape and room, and isn't migrated.
- After a collection, and until an object is freed by hand, each new one takes the lowest index that has no live object and isn't retired, even if the heap is compacted in between. That a slot freed by hand goes first is only tested.
- A collection brings no object nearer to becoming a dictionary. If `held_by` fails, it changes nothing at all.
- Pins count, and a pinned object stays live until its last pin is removed. Only `pin`, `unpin` and `make_weak` change a live object's pins or weakness, and they migrate nothing and change no shape.

**Compacting**
- After `compact`, the heap has no slot above its highest live object. No other call gives back a slot.
- Each live object keeps its handle, values, order, pins and weakness.
- The vacant slots that stay keep their order.

**What the proofs leave out**
- They're about calls that return, and don't show that a call ends or that it doesn't panic. Using a freed object and running out of room are checked at run time.
- They say nothing of a call's time, or of how much memory compacting gives back. The counts in `usage()` and a collection's `freed` are only tested.
- The rules for collecting are proved for a `held_by` that looks its answers up in a table. One that has effects is only tested.
- Nothing ties an Object or a Name to its heap. One from another heap can reach the wrong object or property, with no panic.

## What's only tested
test/model.tests runs generated steps beside plain lists, on objects of up to 40 properties. So it tests that valid calls return, and also that:
- a heap's fields are packed, and no wider than the values that they've been given require;
- an object is outdated exactly when one of its fields has widened since it was last touched;
- a list of names keeps its Shape until `compact`, and gets a new one then;
- `usage` adds up, and `compact` drops the vacant room and the unused shapes;
- a new object takes the slot that was last freed by hand since the latest collection, or else the lowest that's free;
- the memory that `compact` takes depends only on what the objects hold now, except that giving back slots or shrinking a table takes a copy of what stays, and up to 2 bytes for each index ever used;
- `held_by` is called once for each reachable id and for no other, and a collection is just as right when it has effects.

test/room.tests tries the learned room on generated histories, with objects that lose and regain properties, and test/time.tests counts steps to show that an object doesn't pay for the fields before its first widened one. The default deletion limit, the sizes in the table above, retired indexes, and the reuse and return of freed memory have example tests. test/large.stet runs a million objects and objects with 200,000 properties, and times collecting a chain of two million and a weak object with 100,000 properties. It also times collecting and compacting after a burst of two million, and test/turns.sh times filling objects in turns. test/memory.tests tries what compacting leaves of generated bursts of dictionaries, pins and weak objects, and test/footprint.stet measures it for large ones. What Stet's allocator keeps was measured by hand. No test reaches the heap's capacity.
