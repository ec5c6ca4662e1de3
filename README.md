# shapes
A Stet package that gives the objects of a scripting language compact fixed layouts. Objects that are built alike share a *shape*, which maps their properties' names to byte offsets. A field starts as narrow as its value allows, and widens when a value needs more. The other objects with that field are then *outdated*, and each migrates when it's next touched.

Add it to a program with `stet add PATH/TO/THIS/FOLDER local/shapes`, and then:

```stet
import local/shapes { Heap }

fn main() {
  var heap = Heap()
  (x, y) = (heap.name("x"), heap.name("y"))

  (near, far) = (heap.create(), heap.create())
  for point in [near, far] {
    heap.set(point, x, :int(3))  // Each field takes one byte.
    heap.set(point, y, :int(4))
  }

  heap.set(far, x, :int(100_000))  // Now x takes four.
  Console.print("{heap.is_outdated(near)}")  // true
  if heap.get(near, y) is some(:int(number)) { Console.print("{number}") }  // 4
  Console.print("{heap.is_outdated(near)}")  // false
  Console.print("{heap.shape_of(near) == heap.shape_of(far)}")  // true
}
```

demo/main.stet is a longer tour. Build and run it with `stet build demo/main.stet -o tmp/demo && tmp/demo`.

## Calls
| Call | What it does |
|-|-|
| `Heap(deletion_limit: 8)` | Makes a heap. Use its Objects, Names and Shapes with no other. |
| `name(text)`, `text(name)` | Intern a text, and get it back. A name lasts as long as the heap. |
| `create()`, `free(object)`, `is_live(object)` | Manage objects. Nothing is collected for you, and using a freed object panics. |
| `get(object, name)` | Returns a value, or none if the property is missing. |
| `set(object, name, value)` | Stores a value. A new property goes last. |
| `delete(object, name)` | Removes a property and returns its value. The deletion that passes the limit switches the object to a private dictionary. |
| `properties(object)`, `property_count(object)` | List the properties in the order they were added, or count them. |
| `make_dictionary(object)` | Switches an object to a private dictionary at once. |
| `shape_of(object)`, `layout(object)` | Return its shape, or its fields' offsets and representations. Both are none for a dictionary. |
| `is_outdated(object)`, `room(object)`, `usage()` | Show what the heap is doing. |
| `compact()` | Gives back spare room and unused shapes, and narrows fields to what they hold now. |

## Values and their sizes
| Value | 1 byte | 2 bytes | 4 bytes | 8 bytes |
|-|-|-|-|-|
| `:nil`, `:bool(flag)` | always | | | |
| `:int(n)` | fits an i8 | an i16 | an i32 | the rest |
| `:float(x)`, less its trailing zero bytes | 0.0, 2.0 | 0.5, 10.0 | 1000.25 | 0.1 |
| `:symbol(name)`, `:object(object)` | the first 256 | the first 65,536 | the rest | an object that reuses a freed one's index |
| `:foreign(id)`, for a string or a closure that you keep | fits a u8 | a u16 | a u32 | the rest |

A field that has held two kinds of value takes one more byte, so an integer never turns into a float. Each object also has a slot of 16 bytes. When an object needs more room, it gets the smaller of the sizes that the last two objects at that shape grew to. So from the third on, objects that are built alike, one after another, are allocated once.

## Speed and memory
These are for a million objects with eight small integers each. Build bench/main.stet as you would the demo to time them yourself.

| | Add | Set | Get | Memory for an object |
|-|-|-|-|-|
| This package | 13 ns | 4.7 ns | 3.3 ns | 24 bytes |
| A `Map<Name, Value>` for each | 12 ns | 4.4 ns | 4.3 ns | about 250 bytes |

Migrating one of those takes 80 ns, and deleting a property 220 ns. Both take time in proportion to the object's properties, as does widening a field that the object already has. So widening each of 10,000 fields of one object in turn takes about a second. Each new list of names also adds a shape, of some 200 bytes, which stays until `compact`. Call `make_dictionary` on an object that a script uses as a hash table, and it has neither cost.

## What's proved
- Every value comes back the same from the kind and the word that it's stored as.
- A field that's wide enough for a value reads back what was stored, and storing changes no byte outside the field.
- A new field is the narrowest that holds its value. A widened one is the narrowest that holds the new value and all that it could hold before.
- Moving one field into a representation that's at least as wide keeps its value, even if the two places overlap.
- A size is rounded up to a block that it fits, by less than 4 bytes or a quarter, whichever is more.

Those are about one field or one size, and about calls that return. That the heap picks the right field, offset and block is only tested. So are migration of a whole object, the order of properties, the sharing of shapes, dictionaries, freeing and compacting: tests/model.tests compares those with plain lists over generated steps. The learned room and collisions in the lookup cache have example tests, and test/large.stet runs a million objects. Indexes, conversions and the use of a freed object are checked at run time.
