# Notes

## Open questions about the spec
None.

## Rules that must always hold
1. I read back exactly the value that I last stored, however its field was widened or its object moved, until I delete it or rule 9 removes it.
2. My object lists its properties in the order that I added them, with a shape or with a dictionary.
3. Changing one object never changes another's values, and a freed object's handle never reaches another object.
4. Objects that I give the same properties and kinds of value in the same order share a shape, whatever happened in between, until one becomes a dictionary.
5. A field is no wider than the values that it has been given require. However it's migrated or compacted, an object keeps its values and their order, and it's up to date once I touch it.
6. An object becomes a private dictionary on the deletion that passes the limit, and not before.
7. Objects that I keep building alike, one after another, get their room at once, if they lose no property on the way. One huge object gives no other its room, whatever it loses and regains.
8. A collection frees every object that I can't reach, and none that I can. I can reach the roots, the pinned objects, and what a reachable object or foreign id holds. A weak object leads only to its foreign ids, and a freed object's handle leads nowhere.
9. A collection never changes a survivor's values or their order, except that a weak object loses just the properties that hold freed objects.
10. A collection never turns an object into a dictionary, or brings it nearer to becoming one.
11. After compacting, the heap has no slot above its highest live object.
12. Compacting leaves every live object with the handle, values, order, pins and weakness that it had.
13. After a collection, and until I free one by hand, each new object takes the lowest slot that can be reused.

## Other rules
- A shape depends on the names and their order alone. A new kind of value widens the field for every object that has it.
- The deletion limit is 8 unless the heap is made with another, from 0 to 255. It counts an object's deletions over its whole life.
- Room is learned by the properties that objects start with, and is promised only for those built one after another. Only objects that reach a shape count there, so after two of 1,000 fields and any number of 1 field, the next one of 8 still gets room for 1,000.
- Once an object has lost a property, by a deletion or a collection, it grows in steps for the rest of its life, even after compacting, and nothing more is learned from it. What it grew to before that still counts, as one object.
- Size alone never makes an object a dictionary.
- `get`, `set`, `delete`, `properties` and `layout` touch an object, even for a missing property. `shape_of`, `property_count`, `room`, `is_outdated` and the calls for pins and weakness don't.
- Widening doesn't change which Shape an object has. After `compact`, no Shape equals one from before it.
- After a deletion within the limit, an object shares the shape of those that never had the property. A property that's set again after it was deleted goes last.
- Deleting a missing property doesn't count toward the limit, and a dictionary never returns to a shape.
- A float keeps its exact bits, including the sign of zero, except that all NaNs are one value.
- A collection migrates no object, and changes no survivor's shape or room, except for a weak one that loses properties. That one is laid out as after a deletion, so it may need more room, and may outdate others. If several lose properties, they do so in the order of their indexes.
- Pins and weakness last through migrating, deleting, compacting and switching to a dictionary, and the next object to use a freed one's index has neither. Making an object weak twice is no error.
- A weak object is itself freed unless it's reachable, and then its foreign ids aren't reachable through it. Pinning one doesn't make it keep its objects.
- A property may go on holding a freed object, which `is_live` detects. In a weak object, it does so until the next collection. An index is retired after 65,535 objects have used it.
- Slots that were freed by hand since the last collection are reused first, the latest first. A collection puts all the vacant slots in the order of rule 13, even if it frees nothing, unless it fails. Compacting keeps the order for the slots that stay. When none is left to use, the heap grows from its end.
- After compacting, what the heap holds for dictionaries, pins and weakness is in step with what's left of them. A dictionary is only shrunk once more than half of the properties that it has had are gone.
- An index whose slot was given back still counts the objects that have used it, so rule 3 holds when the heap grows over it again. A retired slot is given back like any other. It stays retired: the heap grows past it, and it counts as a slot again.
- A heap has room for 2^32 objects, about as many names and shapes, 16 GiB of fields, and 4 GiB in one object. Going past either of the last two panics. Going past another stops the program, as running out of memory does.
