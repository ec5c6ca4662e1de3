# Notes

## Open questions about the spec
- **May objects with different kinds of value share a shape?** The spec says only that objects with the same kinds do. Here a shape depends on the names and their order alone, and a new kind widens the field for every object that has it.
- **What is the deletion limit?** The spec gives no number. It's 8 unless the heap is made with another, from 0 to 255. It counts an object's deletions over its whole life, and the ninth makes the switch.
- **Which are the "later ones" that room is learned for?** Here they're objects that start with the same properties. Callers don't name a constructor or an allocation site. Only objects that reach a shape count there, so after two of 1,000 fields and any number of 1 field, the next one of 8 still gets room for 1,000.
- **Should room be learned for objects that are built in turns, or one inside another?** It isn't, since an object that's waiting for its next property looks like one that's finished. Built two at a time, objects of eight 4-byte fields are allocated eight times each and take twice as long, though they end with the right room. The heap could learn how many objects tend to wait in a shape, but then that many small ones could get too much room. Or `create` could take an allocation site.
- **Should an object with very many properties become a dictionary too?** The spec names only the deletion limit, and a second switch would break rule 4, so there's none. Callers have `make_dictionary`, and README.md says when it pays.

## Rules that must always hold
1. I read back exactly the value that I last stored, however its field was widened or its object moved.
2. My object lists its properties in the order that I added them, with a shape or with a dictionary.
3. Changing one object never changes another's values, and a freed object's handle never reaches another object.
4. Objects that I give the same properties and kinds of value in the same order share a shape, whatever happened in between, until one becomes a dictionary.
5. A field is no wider than the values that it has been given require, and an outdated object is up to date once I touch it.
6. An object becomes a private dictionary on the deletion that passes the limit, and not before.
7. Objects that I keep building alike, one after another, get their room at once, and one huge object doesn't make later ones huge.

## Other rules
- `get`, `set`, `delete`, `properties` and `layout` touch an object, even for a missing property. `shape_of`, `property_count`, `room` and `is_outdated` don't.
- Widening doesn't change which Shape an object has. After `compact`, no Shape equals one from before it.
- After a deletion within the limit, an object shares the shape of those that never had the property. A property that's set again after it was deleted goes last.
- Deleting a missing property doesn't count toward the limit, and a dictionary never returns to a shape.
- A float keeps its exact bits, including the sign of zero, except that all NaNs are one value.
- A property may go on holding a freed object, which `is_live` detects. An index is retired after 65,535 objects have used it.
- A heap has room for 2^32 objects, about as many names and shapes, 16 GiB of fields, and 4 GiB in one object. Going past either of the last two panics. Going past another stops the program, as running out of memory does.
