# Notes

## Rules that must always hold
1. My object holds exactly the values that I last stored, and lists its properties in the order that I added them, with a shape or with a dictionary. Widening, migrating, compacting, collecting and changing other objects never alter that. It loses a property only when I delete it, or by rule 8.
2. A live object keeps its handle, pins and weakness through compacting, and a freed object's handle never reaches another object.
3. Objects that I give the same properties and kinds of value in the same order share a shape, whatever happened in between, until one becomes a dictionary.
4. A field is no wider than the values that it has been given require, and an object is up to date once I touch it.
5. An object becomes a private dictionary on the deletion that passes the limit, and not before, unless I switch it myself. A collection never turns it into one, or brings it nearer to that.
6. Objects that I keep building alike, one after another, get their room at once, if they lose no property on the way. One huge object gives no other its room, whatever it loses and regains.
7. A collection frees every object that I can't reach, and none that I can. I can reach the roots, the pinned objects, and what a reachable object or foreign id holds. A weak object leads only to its foreign ids, and a freed object's handle leads nowhere.
8. A weak object that survives a collection loses just the properties that hold freed objects.
9. After compacting, the heap has no slot above its highest live object.
10. After a collection, and until I free one by hand, each new object takes the lowest slot that can be reused.

## Other rules
- The deletion limit may be from 0 to 255, and counts an object's deletions over its whole life. Deleting a missing property doesn't count, and a dictionary never returns to a shape.
- `get`, `set` and `delete` touch an object even for a missing property. `shape_of`, `property_count`, `room`, `is_outdated` and the calls for pins and weakness don't touch it.
- Only the objects that reach a shape count toward the room that's learned there. So after two of 1,000 fields and any number of 1 field, the next one of 8 still gets room for 1,000.
- What an object grew to before it lost a property still counts toward learned room, as one object.
- A weak object that loses properties in a collection may need more room afterward. If several lose properties, they do so in the order of their indexes.
- A weak object is itself freed unless it's reachable, and then its foreign ids aren't reachable through it. Pinning one doesn't make it keep its objects.
- Making an object weak twice is no error. The next object to use a freed one's index is neither pinned nor weak.
- A collection puts the vacant slots in the order of rule 10 even if it frees nothing.
- An index goes on counting the objects that have used it, toward its retirement, even if its slot is given back.
