# Reviews

## 2027-01-07, at 657fcfb
**What I tried,** from a separate program that added the package and was built by `stet build`:
- README.md's examples, the demo and the benchmark.
- 30 million random calls beside a model of my own, with integers and symbols at the edges of their widths, freed handles, pins, weak objects, dictionaries, collecting, compacting, and deletion limits of 0, 1, 8 and 255.
- 400,000 objects through the same few indexes, so that those were retired, given back and grown over.
- A million foreign ids in a chain, at five spacings; 5.7 GB of fields; and going past 16 GiB, which panics as NOTES.md says.
- Repeated bursts, and the same job with one argument changed, to compare times and room.

I saw no wrong value, order or collection, no revived handle and no other panic. The bugs are in time and room.

### Bugs, worst first
**1. Computing one wide object from another with the same names takes minutes.**
- Input: `a` has 200,000 properties, p0, p1 and so on, each `:int(1)`. `b` is new. For each name in order, get it from `a`, and set it on `b` to that number times 1,000.
- Right answer: well under a second. It's one read and one new property for each name. The same loop takes 0.07 s if it multiplies by 100, and 0.08 s if `b` is first given one other property. README.md warns of widening fields that an object *already has*, which no call here does, and test/large.stet builds the same `b` quickly, without reading `a`.
- What it did: took 348 s. With 100,000 names it took 77 s, and with 20,000, 3.2 s.
- Also without any read: for each of 200,000 names, set it to 1 on one new object, and then to 1,000 on another. That took 48 s. With the two values swapped it took 0.05 s.

**2. One huge object that's emptied and refilled gives its room to small ones.**
- Input: a weak object has `kind = 0`. Repeat 1,000 times: set its p0 to p9999 to new objects; collect from it and the small objects, which empties it again; and create one small object with just `kind = 1`.
- Right answer: each small object has room for 4 bytes. Only one object was ever large, and rule 7 in NOTES.md says that "one huge object doesn't make later ones huge". README.md says that it "gives no other its room".
- What it did: every small object but the first got 81,920 bytes. `usage().field_bytes` was 81,920,004, and 4,004 after compacting. With two small objects in each round, all get 4.
- Also without collecting: in `Heap(255)`, set p0 to p99 to 0.1 on one object, delete them all, and set them again. The next object, given just `p0 = 0.1`, gets 896 bytes and not 8.

**3. Objects that are built alike never get their room at once if their first property is deleted on the way.** This one is minor.
- Input: build 1,000 objects, one after another. Each sets `tmp` and p0, deletes `tmp`, and sets p1 to p19. Every value is `:int(1)`.
- Right answer: from the third on, `room` is 20 from the first `set`. Rule 7 and README.md promise that such objects "are allocated once", and make no exception for deleting. They are if p0 is set before `tmp`.
- What it did: each, up to the last, got 4 bytes and later moved to 20.

### Known gaps, for the owner to decide
README.md or NOTES.md names each of these. I tried them, and they could hurt a user.
- **One object that's created between collecting and compacting keeps all of a burst's slots.** It takes the highest vacant index. With 11 live objects, 2,000,000 slots stayed, and a collection took 5 ms. It lasts: after replacing that object, collecting and compacting 100 times, 1,999,900 stayed. Should the lowest vacant slot be reused first? The ticket asks for today's order.
- **Only the first burst gives back three quarters of its memory.** On the ticket's burst, the process fell from 53 MB to 8, but on later ones from 57 to 25. On the third burst of 500,000 it stayed at 15.5 MB.
- **A burst of dictionaries or weak objects mostly stays.** With ten of two million left, the process held 153 MB of 196 after compacting dictionaries, and 80 of 119 for weak objects.
- **A weak cache with a shape grows at every collection, until it's compacted.** One of 10,000 entries that lost its oldest at each of 500 collections left 4.9 million shapes, in 581 MB. README.md's example makes such a cache, and its advice to use a dictionary comes much later. Deleting the first nine of an object's 200,000 properties likewise left 1.8 million shapes in all.
- **Widening each field of one wide object is quadratic.** Setting 100,000 properties from nil to 1 took 77 s.
- **An Object and a Name from another heap are accepted,** if their numbers match. `get` silently returned another object's property of another name.
