# Reviews

## 2027-01-07, at 657fcfb
**What I tried,** from a separate program that added the package and was built by `stet build`:
- README.md's examples, the demo and the benchmark.
- 30 million random calls beside a model of my own, with integers and symbols at the edges of their widths, freed handles, pins, weak objects, dictionaries, collecting, compacting, and deletion limits of 0, 1, 8 and 255.
- 400,000 objects through the same few indexes, so that those were retired, given back and grown over.
- A million foreign ids in a chain, at five spacings; 5.7 GB of fields; and going past 16 GiB, which panics as NOTES.md says.
- Repeated bursts, and the same job with one argument changed, to compare times and room.

I saw no wrong value, order or collection, no revived handle and no other panic. The bugs are in time and room.

### Bugs, worst first
**1. Computing one wide object from another with the same names takes minutes.**
- Input: `a` has 200,000 properties, p0, p1 and so on, each `:int(1)`. `b` is new. For each name in order, get it from `a`, and set it on `b` to that number times 1,000.
- Right answer: well under a second. It's one read and one new property for each name. The same loop takes 0.07 s if it multiplies by 100, and 0.08 s if `b` is first given one other property. README.md warns of widening fields that an object *already has*, which no call here does, and test/large.stet builds the same `b` quickly, without reading `a`.
- What it did: took 348 s. With 100,000 names it took 77 s, and with 20,000, 3.2 s.
- Also without any read: for each of 200,000 names, set it to 1 on one new object, and then to 1,000 on another. That took 48 s. With the two values swapped it took 0.05 s.

**2. One huge object that's emptied and refilled gives its room to small ones.**
- Input: a weak object has `kind = 0`. Repeat 1,000 times: set its p0 to p9999 to new objects; collect from it and the small objects, which empties it again; and create one small object with just `kind = 1`.
- Right answer: each small object has room for 4 bytes. Only one object was ever large, and rule 7 in NOTES.md says that "one huge object doesn't make later ones huge". README.md says that it "gives no other its room".
- What it did: every small object but the first got 81,920 bytes. `usage().field_bytes` was 81,920,004, and 4,004 after compacting. With two small objects in each round, all get 4.
- Also without collecting: in `Heap(255)`, set p0 to p99 to 0.1 on one object, delete them all, and set them again. The next object, given just `p0 = 0.1`, gets 896 bytes and not 8.

**3. Objects that are built alike never get their room at once if their first property is deleted on the way.** This one is minor.
- Input: build 1,000 objects, one after another. Each sets `tmp` and p0, deletes `tmp`, and sets p1 to p19. Every value is `:int(1)`.
- Right answer: from the third on, `room` is 20 from the first `set`. Rule 7 and README.md promise that such objects "are allocated once", and make no exception for deleting. They are if p0 is set before `tmp`.
- What it did: each, up to the last, got 4 bytes and later moved to 20.

### Known gaps, for the owner to decide
README.md or NOTES.md names each of these. I tried them, and they could hurt a user.
- **One object that's created between collecting and compacting keeps all of a burst's slots.** It takes the highest vacant index. With 11 live objects, 2,000,000 slots stayed, and a collection took 5 ms. It lasts: after replacing that object, collecting and compacting 100 times, 1,999,900 stayed. Should the lowest vacant slot be reused first? The ticket asks for today's order.
- **Only the first burst gives back three quarters of its memory.** On the ticket's burst, the process fell from 53 MB to 8, but on later ones from 57 to 25. On the third burst of 500,000 it stayed at 15.5 MB.
- **A burst of dictionaries or weak objects mostly stays.** With ten of two million left, the process held 153 MB of 196 after compacting dictionaries, and 80 of 119 for weak objects.
- **A weak cache with a shape grows at every collection, until it's compacted.** One of 10,000 entries that lost its oldest at each of 500 collections left 4.9 million shapes, in 581 MB. README.md's example makes such a cache, and its advice to use a dictionary comes much later. Deleting the first nine of an object's 200,000 properties likewise left 1.8 million shapes in all.
- **Widening each field of one wide object is quadratic.** Setting 100,000 properties from nil to 1 took 77 s.
- **An Object and a Name from another heap are accepted,** if their numbers match. `get` silently returned another object's property of another name.

## 2027-01-07, second review, at b285304
The code is as it was for the review above, so its bugs are still open. I looked where it didn't.

**What I tried,** from separate programs that added the package:
- Other builds: the package's tests as JavaScript and as Wasm, test/large.stet with `--dev`, and `stet release` of the package and of a program that uses it.
- 4 million random sets and deletions beside a model, with both zeros, infinities, NaNs, subnormals and the extreme integers. On the way I copied the heap and changed the copy, and had `held_by` fail part of the way through. A shorter run also passed as JavaScript and as Wasm.
- Empty, NUL, combining and 50 MB names; Shapes, Objects and Names as keys; and forging a handle or using the heap in `held_by`, neither of which compiles.
- Dictionaries as queues, names and pins at five spacings, and 4 billion objects made and freed one at a time.
- Many objects of middling width, built by rows and by columns, with missing, deleted and widened properties.

I saw no wrong value, order or collection, and no panic in the package.

### Bugs, worst first
**1. Giving many objects one new property at a time takes minutes if a few of the values are nil.**
- Input: 20,000 new objects, as the rows of a table. For each of 2,000 names in order, set it on every row in order. Each value is `:int(1)`, except that the last row's is `:nil`.
- Right answer: a second or two, since every call just adds a property. With the nil in the first row it takes 0.8 s, and ends with the same `usage()`. Filling the table row by row, with a nil at a random place in each column, takes 1.8 s. README.md says that a migration's time depends on the object's properties, but its warning is about widening fields that an object already has, in objects of 10,000 or more.
- What it did: took 161 s, and 78 s with each column's nil in a random row. With 10,000 rows and 1,000 names, those took 20 s and 10 s, against 0.2 s.
- It's akin to the first review's bug 1, but needs no very wide object, so check a fix against both.

**2. The first review's bug 3 isn't limited to the first property.** This one is minor.
- Input: build 1,000 objects, one after another. Each sets p0, `tmp` and p1 to p20, deletes `tmp`, and sets p21 to p39. Every value is `:int(1)`.
- Right answer: from the third on, `room` is 40 from the first `set`, by rule 7.
- What it did: the last still got 24 bytes and later moved to 40. It also moved when `tmp` was deleted after p1, p2, p5 or p10.

### Known gaps, for the owner to decide
README.md or NOTES.md names the rule behind each of these, and the first review lists none of them. I tried them, and they could hurt a user.
- **Compacting can multiply the memory in use.** Of a million objects with 100 small integers, I set just one's fields to 0.1. `compact` widened them all, and the process grew from 130 MB to 1,055. README.md says that no object is outdated afterward, but presents the call only as giving memory back.
- **Two large temporary objects give their room to a small one that's kept.** Repeat 100,000 times: build and free two objects with p0 to p999 = 0.1, and keep one with just p0. The kept ones took 819 MB, and 0.8 MB after compacting. With one temporary in each round they take 0.8 MB.
- **Records with optional properties take more memory than dictionaries, and compacting doesn't help.** 100,000 objects that each had a random nine tenths of 100 names made 5.7 million shapes, in 855 MB. As dictionaries they took 636 MB. `field_bytes` showed 9.6 MB.
- **Looking up a missing key costs memory for good,** since `name` is the only way to get a Name. After 10 million different keys were looked up in one empty dictionary, the process held 698 MB, even after collecting and compacting. README.md recommends dictionaries for hash tables.
- **An emptied dictionary keeps its room through `compact`.** A hundred that had each held 100,000 properties, and now held none, kept 440 MB. `usage()` shows none of it.
- **Vacant room only serves objects of the same size class, until `compact`.** A hundred batches of 20 MB, each of one random width and collected before the next, left 426 MB vacant. Building 100,000 objects of 100 floats by columns took 553 MB, and by rows 92.
- **Retired slots slow every collection, and compacting doesn't help for long.** After 4 billion objects were made and freed one at a time, which took 24 s, compacting left 1 slot. Creating again brought back 61,038, and collecting a heap of two objects took 145 µs. That grows with every object that a program ever makes.
