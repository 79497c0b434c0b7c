# Reviews

## 2027-01-09, after `change_access`

**No bug found.**

### What I tried
I read the code, and called the package from separate projects that import it.

- A new model, at the real thresholds, agreed with it on 4,000 random runs of 3,000 steps. They had heaps of 150 KB to 40 MB, arrays and parts on each side of 32 KB and 4 MB, 370,000 collections and 700,000 changes of access. It compared bytes, addresses, refusals and `holdups`.
- Heaps of 0 to 16 bytes, exact fits, empty objects, objects of 2^56 bytes or fields, and an empty part beside a whole loan.
- A 5 GB array, changed to writing and back in each mode, whole and as a part. Changing to writing took 1 to 2 µs.
- A million queued allocations, 10 million nested scopes, and 200,000 copies that each had a different length. Each took under a second.
- README.md's three examples ran. In an importer, test/filters.stet was proved, `stet prove deps` passed, and the third example was released. Resizing a lent slice doesn't compile.

### For the owner to decide
These are known gaps that could hurt a user, worst first. I saw each happen. README.md or NOTES.md allows them all.

1. **Very many parts of one array take minutes.** I cut a 96 MB photo into equal direct parts for reading, changed each to writing, and ended each, all from the top. NOTES.md's limit for 4,000 parts is met. But a tile needs a part for each of its rows, so lending all of that photo's 64-pixel tiles at once takes 375,000. Will a host do that? README.md warns that beginning and ending slow down, but not that `change_access` does.

   | Open parts | Changing them all | Ending them all |
   |-:|-:|-:|
   | 4,000 | 4 ms | 2 ms |
   | 100,000 | 1.1 s | 1.1 s |
   | 375,000 | 17 s | 16 s |
   | 1,000,000 | 109 s | 109 s |

2. **One task can release another's handle.** Task A opens a scope and sleeps. Task B, which opened none, allocates an array. A closes its scope, and B's `read` fails with `released_handle`, so its array is lost. README.md tells A not to do that, but nothing stops it, and it's B that fails.
3. **A later allocation of any size can take a queued one's room.** A heap of 1,024 bytes has a 500-byte array that's garbage, and an 8-byte one that's borrowed directly. An array of 600 is queued, and then one of 480 is made at once. After the collection, the first fails with `out_of_memory`. NOTES.md's reason for this rule only needs small objects to go ahead.
4. **The capacity doesn't limit the process's memory.** A 500 MB heap that was filled with small arrays and then with large ones took 959 MB. A 1 GB heap with a 480 MB record took 1,384 MB as it collected. Writing back a copied part of 5 GB took 4.8 GB and 3.5 s, though it was zero apart from one byte. A heap of 64 GB stopped the program, on a machine with 23.
5. **Work that swaps the heap out leaves its loan open.** After a direct `with_borrow` whose work did so, the old heap's `collect` waits and `read` fails with `already_borrowed`. Unless the work kept the loan, nothing can end it.

### What the claims allow
The committed code gets all of these right. I planted each slip in a scratch copy, and `stet prove` still passed.

- `with_borrow` and `with_borrow_part` always lend a copy, under the wrong name. The 98 tests of `stet test` also miss the wrong names, and `with_borrow`'s wrong mode. I didn't run the scripts on that copy.
- `redeem` doesn't spend its ticket.
- `address` gives neighboring objects the same number.

"A collection could help", in README.md's proved rule for queueing, only meant that the object is no larger than the heap. With a live, directly borrowed array of 900 bytes in a heap of 1,024, an array of 600 is queued, names that borrower, and then fails with `out_of_memory`.

## 2027-01-09, a second look

**No bug found.** The code hasn't changed since the review above, so I looked where that one didn't: records, `transform`, real threads and a host's own code.

### What I tried
All of it was from projects that import the package, apart from the benchmarks and the demo.

- 168 graphs of 8,200 to 2 million records: random, trees, rings, hubs, and lists that cross between the cores' regions at each link. They had 1 to 8,192 roots, on each side of where marking goes to all cores, and were collected with and without holes. Every field, address, array and `used` was right, and no collection took over 0.4 s.
- A new model, at the real thresholds, agreed on 90 million random steps, with a million collections and 356,000 calls of `transform`. The steps mixed wide and small records, large arrays in fields, handles passed outward, parts and tickets.
- Eight filters and a script shared one heap through a `locked port`, on four cores, on one, and as isolated tasks. No write was lost, and every ticket got its object.
- Keeping an array's bytes across a change to the heap doesn't compile, and nor does writing to one loan while holding another's bytes, except by `transform`. So `write` needs a `copy` of what `read` gave.
- A host was proved with no help, though its filters read a file, drew random numbers, printed, sorted, and ran in a shared port. slow/importer.sh passes.
- README.md's times and memory are about right. The copied loan that's changed to reading and back was furthest over, at 14 ms for 7.

### For the owner to decide
I saw each happen, and none breaks a rule in SPEC.md, README.md or NOTES.md. The worst is first.

1. **A filter that panics can stop collection for good.** An isolated task borrowed a part directly, through a port, and panicked. The program carried on, but the next allocation that needed a collection went unanswered, and nobody could borrow that part again. Only the lost `Loan` could end the borrow. README.md recommends `with_borrow` for code that can fail, but doesn't say what a lost loan costs. Should a host be able to end a borrower that `holdups` names, or be told to keep its filters' loans?
2. **Nothing limits the copies that a waiting collection causes.** SPEC.md asks for copies, but each reader gets its own, even of the same bytes. A 200 MB heap had a 96 MB photo, and one direct loan open. Each borrow below was of the whole photo, for reading, and asked for `:direct`.

   | | No collection waiting | One waiting |
   |-|-:|-:|
   | 4,000 borrows in turn, one for each row | 0.14 ms | 19 s |
   | The process's memory, with 50 open at once | 97 MB | 4.9 GB |

3. **Open copies of parts of many arrays slow down allocation.** Ten million short-lived arrays of 200 bytes took 0.05 s. With a copied part of each of 3,000 other arrays open, they took 6.7 s, though with 3,100 they took 0.9 s. With 3,000 whole copies, parts of one array or unredeemed tickets, they took 0.5 to 0.8 s. README.md doesn't mention that cost.
