# Notes

## Open questions
None.

## Rules that must always hold
1. A handle from a closed scope is always refused, unless it was passed outward.
2. An array never moves while it, or any part of it, is borrowed directly.
3. Once a collection is waiting, new borrows get copies, and it runs as soon as the last direct borrow ends.
4. A collection never loses or changes anything that I can still reach.
5. What a filter writes is never lost, and the result is the same whether or not it got a copy.
6. Every queued allocation gets its answer, in order, and names exactly the borrowers that held it up.
7. Opening or closing a scope takes constant time (amortized, for opening), however many handles there are.
8. The bytes in use never exceed the heap's capacity.
9. Borrows that have ended don't slow later calls down, once a collection has run.
10. Nothing that one heap made can read or change another heap, or make it panic.
11. After `must_wait`, a collection runs as soon as the direct borrows that were then open have ended.
12. Each byte of an array has many readers or one writer, however many parts are open.
13. Writing through a part, or ending its loan, changes no byte outside that part, so nobody's work on the rest of the array is lost.
14. Changing a loan's access never changes the bytes that it sees.
15. A refused `change_access` changes nothing.
16. `loans_of` lists exactly a borrower's open loans, so once I've ended those, it holds up no collection and locks no bytes.

## Other rules
- Passing a handle outward gives a new handle. The old one is refused, like the rest of its scope.
- `wrong_heap` comes at the point where a released handle, a closed scope, an ended loan or a spent ticket would be refused, so an earlier fault in the same call is reported first.
- If the work given to `in_scope`, `with_borrow` or `with_borrow_part` swaps the heap out and keeps it, the scope or loan stays open there. Only that heap's `loans_of` lists the loan.
- A handle that's made while no scope is open lasts as long as the heap.
- A borrow outlives its handle's scope, and keeps its whole array alive until it ends.
- A filter that fails doesn't have its writes undone, whether or not it had a copy.
- In a 100 MB heap with up to 10,000 open copies or unredeemed tickets, short-lived arrays of 200 bytes take at most five times as long to allocate as with none.
- A `write` of no bytes counts as an empty part, so a whole loan refuses it and no part does.
- Beginning, changing or ending a part costs nearly the same however many are open, in any order. With a million parts of an array open, each takes under 5 µs on average, apart from any copying. Parts that have ended, or that belong to other arrays, don't slow it.
- An object takes 8 bytes plus its contents, rounded up to 8. A field takes 8. New arrays are zero, and new fields are empty.
- An object that's larger than the whole heap is refused at once, and starts no collection.
- An allocation that fits goes ahead of queued ones, even if one of those then fails, since a direct borrower may need a small object in order to finish.
- A queued allocation that still doesn't fit after the collection fails, and those behind it go ahead.
- Canceling a ticket doesn't call off the waiting collection.
- A collection needn't move a large array's bytes, only its address. Direct borrows of it still postpone collection, and copied ones still get real copies.
- Marking may take the memory that README.md describes, which grows with references and not with objects.
