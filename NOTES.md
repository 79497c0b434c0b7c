# Notes

## Open questions
None.

## Rules that must always hold
1. A handle from a closed scope is always refused, unless it was passed outward.
2. An array never moves while it, or any part of it, is borrowed directly.
3. Once a collection is waiting, as one is after `must_wait`, new borrows get copies. It runs as soon as the direct borrows that were then open have ended.
4. A collection never loses or changes anything that I can still reach.
5. What a filter writes is never lost, and the result is the same whether or not it got a copy. Writing through a part, or ending its loan, changes no byte outside that part.
6. Every queued allocation gets its answer, in order, and names exactly the borrowers that held it up.
7. Opening or closing a scope takes constant time (amortized, for opening), however many handles there are.
8. The bytes in use never exceed the heap's capacity.
9. Borrows that have ended don't slow later calls down, once a collection has run.
10. Nothing that one heap made can read or change another heap, or make it panic.
11. Each byte of an array has many readers or one writer, however many parts are open.
12. Changing a loan's access never changes the bytes that it sees, and a change that's refused changes nothing.
13. `loans_of` lists exactly a borrower's open loans, so once I've ended those, it holds up no collection and locks no bytes.

## Other rules
- `wrong_heap` comes at the point where a released handle, a closed scope, an ended loan or a spent ticket would be refused, so an earlier fault in the same call is reported first.
- A `write` of no bytes counts as an empty part, so a whole loan refuses it and no part does.
- An object that's larger than the whole heap is refused at once, and starts no collection.
- A queued allocation that still doesn't fit after the collection doesn't stop those behind it.
- Canceling a ticket doesn't call off the waiting collection.
