# Notes

## Open questions
- SPEC.md speaks of "the browser", and asks for a terminal program. The browser is taken to be that program.
- What is unclear? A comment counts only if every word in it is known, since one unknown word can reverse it: "12 nibo na" means "I won't take 12". So the seller reads more comments than she would if the program guessed.
- Is a number alone a claim? Here it's set aside, since it has none of her claim words.
- Can a buyer have two pieces of one sari? Not here, since a repeated claim adds nothing. A comment that asks for two is set aside, and can be settled for one.
- What does she do after reading an unclear comment? SPEC.md doesn't say. Here she says what it meant, and that's saved beside the comments, which are never changed.
- What does printing mean? Here it writes a text file, to send to the buyer or to a printer.

## Rules that must always hold
1. I never promise more pieces of a sari than I have.
2. Pieces go to the earliest claims that still stand, and none is left over while somebody waits.
3. Claiming again never gets a buyer a second piece, and never costs her her place.
4. When a buyer cancels, her piece goes to the next person waiting, and nobody else loses a place.
5. An unclear comment never gives or takes a piece, and every queue that it might affect is flagged.
6. Every claim leads to the comment that made it, just as the buyer wrote it.
7. A buyer's order has just the pieces that the queues give her.
