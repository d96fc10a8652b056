# Notes

## Open questions
None.

## Rules that must always hold
These go by how the program reads each comment, and by which comments it takes for one buyer's. Both can be wrong, as "Limits" in README.md says. A rule about an order holds when it's printed, since the file doesn't change afterward.

1. I never promise more pieces of a sari than I have.
2. Pieces go to the earliest claims that still stand, and none is left over while somebody waits.
3. Claiming again never gets a buyer a second piece, and never costs her her place.
4. When a buyer cancels, her piece goes to the next person waiting, and nobody else loses a place.
5. An unclear comment never gives or takes a piece, and every queue that it might affect is flagged. "What an unclear comment flags" below says which those are.
6. Every claim leads to the comment that made it, just as the buyer wrote it.
7. A buyer's order has just the pieces that the queues give her.
8. My own comments never take a piece or flag a queue, unless I decide one myself.
9. Every decision that I've already saved still counts as I made it, while it's in decisions.json, its saris are in the stock, and comments.csv writes its comment's buyer, time and text as before.
10. A mobile number at the start or end of a comment, with a space between, never changes how that comment counts, unless it's a number in the stock.
11. Unless I decide it, a comment with no number only ever claims the one sari that was in view, and never cancels.
12. Adding shown.csv never changes the meaning of a clear claim or cancel, chat, my own comment or one that I've decided.
13. Whether a comment is late changes nobody's place, pieces or total, and every set-aside comment stays in Set aside until I decide it.
14. An order is always final if its buyer has no set-aside comment and is in no flagged queue.
15. An order is never final while a set-aside comment might cancel one of its pieces. A cancel that's read as chat isn't set aside.
16. `u` only ever undoes the decision on a comment that I picked or have just decided.

## Other rules
Reading a comment:
- A comment counts only if every word in it is known, since one unknown word can reverse it: "12 nibo na" means "I won't take 12". A number alone is set aside, unless its sari is in view.
- The longest listed phrase wins, so "nibo na" beats "nibo". Case, apostrophes and invisible characters don't matter.
- Polite words such as "apu", "please" and "নম্বর" are ignored without being listed (src/words.stet). The seller's own lists override that, so if "amar" is a claim, "amar jonno" is one too.
- A phrase under `this:` is a polite word in a comment with no number, and unknown in one with a number, even if it's a usual polite word such as "শাড়িটা". It can't be on another list too.
- A mobile number is ignored as a polite word is, so it still parts a phrase such as "nibo na". It's read as any other number if its digits, with any 88, are a number in the stock.
- Emoji and punctuation are ignored unless they're listed. But a question mark makes a request unclear, and so does a refusal such as ❌ beside a claim.
- Two different cancel phrases in a row are set aside, as in "don't want cancel 12". "12 cancel, lagbe na" is a cancel.
- Several numbers count only as one list, as in "4, 7 book". "4-7 book" and "12 nibo 2" are set aside.
- A claim or a cancel is set aside if "sorry" or "সরি" is between two of its numbers, even if it's on the ignore list. So is one where any two or more numbers in a row, with only spaces or line breaks between them, spell a number in the stock, as 12 in "4 1 2 nibo".
- A number that's written as a count, a price or a face makes a request unclear, unless the seller has made its sign a claim or a cancel: "2 ta", "+1", "×2", "৳500", "500/-", "1,250", "<3". Only the signs in src/figures.stet are known, and ":3" only with a space or the comment's end on each side. So "sold :3❤️" claims 3.
- A comment is chat if it has no number and no claim or cancel phrase, even with other spacing or a longer ending, as in "lagbena" or "canceled". So a number that's spelled out, with no claim word, is missed, and so is a refusal such as "nite parbo na", though the seller can decide on any comment.
- A comment with a number is chat only if it has a chat word, and either names no sari in the stock or has no unknown word. So "21 sundor, rakhen" is chat.

What was on show:
- A sari is in view from its row's time in shown.csv until just before 15 seconds after the next row's. One that's in view by two rows counts once.
- A comment that lacks only a number to be a clear claim claims the sari in view, if there's exactly one.
- A number alone claims its sari if that's in view. It's written once, with only polite or ignored words and the marks # . , ! and । (or ৷, which looks the same). The ignore list can't allow another mark, or the sign of a count or a price.
- shown.csv crosses midnight by its own times, by the rule for comments below. If both files have only times of day, a comment is matched by its time of day. shown.csv never changes the comments' order.
- If there are no comments, shown.csv's times only have to be written like each other.

What an unclear comment flags:
- Each sari that it names, including those inside a range, such as "3-7", "3...7", "#7 - #3" or "৩ নং থেকে ৭ নং". It's a range even if the seller has its sign on her ignore or chat list, or if the dash ends a price, as in "2500/- 12 nibo".
- Each sari that its numbers spell once they're joined, whatever set it aside. So "1 2 chai na" flags 1, 2 and 12. If 1 or 2 isn't in the stock, the next rule applies too.
- Every sari, if it may be a claim and its number is missing, isn't in the stock, or may be a count, a price or a face. It may be a claim if it has a claim word, or has no sign of a cancel. So "21 nibo" and "21" flag every sari, and "21 cancel" doesn't. If it also cancels, a number is missing unless each claim or cancel word has its own, as in "12 cancel 15 nibo".
- Every sari, if it has a claim word and an unknown word, which may point at any of them. Words such as "na", "kina" and "theke" can't (src/reading.stet). With no claim word, an unknown word flags nothing more, so "don't cancel" flags only its author's queues.
- With anything in view, a comment that would flag every sari only because its number is missing, or may be a count, a price or a face, names the saris in view instead. It still flags every sari if it has any other number that isn't in the stock, or an unknown word that may point at a sari, even with no claim word, as in "2 ta lal". "ta" or "tk" is only a sign beside its number. In "2500.50 tk", only 50 is taken for a price.
- Each queue that its author was in at the time, if it may be a cancel. It may if it has a cancel word or a refusal such as ❌. It also may if it has a claim word and an unknown word, and would flag every sari without shown.csv, as "chai na" and "ager ta nibo" would. Here "na" is an unknown word, but the sign of a count or a price isn't, as in "12 ta nibo".

Late comments:
- A set-aside comment is late for a sari that it flags if all of that sari's pieces were taken when it was written. Comments with the same time go in their usual order. For a sari with no pieces, every comment is late.
- But a comment that could still move a piece isn't late. So it isn't if its author gets no piece, and cancels have since left fewer claims ahead of it than there are pieces.
- Nor is it late if its author gets a piece by an earlier claim, and it may cancel that. Any comment that names the sari may, even "12 nibo?", since the program can't tell that from "12 chai na".
- Neither exception applies if its author has since canceled that sari, since the comment then changes nothing.
- A sari that's flagged only by late comments shows `+`, and its queue's notice says that they might change the waiting list. Otherwise it shows `!` or `?`, going by the comments that aren't late, and its notice counts the late ones too.
- A bundle and its order say "Not final" just while a sari shows `!` or `?`, and the buyer is in its queue or has a set-aside comment that flags it, even a late one.

Order and buyers:
- Comments with the same time keep the file's order, or reverse it if the file runs from newest to oldest. It does if its times fall from one row to the next more often than they rise.
- Times with no date that have a gap of over 12 hours are taken to cross midnight, unless one of them can't be a time of day, such as "4:07" or "26:00:00".
- "23:59" is minutes and seconds, so "00:01" comes before it. The warning about a time that's out of order doesn't change the order. Equal times don't cause it, and nor does crossing midnight as above.
- A buyer who cancels and claims again goes to the back. Canceling a sari that she hasn't claimed does nothing.
- Names that differ only in case, spacing or invisible characters are one buyer. Namesakes with different ids are shown with their ids.
- A `seller:` entry is compared with every name that an account has commented under, as buyers' names are compared. The account is only in Buyers while one of its comments is decided as a claim or a cancel.
- A price has only digits, commas for thousands or lakhs, and at most two decimals. So "4.500" and "18,50" are mistakes.
- A `buyer_id` is a mistake if it's digits, perhaps with one decimal point or comma, then `E+` or `e+`, then digits. The first in the file is named, whatever its time.
- A line of words.txt ends at LF, CR LF, a lone CR or U+2028. A list's name later in a line is a mistake if it's a whole word, in any case, and a colon comes next, even after spaces. So "seller: Bestseller: Dhaka" is allowed.
- A mistake in a file, such as a missing name or a time that can't be read, stops the program with its line. No row is skipped unless it's empty.

Decisions and orders:
- `c` and `x` suggest the saris that a comment names, or that it claims from shown.csv. But both lines start empty if it's set aside and names more than one, if it was decided to claim one and cancel another, or if it's read as chat or "seller".
- A buyer can't have two pieces of one sari. A comment that asks for two with a known sign, as in "12 nibo 2 ta", is set aside, and can be decided for one.
- After a save or an undo, `u` is about that comment until a key moves, finds or opens, or the mouse selects another row or page. ↑ ↓ Home End and the page keys count even if the highlight stays put, and ← → count if they switch the page. Esc, `c`, `x`, `n`, `p`, `P` and the keys inside a box don't count.
- Otherwise `u` is about the open comment or the highlighted row. The first row counts as picked when a page is opened or a search is changed. But if Esc goes back to a list where a decision has put another comment under the highlight, `u` does nothing until a row is picked.
- A decided comment takes effect at the time when it was written.
- A decision belongs to a comment's buyer, time and text, so it survives a new export that writes them the same way. With no `buyer_id`, the buyer is the name on her first comment, with any invisible characters. If no comment matches, the decision stops counting, but it's kept, with a warning at the start. If its sari has left the stock, the comment is set aside again.
- orders/all.txt leaves out buyers who get nothing. Prices have no currency sign.

The screen, which is what SPEC.md calls "the browser":
- A column of numbers grows to fit them, and names and comments are cut off instead. A long list of saris ends in "…", and Enter shows all of it.
- Where a list has no room for a namesake's id, it shows the last four characters, as in "Nusrat Ja…8901". If those don't tell the namesakes apart, it numbers them in the order of their first comments, as in "Nusrat Jahan…#2". A bundle's title cuts off her name to keep the whole id, if that can fit.
- The box for a decision shows only the start of a very long comment. Its own page shows all of it.
