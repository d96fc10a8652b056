# Notes

## Rules that must always hold
These go by how the program reads each comment, and by which comments it takes for one buyer's. Both can be wrong, as "Limits" in README.md says. A rule about an order holds when it's printed, since the file doesn't change afterward.

1. Pieces go to the earliest claims that still stand. I never promise more than I have, and none is left over while somebody waits.
2. Claiming again never gets a buyer a second piece, and never costs her her place.
3. When a buyer cancels, her piece goes to the next person waiting, and nobody else loses a place.
4. An unclear comment, late or not, changes nobody's place, pieces or total, and stays in Set aside until I decide it. Every queue that it might affect is flagged, as "What an unclear comment flags" below says.
5. Every claim leads to the comment that made it, just as the buyer wrote it.
6. A buyer's order has just the pieces that the queues give her.
7. An order is never final while a set-aside comment might cancel one of its pieces. A cancel that's read as chat isn't set aside.
8. An order is always final if its buyer has no set-aside comment and is in no flagged queue.
9. Every decision that I've already saved still counts as I made it, while it's in decisions.json, its saris are in the stock, and comments.csv writes its comment's buyer, time and text as before.
10. `u` only ever undoes the decision on a comment that I picked or have just decided.
11. My own comments never take a piece or flag a queue, unless I decide one myself.
12. A mobile number at the start or end of a comment, with a space between, never changes how that comment counts, unless it's a number in the stock.
13. Unless I decide it, a comment with no number only ever claims the one sari that was in view, and never cancels.
14. Adding shown.csv never changes the meaning of a clear claim or cancel, chat, my own comment or one that I've decided.

## Other rules
These are the rules that neither SPEC.md nor README.md gives.

Reading a comment:
- A comment counts only if every word in it is known, since one unknown word can reverse it: "12 nibo na" means "I won't take 12".
- The longest listed phrase wins, so "nibo na" beats "nibo". Case, apostrophes and invisible characters don't matter.
- Polite words such as "apu", "please" and "নম্বর" are ignored without being listed (src/words.stet). The seller's own lists override that, so if "amar" is a claim, "amar jonno" is one too. A polite word inside a phrase parts it, as in "nibo apu na".
- A phrase under `this:` can't be on another list too. It's unknown in a comment with a number even if it's a usual polite word, such as "শাড়িটা".
- Emoji and punctuation are ignored unless they're listed. But a question mark makes a request unclear, and so does a refusal such as ❌ beside a claim.
- Two different cancel phrases in a row are set aside, as in "don't want cancel 12". "12 cancel, lagbe na" is a cancel.
- Several numbers count only as one list, as in "4, 7 book" or "1, 2 nibo", and not "4-7 book" or "12 nibo 2". They aren't a list if "sorry" or "সরি" is between two of them, even if it's on the ignore list. Nor are they if two or more in a row, with only spaces or line breaks between them, spell a number in the stock, as 12 in "4 1 2 nibo".
- A number that's written as a count, a price or a face makes a request unclear, unless the seller has made its sign a claim or a cancel: "2 ta", "+1", "×2", "৳500", "500/-", "1,250", "<3". Only the signs in src/figures.stet are known, and ":3" only with a space or the comment's end on each side.
- A comment is chat if it has no claim or cancel phrase, even with other spacing or a longer ending, as in "lagbena" or "canceled". If it has a number, it also needs a chat word, and either names no sari in the stock or has no unknown word.

What an unclear comment flags:
- Each sari that it names, including those inside a range, such as "3-7", "3...7", "#7 - #3" or "৩ নং থেকে ৭ নং". It's a range even if the seller has its sign on her ignore or chat list, or if the dash ends a price, as in "2500/- 12 nibo".
- Each sari that its numbers spell once they're joined, whatever set it aside. So "1 2 chai na" flags 1, 2 and 12.
- Every sari, if it may be a claim and its number is missing, isn't in the stock, or may be a count, a price or a face. It may be a claim if it has a claim word, or has no sign of a cancel. So "21 nibo" and "21" flag every sari, and "21 cancel" doesn't. If it also cancels, a number is missing unless each claim or cancel word has its own, as in "12 cancel 15 nibo".
- Every sari, if it has a claim word and an unknown word, which may point at any of them. Words such as "na", "kina" and "theke" can't (src/wording.stet). With no claim word, an unknown word flags nothing more, so "don't cancel" flags only its author's queues.
- With anything in view, a comment that would flag every sari only because its number is missing, or may be a count, a price or a face, names the saris in view instead. So "nibo?" and "2500 taka?" flag just those, and "2 ta nibo" flags 2 as well. It still flags every sari if it has any other number that isn't in the stock, or an unknown word that may point at a sari, even with no claim word, as in "2 ta lal". "ta" or "tk" is only a sign beside its number. In "2500.50 tk", only 50 is taken for a price.
- Each queue that its author was in at the time, if it may be a cancel. It may if it has a cancel word or a refusal such as ❌. It also may if it has a claim word and an unknown word, and would flag every sari without shown.csv, as "chai na" and "ager ta nibo" would, and "5 chai na" wouldn't. Here "na" is an unknown word, but the sign of a count or a price isn't, as in "12 ta nibo".

Times:
- Comments with the same time keep the file's order, or reverse it if the file runs from newest to oldest. It does if its times fall from one row to the next more often than they rise.
- Times with no date don't cross midnight if one of them can't be a time of day, such as "26:00:00" or "4:07". "23:59" is minutes and seconds too, so "00:01" comes before it.
- Neither equal times nor crossing midnight causes the warning about a time that's out of order.
- shown.csv crosses midnight by its own times, by the same rule as the comments. If both files have only times of day, a comment is matched by its time of day. If there are no comments, shown.csv's times only have to be written like each other.
- A sari that's in view by two rows of shown.csv counts once.

Buyers:
- A buyer who cancels and claims again goes to the back. Canceling a sari that she hasn't claimed does nothing.
- Names that differ only in case, spacing or invisible characters are the same name.
- A `seller:` entry is compared in that way with every name that an account has commented under. The account is only in Buyers while one of its comments is decided as a claim or a cancel.

Mistakes in the files:
- A mistake, such as a missing name or a time that can't be read, stops the program with its line. No row is skipped unless it's empty.
- A price has only digits, commas for thousands or lakhs, and at most two decimals. So "4.500" and "18,50" are mistakes.
- A line of words.txt ends at LF, CR LF, a lone CR or U+2028, and is a remark if it starts with `#`. In any other line, a second list's name is a mistake if it's a whole word, in any case, and a colon comes next, even after spaces. So "seller: Bestseller: Dhaka" is allowed.

Decisions and orders:
- `c` and `x` suggest the saris that a comment names, or that it claims from shown.csv. But both lines start empty if it's set aside and names more than one, if it was decided to claim one and cancel another, or if it's read as chat or "seller".
- A buyer can't have two pieces of one sari, so "12 nibo 2 ta" can only be decided for one.
- A decided comment takes effect at the time when it was written.
- If no comment matches a decision, it stops counting, but it's kept. With no `buyer_id`, its buyer is the name on her first comment, with any invisible characters.
- Prices have no currency sign.

The screen, which is what SPEC.md calls "the browser":
- A column of numbers grows to fit them, and names and comments are cut off instead. A long list of saris ends in "…", and Enter shows all of it.
- Where a list has no room for a namesake's id, it shows the last four characters, as in "Nusrat Ja…8901". If those don't tell the namesakes apart, it numbers them in the order of their first comments, as in "Nusrat Jahan…#2". A bundle's title cuts off her name to keep the whole id, if that can fit.
- The box for a decision shows only the start of a very long comment. Its own page shows all of it.
