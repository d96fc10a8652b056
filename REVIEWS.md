# Reviews

## 2027-01-08, at a6b959d
I ran the built program on a terminal, and found three bugs. The cases use the sample's stock and words unless they say otherwise, and their comments are a second apart.

I tried about 100 odd comments, cancels that meet late comments and shown.csv, ties, and times that cross midnight. I tried broken, doubled and linked files, a new export, two copies at once, a decisions.json that was cut short while in use, the decision box, undo, and screens down to 1 by 1. Nothing panicked, and no saved decision was lost. With 100,000 comments and 508 saris, half of the comments set aside, starting and deciding each took 3 s, and printing all orders took 1 s.

### Bugs, worst first
**1. A buyer's "chai na" (I don't want it) shows `+` on her own sari, so two final orders can promise one piece.**
- Input: the stock is just sari 12, with one piece. Rina writes `12 nibo`, Mita `12 nibo` and Rina `chai na`.
- Right: 12 shows `!` or `?`, and Rina's order says "Not final", as it does after `ager ta cancel`. README.md says that a comment which might cancel its author's own piece isn't late. See also rules 1 and 5 in NOTES.md.
- Seen: 12 shows `+`, "waiting list only", and `P` prints Rina a final order for it. Once her comment is decided as a cancel of 12, `P` prints Mita a final order for the same piece.
- With the sample's whole stock, 12 also shows `+` after `chai na`, `চাই না`, `nibo না`, `ager ta chai na` or `21 chai na`. Its queue says that the comment "might change the waiting list". Rina's order is then held up only by the other saris, which haven't sold out.
- With shown.csv, her sari may have no flag at all. Its rows are `1:00,12`, `2:00,1` and `3:00,`. Rina writes `12 nibo` at 1:01, Mita `12 nibo` at 1:02, Dipa `1 nibo` at 2:01 and Rina `chai na` at 2:20. Rina is in no queue but 12's, yet only 1 is flagged, and her order for 12 is final.

**2. A buyer who corrects her number gets both saris.**
- Input: Rina writes `12 sorry 15 nibo`, or `12, sorry, 15 nibo`, and Mita `12 nibo`.
- Right: Rina's comment is set aside, and flags 12 and 15. She means 15 in place of 12, and SPEC.md says that an unclear comment is set aside. The seller didn't list "sorry" in words.txt.
- Seen: it's read as "claims 12, 15", and nothing is flagged. Rina's final order is for 7,450, not 950, and Mita waits for a sari that Rina didn't want.

**3. A face or a count can claim the sari that has its digit.**
- Input: shown.csv has `1:00,12` and `2:00,`. Rina writes `sold :3❤️` at 1:05, and Mita `sold` at 1:06.
- Right: Rina's comment is set aside and flags 12, as `sold :3` and `sold :3 ❤️` are. NOTES.md says that a number written as a count or a face makes a request unclear.
- Seen: it's read as "claims 3", and nothing is flagged. Rina has a final order for sari 3, at 3,200, and Mita has one for 12, though Rina asked first.
- `sold :3!!` and `sold :-3` also claim 3. `nibo ➕1` and `nibo ＋1` claim sari 1, though `nibo +1` is set aside. README.md does warn that an unknown mark is ignored.

### For the owner to decide
Each of these follows README.md or NOTES.md, but could hurt a buyer.
- **Should a cancel with no number and no listed word be set aside if its author is in a queue?** `nite parbo na` (I can't take it) and `cancle` are chat, so they hold up no order.
- **Should more possible claims be set aside?** `baro number`, `eta rakhen`, `21 sundor, rakhen` and `12 sundor 🙋` are chat. With 15 in view, `12 ar eta` flags only 12.
- **Should the sample's words ignore "is" and "er"?** With them, the question `is 12 sold` claims 12, and `12 er 2 nibo` (two of 12) claims 2 and 12.
- **Should a claim be set aside if it may be for the sari in view?** With 12 in view, `2 nibo` claims 2, and `1️⃣ 2️⃣ ✅` claims 1 and 2. A `sold` that comes 16 seconds after 15 replaced 12 claims 15, with no flag.
- **Should the first screen warn when a `seller:` name matches several ids?** With `seller: Moni`, the `12 nibo` of a buyer who is also called Moni is read as "seller".
- **Should it warn of a column that's nearly `buyer_id`?** One called `Buyer ID` is ignored, so one Rina's `12 cancel` counts against another Rina's claim.
- **Should old orders be removed or marked?** After Rina's claim is decided as neither and Mita's order is printed, orders/ has a final order of sari 12 for each. A second copy of the program also prints from the old queues, until it saves a decision of its own.
- **Should a decision be dropped if its comment has a twin?** With no `time` column, Rina writes `nibo` twice, decided as 12 and then 4. If a new export lacks the first, the second claims 12. The first screen says only that one decision matches no comment.
- **Should times with no date cross midnight if they start at 00:00?** If they count from the video's start, as in `00:01:00`, a replay viewer's claim at `14:00:00` takes the piece. The first screen does warn of that line.
