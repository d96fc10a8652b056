# Reviews

## 2027-01-08, at a6b959d
I ran the built program on a terminal, and found three bugs. The cases use the sample's stock and words unless they say otherwise, and their comments are a second apart.

I tried about 100 odd comments, cancels that meet late comments and shown.csv, ties, and times that cross midnight. I tried broken, doubled and linked files, a new export, two copies at once, a decisions.json that was cut short while in use, the decision box, undo, and screens down to 1 by 1. Nothing panicked, and no saved decision was lost. With 100,000 comments and 508 saris, half of the comments set aside, starting and deciding each took 3 s, and printing all orders took 1 s.

### Bugs, worst first
**1. A buyer's "chai na" (I don't want it) shows `+` on her own sari, so two final orders can promise one piece.**
- Input: the stock is just sari 12, with one piece. Rina writes `12 nibo`, Mita `12 nibo` and Rina `chai na`.
- Right: 12 shows `!` or `?`, and Rina's order says "Not final", as it does after `ager ta cancel`. README.md says that a comment which might cancel its author's own piece isn't late. See also rules 1 and 5 in NOTES.md.
- Seen: 12 shows `+`, "waiting list only", and `P` prints Rina a final order for it. Once her comment is decided as a cancel of 12, `P` prints Mita a final order for the same piece.
- With the sample's whole stock, 12 also shows `+` after `chai na`, `চাই না`, `nibo না`, `ager ta chai na` or `21 chai na`. Its queue says that the comment "might change the waiting list". Rina's order is then held up only by the other saris, which haven't sold out.
- With shown.csv, her sari may have no flag at all. Its rows are `1:00,12`, `2:00,1` and `3:00,`. Rina writes `12 nibo` at 1:01, Mita `12 nibo` at 1:02, Dipa `1 nibo` at 2:01 and Rina `chai na` at 2:20. Rina is in no queue but 12's, yet only 1 is flagged, and her order for 12 is final.

**2. A buyer who corrects her number gets both saris.**
- Input: Rina writes `12 sorry 15 nibo`, or `12, sorry, 15 nibo`, and Mita `12 nibo`.
- Right: Rina's comment is set aside, and flags 12 and 15. She means 15 in place of 12, and SPEC.md says that an unclear comment is set aside. The seller didn't list "sorry" in words.txt.
- Seen: it's read as "claims 12, 15", and nothing is flagged. Rina's final order is for 7,450, not 950, and Mita waits for a sari that Rina didn't want.

**3. A face or a count can claim the sari that has its digit.**
- Input: shown.csv has `1:00,12` and `2:00,`. Rina writes `sold :3❤️` at 1:05, and Mita `sold` at 1:06.
- Right: Rina's comment is set aside and flags 12, as `sold :3` and `sold :3 ❤️` are. NOTES.md says that a number written as a count or a face makes a request unclear.
- Seen: it's read as "claims 3", and nothing is flagged. Rina has a final order for sari 3, at 3,200, and Mita has one for 12, though Rina asked first.
- `sold :3!!` and `sold :-3` also claim 3. `nibo ➕1` and `nibo ＋1` claim sari 1, though `nibo +1` is set aside. README.md does warn that an unknown mark is ignored.

### For the owner to decide
Each of these follows README.md or NOTES.md, but could hurt a buyer.
- **Should a cancel with no number and no listed word be set aside if its author is in a queue?** `nite parbo na` (I can't take it) and `cancle` are chat, so they hold up no order.
- **Should more possible claims be set aside?** `baro number`, `eta rakhen`, `21 sundor, rakhen` and `12 sundor 🙋` are chat. With 15 in view, `12 ar eta` flags only 12.
- **Should the sample's words ignore "is" and "er"?** With them, the question `is 12 sold` claims 12, and `12 er 2 nibo` (two of 12) claims 2 and 12.
- **Should a claim be set aside if it may be for the sari in view?** With 12 in view, `2 nibo` claims 2, and `1️⃣ 2️⃣ ✅` claims 1 and 2. A `sold` that comes 16 seconds after 15 replaced 12 claims 15, with no flag.
- **Should the first screen warn when a `seller:` name matches several ids?** With `seller: Moni`, the `12 nibo` of a buyer who is also called Moni is read as "seller".
- **Should it warn of a column that's nearly `buyer_id`?** One called `Buyer ID` is ignored, so one Rina's `12 cancel` counts against another Rina's claim.
- **Should old orders be removed or marked?** After Rina's claim is decided as neither and Mita's order is printed, orders/ has a final order of sari 12 for each. A second copy of the program also prints from the old queues, until it saves a decision of its own.
- **Should a decision be dropped if its comment has a twin?** With no `time` column, Rina writes `nibo` twice, decided as 12 and then 4. If a new export lacks the first, the second claims 12. The first screen says only that one decision matches no comment.
- **Should times with no date cross midnight if they start at 00:00?** If they count from the video's start, as in `00:01:00`, a replay viewer's claim at `14:00:00` takes the piece. The first screen does warn of that line.

## 2027-01-08, at 45c7aae
I ran the built program on a terminal, looking where the review above didn't, and found three more bugs. The code hasn't changed since that review, so its bugs are still open. The cases are set up as above.

I tried deciding and undoing from inside a queue, keys typed in a burst, pastes, and 2,000 random keys with resizes and control characters in the names and comments. I tried slips in words.txt, files that a spreadsheet has changed, last week's folder used again, odd folder names, two copies saving 80 decisions at once, and about 140 more comments. Nothing panicked. Sales of 100,000 comments that were all about one sari, or all by one buyer, took at most about 5 s to start or decide. Printing 20,000 orders took 12 s.

### Bugs, worst first
**1. In a queue, `u` straight after a decision can erase another buyer's decision.**
- Input: Rina writes `12?` and Dipa `12 nibo?`. Type `12` and Enter to open the queue. Press `c` and Enter, which gives Rina the piece. Then press ↓, `n` and Enter to decide Dipa's comment as neither, and `u` to take that back.
- Right: Dipa's comment is set aside again, as in case 2 of TICKET.md, or else nothing happens. Either way Rina keeps her piece, since the seller never moved back to her comment. See rule 9 in NOTES.md.
- Seen: after the save, Rina's row is the highlighted one. `u` deletes her decision from decisions.json, and keeps Dipa's. Nobody gets 12, and Rina has no order in orders/all.txt. The notice, "That comment is read by its words again", doesn't say whose it was.
- It also happens if Dipa's comment is decided on its own page, and `u` follows Esc. And it happens if Dipa wrote first and is decided second, as a claim, so that both rows stay in the queue.

**2. If two lists share a line of words.txt, cancels become claims, with no warning.**
- Input: words.txt is the one line `claim: nibo, book, cancel: cancel, nibo na`. Rina writes `12 nibo`, Mita `12 nibo` and Rina `12 nibo na`.
- Right: the program stops and names the line, as NOTES.md says of a mistake in a file, or else it reads both lists. The seller put `nibo na` after `cancel:`, so it can't be a claim.
- Seen: `12 nibo na` is read as "claims 12". Nothing is set aside or flagged, Rina has a final order for 6,500, and Mita waits.
- The same happens if the lists are on two lines that are parted by a lone CR, or by U+2028. A comments.csv with lone CRs is refused.

**3. A new export can drop a decision whose comment is still there.**
- Input: there's no `buyer_id`. `Rina Das` writes `hello` at 0:10, with an invisible U+200E after her name. At 1:00 she writes `12 nibo` without it, and at 1:01 Mita writes `12 nibo`. Rina's claim is decided as neither. A new export lacks only the `hello`.
- Right: the decision still counts, and Mita gets 12. NOTES.md says that such names are one buyer, and that a decision survives a new export. Its own row hasn't changed at all.
- Seen: Rina has a final order for 12, and Mita waits. The first screen does say "1 saved decision doesn't match any comment", but not which.

### For the owner to decide
Each of these follows README.md or NOTES.md, but could hurt a buyer.
- **Should ids such as `1.00012E+14` be refused?** A spreadsheet may save long ids like that, so that strangers share one. Rina's `12 nibo` and Mita's `4 nibo` then make one final order for Rina, at 8,350, and another buyer's `12 cancel` is read as Rina's. There's no warning, and Mita's comment is shown under Rina's name, even on its own page.
- **Should decisions survive a change in how the times are written?** The first screen may say "Give dates, to be sure who was first". Once the seller does, none of her decisions matches, and a claim that she had decided as neither gets a final order. The first screen only counts them.
- **Should decisions be tied to one sale?** With no `time` column, Rina's `nibo` is decided as a claim on 12. If the folder is used again with next week's comments.csv, her new `nibo` claims 12 and isn't set aside.
- **Should the program warn if decisions.json goes missing while it runs?** If the file is moved, the next decision starts a new one. The earlier decisions stop counting, and the notice says only "Saved".
- **Should a number before "saree" be taken for a count?** `I want 2 saree` and `২ শাড়ি নিব` (I'll take two saris) claim sari 2, with no flag, though `2 ta nibo` is set aside.
- **Should `c` suggest a number that was read as a count?** For `nibo +1`, the box starts with 1. Enter claims sari 1, and typing `2` first claims 12, not 2.
