# Reviews

## 2027-01-09, at 550f061
**No bug found.**

### What was tried
All of it ran against the built server.
- 60 random rounds of 26 laboratories, each with a kill just after its deadline, against a model
  written for this review. They mixed synonyms, groups, stretches, standing plans, dismissals,
  agreements and quarters out of order. All 12,800 lists matched, plain, by grade and with `?new=true`.
- The edges of positions and of territory, odd text, deadlines in 9999, and foreign or broken cursors.
- A stranger, an applicant, a third member and the curator on another's overlap, and 190 races of a
  withdrawal with an agreement. A second server on the same data, and damaged data, are refused.
- 500 members with 200 standing targets each, which close in 100 to 106 seconds. Also genes with 20
  locations and the longest names against stretches, and 60 quarters of new overlaps for the same pairs.

### For the owner to decide
Each of these was seen. None breaks README.md or NOTES.md, but each could hurt a laboratory. Worst first.

**A plan or a name can get out**
1. **A partner can test guesses without a new agreement.** Ann and Bo were introduced over gene X. Ann
   then sealed X and 199 guesses. With no hit the overlap continued, which tells her that Bo plans none
   of them. With a hit it gave way to her only new overlap, on X and the guessed gene, which all but
   names Bo. Should an introduction cost Bo that much, every quarter?
2. **The curator can fish.** With an account of their own, and all but Ann dismissed for the closing,
   the curator learned which 2 of 200 guesses she plans. The only sign was that those dismissed got
   `not_compared`. Should a round need a least number of members?
3. **Anyone can join under a real laboratory's name and contact,** and only the id tells the two apart.
   One address made 600 accounts in 3 seconds, and no route removes them. Should joining take an invitation?
4. **The limit can be passed by a gene that's listed after sealing.** An unlisted Yr9 counted as 1,000
   under a limit of 5,000,000. Once listed at 240,000,000 positions, it was compared over all of them.
5. **An agreement never lapses.** Ann agreed and then dropped the target. Four rounds later the other
   agreed, and got her name and that target. Only the old round's list still showed her the overlap.
6. **A withdrawn agreement can come back.** Agree, withdraw, and resend the first request with the same
   `idempotency-key`: the other's agreement then introduced them. The same happened after the data file's
   last 100 bytes were cut off. The server starts on a file that's cut short, even by half, and only
   its log says so.
7. **The data isn't encrypted.** A search of its file finds the sealed genes' names.

**Both laboratories can get an empty list, though they work on the same thing**

8. **An invisible character makes a second reference or chromosome.** `R` with a byte order mark in
   front, as a spreadsheet's export may have, was accepted beside `R`, and the same stretch on each
   didn't meet. `4B` with a zero-width space, and `chr4B`, were accepted beside `4B`. None can be removed.
9. **A gene's name can miss.** `Rht-B1` in the crop "Triticum aestivum", or with a non-breaking hyphen,
   didn't meet wheat's `Rht-B1`. Only the writer is warned, in `unlisted_genes`. If the curator drops a
   synonym after sealing, even that reply had no warning. Should a list count its unlisted genes?
10. **Stretches aren't widened to genes.** Two stretches in different parts of Rht-B1 met neither each
    other nor rice's equivalent SLR1. SPEC.md asks for the first, but leaves the second open.

**The service can stall**

11. **A closing stops when memory is full.** Each round keeps a copy of the standing plans, and nothing
    removes one. With `STET_MEMORY=256M` and 100 of the largest plans, the seventh round stayed
    `closing`, so no standing plan or table could change. Only the log said why. A restart with more
    memory finished it. Should old rounds be removed, or kept on disk?

Not tried: the gaps in data from earlier builds, and whether a reply's timing gives anything away.
