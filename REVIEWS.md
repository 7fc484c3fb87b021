# Reviews

## 2027-01-09, at 550f061
**No bug found.**

### What was tried
All of it ran against the built server.
- 60 random rounds of 26 laboratories, each with a kill just after its deadline, against a model
  written for this review. They mixed synonyms, groups, stretches, standing plans, dismissals,
  agreements and quarters out of order. All 12,800 lists matched, plain, by grade and with `?new=true`.
- The edges of positions and of territory, odd text, deadlines in 9999, and foreign or broken cursors.
- A stranger, an applicant, a third member and the curator on another's overlap, and 190 races of a
  withdrawal with an agreement. A second server on the same data, and damaged data, are refused.
- 500 members with 200 standing targets each, which close in 100 to 106 seconds. Also genes with 20
  locations and the longest names against stretches, and 60 quarters of new overlaps for the same pairs.

### For the owner to decide
Each of these was seen. None breaks README.md or NOTES.md, but each could hurt a laboratory. Worst first.

**A plan or a name can get out**
1. **A partner can test guesses without a new agreement.** Ann and Bo were introduced over gene X. Ann
   then sealed X and 199 guesses. With no hit the overlap continued, which tells her that Bo plans none
   of them. With a hit it gave way to her only new overlap, on X and the guessed gene, which all but
   names Bo. Should an introduction cost Bo that much, every quarter?
2. **The curator can fish.** With an account of their own, and all but Ann dismissed for the closing,
   the curator learned which 2 of 200 guesses she plans. The only sign was that those dismissed got
   `not_compared`. Should a round need a least number of members?
3. **Anyone can join under a real laboratory's name and contact,** and only the id tells the two apart.
   One address made 600 accounts in 3 seconds, and no route removes them. Should joining take an invitation?
4. **The limit can be passed by a gene that's listed after sealing.** An unlisted Yr9 counted as 1,000
   under a limit of 5,000,000. Once listed at 240,000,000 positions, it was compared over all of them.
5. **An agreement never lapses.** Ann agreed and then dropped the target. Four rounds later the other
   agreed, and got her name and that target. Only the old round's list still showed her the overlap.
6. **A withdrawn agreement can come back.** Agree, withdraw, and resend the first request with the same
   `idempotency-key`: the other's agreement then introduced them. The same happened after the data file's
   last 100 bytes were cut off. The server starts on a file that's cut short, even by half, and only
   its log says so.
7. **The data isn't encrypted.** A search of its file finds the sealed genes' names.

**Both laboratories can get an empty list, though they work on the same thing**

8. **An invisible character makes a second reference or chromosome.** `R` with a byte order mark in
   front, as a spreadsheet's export may have, was accepted beside `R`, and the same stretch on each
   didn't meet. `4B` with a zero-width space, and `chr4B`, were accepted beside `4B`. None can be removed.
9. **A gene's name can miss.** `Rht-B1` in the crop "Triticum aestivum", or with a non-breaking hyphen,
   didn't meet wheat's `Rht-B1`. Only the writer is warned, in `unlisted_genes`. If the curator drops a
   synonym after sealing, even that reply had no warning. Should a list count its unlisted genes?
10. **Stretches aren't widened to genes.** Two stretches in different parts of Rht-B1 met neither each
    other nor rice's equivalent SLR1. SPEC.md asks for the first, but leaves the second open.

**The service can stall**

11. **A closing stops when memory is full.** Each round keeps a copy of the standing plans, and nothing
    removes one. With `STET_MEMORY=256M` and 100 of the largest plans, the seventh round stayed
    `closing`, so no standing plan or table could change. Only the log said why. A restart with more
    memory finished it. Should old rounds be removed, or kept on disk?

Not tried: the gaps in data from earlier builds, and whether a reply's timing gives anything away.

## 2027-01-09, at 45f37eb
**No bug found.** This review looked where the one above didn't.

### What was tried
All of it ran against the built server.
- Data that four earlier builds wrote (25cb573, fe422ec, af625ee and e6aead6), opened directly and
  through each build in turn. Each had 150 laboratories, and was killed with two rounds closing. All
  8,540 lists matched a model written for this review, and no earlier list or introduction changed.
- Timing. Over 60,000 reads of an overlap, the median didn't move with the other's agreement or the size
  of its plan. A closing's length does show about how many took part: 70 ms for 30, and 180 ms for 60.
- Logging out and changing a password, each followed by a kill. Also login names that differ in case,
  joining while signed in, and changing the curator's settings.
- Misspelled and repeated fields and query parameters, odd numbers and dates, gene names such as `null`
  and `Na+/H+` in a query, the pages of the other three lists, and README.md's example.
- Disk writes that fail while a round is closing. It finished by itself once they worked again, with
  each overlap once. An agreement that got 507 meanwhile wasn't kept.
- The slowest closing steps that the limits seem to allow, 48 quarters of the longest non-ASCII plans,
  a dismissal with 16,000 pending agreements, and 500 members whose genes all have 20 locations.

### For the owner to decide
These go on from the eleven above. Each was seen, and none breaks README.md or NOTES.md. Worst first.

**A plan can get out**

12. **One known gene names a laboratory, with no agreement at all.** Say everyone knows that only Bo
    works on gene X. Ann sealed X and 199 guesses. One of her overlaps listed X and the two guesses that
    Bo plans, apart from another laboratory's hits. Unlike gap 1, this needs no introduction. Should an
    overlap show which of her targets are in it before both agree?
13. **A mistyped limit can't be mended once anyone has sealed.** The curator set 5,000,000,000 for
    5,000,000, and Ann sealed all of 4B. The correction got 409 `limits_fixed`, even with Ann dismissed,
    and no route removes a round. At closing she found Bo's standing stretch, though he had done nothing
    in that round. The curator can only keep her dismissed, or put the deadline off for good.
14. **A round for a past quarter brings expired standing targets back.** Bo's stood through 2027-Q2, and
    met nothing in 2027-Q3. A round for 2026-Q4, opened after that, compared it again. That also lifts
    the 200 guesses of gap 2: with 100 rounds dated from 1000-Q1, the curator and one member's account
    found all 50 of a laboratory's standing genes among 20,000, in 6 seconds. Those rounds come last in
    `GET /rounds`. Should a new round have to follow the last one?
15. **A curator can't be replaced.** After a restart with a new `CURATOR_NAME`, the old curator still
    logged in and dismissed a member, and no route removes them. A new `CURATOR_PASSWORD` under the same
    name is ignored. So one who has left, or a thief who has the password, can go on as in gap 14.

**Both laboratories can get an empty list, though they work on the same thing**

16. **The curator can lose a gene's synonyms and group without a sign.** Sending `RHT-B1` with only a
    new location got 204, and replaced Rht-B1 whole. Its overlap with rice's SLR1 was gone in the next
    round, with nothing in `unlisted_genes`. `DELETE /genes` with the synonym Rht1 removes the whole gene
    too. No route lists the genes, so such a slip is hard to find.
17. **Two listed genes on the same ground don't meet.** Lr34 and Yr18, listed separately at the very
    same location, gave no overlap, though a stretch there meets either. Should the curator be warned?

**Smaller**

18. **An introduction can be one-sided.** Ann set her contact to one zero-width space, and then agreed.
    She got Bo's address, and he got her name and a blank. Once dismissed, she still saw the new contact
    that he set afterward.
19. **An outage over the deadline costs the round.** It closes as the server starts, and a later
    deadline gets 409 `round_closed`, so those who couldn't seal are left out of that quarter.
20. **Shortening a chromosome leaves stretches past its end.** Two standing stretches at 690,000,000
    still met after 4B was corrected to 673,810,255. Sending the same plan again got 422.

Not tried: setting the machine's clock back, restoring a backup, and running behind a proxy.
