# Notes

## Rules that must always hold
1. No other laboratory learns my name or my plans unless we have both agreed, and then only the
   targets that overlap, and whether that overlap continues. No route shows my plans to the curator,
   who is trusted all the same.
2. Nobody agrees on my behalf, and nobody can look at my name and then take back their own.
3. Two stretches overlap only if they share at least one position on the same chromosome of the
   same reference.
4. An entry is accepted only if its territory, with each gene counted as at least its extent at that
   moment, is within the round's limit.
5. Nobody but me can change my entry, and once the deadline has passed nobody can. No overlap is
   shown before then.
6. If another member plans my gene, under any of its names or as its equivalent in another crop, or
   shares a position with me, we are both told, once in each round's list. That goes for sealed
   targets and for the standing ones that closing takes, unless closing skips one of us.
7. Nobody can make the store grow by sending the same requests again. When it's full, no member can
   seal an entry.
8. An empty list of overlaps, without `?new=true`, means that something of mine was compared, and met
   none of the others that were. All of mine was, but for the `left_out` standing targets. The
   exception is a round that closed before `not_compared` was added, which answers as it did.
9. No reply to another laboratory or to the curator shows that I was skipped.
10. No reference or chromosome gains a second spelling.
11. What's compared for me in a round, sealed and standing together, is within 200 targets and the
    limit that the round has at its deadline, and I can't change it after that. The entry counts as it
    did when it was sealed, and a standing target as it does at closing.
12. An agreement never comes to cover a laboratory or a target that wasn't in the overlap when it was
    given.
13. Nobody else learns anything of my standing plan that they wouldn't learn if I had sealed its taken
    targets.
14. If nothing changes while I read them, the pages with `?order=grade` have exactly the overlaps that
    the plain list has, each once.
15. With `?order=grade`, no overlap comes before one of a better grade.
16. A curator who has been replaced can do nothing.
17. No round is opened once a later quarter has begun and its deadline has passed.
18. A row that leaves out a gene's synonyms, group or locations never changes them.
19. No reference, chromosome, crop, gene's name, synonym or group gains an invisible character.

## Other rules
- Before an introduction, a laboratory learns that an overlap exists, its grade, and which of its own
  targets are in it. That tells it that some unnamed member works there, and the top grade tells it
  that the trait and the method are the same as its own.
- An introduction discloses only the targets that are in the overlap, and not the whole entry.
- A member is whoever the curator admits. That needs no second person, and a round needs no least
  number of entries. The limit on territory is for each account.
- Anyone can join, at 600 accounts an hour from one address, under any laboratory's name and contact.
  Nothing removes an account, so strangers can crowd the curator's list and slowly fill the store.
- A stretch that's shorter than `gene_territory` counts as that much, or single positions could probe
  the whole genome for almost nothing. Targets that cover the same ground each count, since each
  probes another trait or method.
- No change to the tables is refused because of an entry, which would tell the curator what's planned.
- Crops, gene names, groups, traits and methods are compared without regard to case or to spaces at
  their ends. Traits and methods are otherwise free text, and affect only the grade.
- A reference and a chromosome have to be spelled just as the curator lists them, and a stretch has
  to fit on its chromosome. A chromosome's length can be corrected, but it can't be removed.
  If a batch has it twice, the last length counts.
- An accented letter that's typed as one character or as two is the same letter, so that too makes a
  second spelling. Two spellings in old data stay apart, and each can still be corrected or, for a
  reference, given more chromosomes. A refusal then quotes the one that sorts first.
- `invisible_character` comes before any other refusal of what a batch or plan has in it, except a 400.
  Traits, methods and laboratories' names may have such characters. A stretch or a location never adds
  a name, so one that's spelled with such a character, and isn't listed so, gets `unlisted_stretch`.
- A reference in old data that has an invisible character can still be given more chromosomes. A gene's
  name, synonym or group that has one is kept, but can't be sent again in a row, an entry or a plan.
- A gene that isn't in the tables is accepted, and the reply lists it in `unlisted_genes`. If it's
  still unlisted at closing, it meets only the same name in the same crop.
- A name or a synonym means one gene in its crop. A gene has up to 50 synonyms and 20 locations.
- A row for a listed gene respells its crop and name as the row has them. Locations that it keeps aren't
  checked again, even if their chromosome has been shortened. `null` for a list gets 400.
- A batch of genes that takes over a second to save gets 422 `over_cpu`, and has to be split. That
  takes tens of thousands of long synonyms that aren't ASCII, counting those that its rows keep.
- A stretch doesn't meet the equivalents of the genes in it. Two different genes that aren't
  equivalent don't meet, even if their locations do.
- A round closes by itself at its deadline. Until then the curator can move the deadline to any time
  in the future, and can lower its limit as far as `gene_territory`. Any other change to its terms
  needs a round with no entries, so `limits_fixed` tells the curator that it has one.
- A laboratory that's dismissed and also has an entry over the limit is given the limit as the reason.
- Opening a round gets `quarter_passed` before `deadline_passed`.
- From a round's deadline until it has closed, the tables can't be changed.
- Plans are compared only within a round. An agreement covers one overlap, in every round that lists it.
- A standing plan may have targets whose `through` has passed. They stay in it until it's replaced.
- `taken` and `left_out` have the targets as the plan did, with `through`, and with any repeats.
- A forecast is what closing would do at that moment, so a laboratory that would be skipped has all of
  its current targets left out. Its `territory` is then its entry's, or 0, as it is once it's skipped.
- `PUT /me/standing` gets 403 before `round_closing`, and `DELETE` gets 404 before it.
- A continued overlap shows its targets in the order, and with the repeats, of its first round.
- An overlap continues from any round that has closed, even a later quarter's, and even after a gap.
- `?order=grade` compares names in lower case, with "ß" as "ss". There, an accented letter that's typed
  as two characters sorts as those two.
- With `?order=grade`, a `from` that's from the plain list, or whose overlap isn't in this one, gets
  the first page.
- Rounds close one at a time, in the order of their deadlines and then of their quarters.
- There's no way to decline. A laboratory just doesn't agree, and the other can't tell.
- A dismissed laboratory is skipped at closing. Its pending agreements in every round are withdrawn,
  and admitting it again doesn't bring them back. It keeps its standing plan, and can still read its
  own entries, overlaps and introductions.
- Closing takes the laboratories in the order that they joined, and one's entry and standing targets
  count if it's a member when its turn comes. So one that's dismissed or admitted while a round is
  closing gets all of its overlaps or `not_compared`. If it was dismissed, it can't agree to any.
  Neither change is refused then, so a curator who wants to be sure acts before the deadline.
- A laboratory's name can't be changed, its account can't be deleted, and there's no reset for a
  forgotten password, since whoever did the reset could read its plans.
- A former curator's login name stays taken. `CURATOR_NAME` is compared without regard to case.
- Anyone can find out whether a login name is taken, so one shouldn't say more than its owner wants.
- An `idempotency-key` header is ignored. A write that's sent twice in a row leaves what it would
  once, but a late retry counts as new, so a client shouldn't retry an agreement that it has since
  withdrawn.
- Names, traits and methods have up to 100 bytes, and a contact up to 400.
