# Notes

## Rules that must always hold

### Secrets and agreements
1. No other laboratory learns my name or my plans unless we have both agreed, and then only the
   targets that overlap, and whether that overlap continues. No route shows my plans to the curator,
   who is trusted all the same. Nobody else is shown that I was skipped, or learns anything of my
   standing plan that they wouldn't learn if I had sealed its taken targets.
2. Nobody agrees on my behalf, and nobody can look at my name and then take back their own. An
   agreement never comes to cover a laboratory or a target that wasn't in the overlap when it was given.

### What's compared
3. Nobody but me can change my entry. Once the deadline has passed, nobody can change it, and I can't
   change what's compared for me. No overlap is shown before then.
4. My entry is accepted only if it's within the round's limit, and what's compared for me, sealed and
   standing together, is within 200 targets and the limit that the round has at its deadline. Each gene
   counts as at least its extent, at sealing for an entry and at closing for a standing target.
5. No round is opened once a later quarter has begun and its deadline has passed.

### What's found
6. Two stretches overlap only if they share at least one position on the same chromosome of the
   same reference.
7. If another member plans my gene, under any of its names or as its equivalent in another crop, or
   shares a position with me, we are both told, once in each round's list. That goes for sealed
   targets and for the standing ones that closing takes, unless closing skips one of us.
8. An empty list of overlaps, without `?new=true`, means that something of mine was compared, and met
   none of the others that were. All of mine was, but for the `left_out` standing targets. The
   exception is a round that closed before the service recorded who was skipped.
9. With `?order=grade`, no overlap comes before one of a better grade. If nothing changes while I read
   the pages, they have exactly the overlaps that the plain list has, each once.

### The tables and the service
10. No reference or chromosome gains a second spelling. Neither they nor any crop, gene's name, synonym
    or group gains an invisible character.
11. A row that leaves out a gene's synonyms, group or locations never changes them.
12. A curator who has been replaced can do nothing.
13. Nobody can make the store grow by sending the same requests again, since no member can seal an
    entry once it's full.

## Other rules

### Accounts
- One address can make 600 accounts an hour. Nothing removes an account, so strangers can crowd the
  curator's list and slowly fill the store.
- A laboratory's name can't be changed, and there's no reset for a forgotten password, since whoever
  did the reset could read its plans.
- Anyone can find out whether a login name is taken, so one shouldn't say more than its owner wants.
- A former curator's login name stays taken. `CURATOR_NAME` is compared without regard to case.
- Admitting a member needs no second person, and a round needs no least number of entries.
- A dismissed laboratory can still read its own entries, overlaps and introductions, and keeps its
  standing plan. Admitting it again doesn't bring back the agreements that its dismissal withdrew.

### Requests
- Names, traits and methods have up to 100 bytes, and a contact up to 400.
- An `idempotency-key` header is ignored. A write that's sent twice in a row leaves what it would
  once, but a late retry counts as new, so a client shouldn't retry an agreement that it has since
  withdrawn.
- `invisible_character` comes before any other refusal of what a batch or plan has in it, except a 400.
  A stretch or a location never adds a name, so one that's spelled with such a character, and isn't
  listed so, gets `unlisted_stretch`.
- Opening a round gets `quarter_passed` before `deadline_passed`.
- `PUT /me/standing` gets 403 before `round_closing`, and `DELETE` gets 404 before it.

### The tables
- Crops, gene names, groups, traits and methods are compared without regard to case or to spaces at
  their ends. Traits and methods are otherwise free text, and affect only the grade.
- An accented letter that's typed as one character or as two is the same letter, so that too makes a
  second spelling.
- A chromosome's length can be corrected, but it can't be removed. If a batch has it twice, the last
  length counts.
- A name or a synonym means one gene in its crop. A gene has up to 50 synonyms and 20 locations.
- A row for a listed gene respells its crop and name as the row has them. Locations that it keeps aren't
  checked again, even if their chromosome has been shortened.
- A batch of genes that takes over a second to save gets 422 `over_cpu`, and has to be split. That
  takes tens of thousands of long synonyms that aren't ASCII, counting those that its rows keep.
- No change to the tables is refused because of an entry, which would tell the curator what's planned.
- Two spellings in old data stay apart, and a refusal quotes the one that sorts first. Each can be
  corrected, and a reference that's one of them, or has an invisible character, can be given more
  chromosomes.
- A gene's name, synonym or group in old data that has an invisible character can't be sent again in a
  row, an entry or a plan.

### Rounds and closing
- Until its deadline, the curator can move a round's deadline to any time in the future, and can lower
  its limit as far as `gene_territory`. `limits_fixed` tells the curator that the round has an entry.
- Rounds close one at a time, in the order of their deadlines and then of their quarters.
- Closing takes the laboratories in the order that they joined. One that's dismissed or admitted while
  a round is closing gets all of its overlaps or `not_compared`. Neither change is refused then, so a
  curator who wants to be sure acts before the deadline.
- A laboratory that's dismissed and also has an entry over the limit is given the limit as the reason.

### Standing plans
- A standing plan may have targets whose `through` has passed. They stay in it until it's replaced.
- `taken` and `left_out` have the targets as the plan did, with `through`, and with any repeats.
- A forecast is what closing would do at that moment, so a laboratory that would be skipped has all of
  its current targets left out. Its `territory` is then its entry's, or 0, as it is once it's skipped.

### Overlaps
- An agreement covers one overlap, in every round that lists it.
- A continued overlap shows its targets in the order, and with the repeats, of its first round.
- An overlap continues from any round that has closed, even a later quarter's, and even after a gap.
- `?order=grade` compares names in lower case, with "ß" as "ss". There, an accented letter that's typed
  as two characters sorts as those two.
- With `?order=grade`, a `from` that's from the plain list, or whose overlap isn't in this one, gets
  the first page.
