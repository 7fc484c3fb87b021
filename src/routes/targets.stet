// What an entry's routes and a standing plan's both do with the targets that they're sent.
import error
import server/http { Response }
import /src/catalog { Catalog, GeneName }
import /src/entries { Target }
import ./refusals

pub const max_body = 512 << 10

// Refuses an invisible character in any target, and then a stretch that isn't listed. It returns
// the first refusal, for the reason that `refusals.quoting` gives, and fails with the second.
pub fn refusal_for(targets: [Target], tables: Catalog) -> Response? {
  invisible = refusals.for_invisible("targets", targets, target => target.locus.invisible())
  if invisible is some(refusal) { return refusal }

  for at, target in targets {
    if target.locus is :stretch(stretch) and not tables.has_stretch(stretch) {
      fail error.new(422, "targets[{at}] isn't on a listed chromosome", code: "unlisted_stretch")
    }
  }

  none
}

// A reply warns of names that the tables don't have yet, which may be misspelled. They aren't
// refused, since a laboratory would give its plan away by asking the curator to add one.
pub fn unlisted_genes(targets: [Target], tables: Catalog) -> List<GeneName> {
  var unlisted = List<GeneName>()
  for target in targets {
    if target.locus is :gene(name) and tables.find_gene(name) is none { unlisted.push(name) }
  }

  unlisted
}
