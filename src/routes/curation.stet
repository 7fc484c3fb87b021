// The routes by which the curator keeps the tables, and members read them.
import json { Json }
import server/http { Request, Response, SignedIn, Staff }
import server/verbs { Verbs }
import /src/access
import /src/catalog { Chromosome }
import /src/state { database }
import ./paging { Listing, Wanted }

pub fn add_routes(edit router: http.Router<Text>) {
  router.read("GET /chromosomes", list_chromosomes)
  router.with(http.Options { max_body: 2 << 20 }, group => {
    group.write("POST /chromosomes", put_chromosomes)
  })
}

// Other writers wait for a change, so a large table is sent in batches.
const max_batch = 1_000

type ChromosomeList = List<Chromosome> where it.size <= max_batch
data ChromosomeBatch is Json { chromosomes: ChromosomeList }

fn put_chromosomes(curator: Staff<Text>, request: Request, batch: ChromosomeBatch) -> Response {
  database.write(request, curator, (state, _) => {
    for chromosome in batch.chromosomes { state.catalog.put_chromosome(chromosome) }
    http.empty(204)
  })
}

data ChromosomeLine is Json { reference: Text, name: Text, length: Int }

fn list_chromosomes(
  caller: SignedIn<Text>,
  request: Request,
  wanted: Wanted,
) -> Listing<ChromosomeLine> {
  database.read(request, state => {
    access.permit_member_or_curator(state, caller)
    page = state.catalog.chromosomes.all()
      .page(wanted.from, wanted.limit, ((reference, name), length) => {
        ChromosomeLine { reference, name, length }
      })

    Listing { items: page.items, next: page.next }
  })
}
