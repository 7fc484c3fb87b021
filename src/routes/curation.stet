// The routes by which the curator keeps the tables, and members read them.
import error
import json { Json }
import server/http { Request, Response, SignedIn, Staff }
import server/verbs { Verbs }
import /src/access
import /src/catalog { BadGene, Chromosome, Gene, GeneName, GeneRow, SecondSpelling }
import /src/names { Name }
import /src/state { database }
import ./paging { Listing, Wanted }
import ./refusals

pub fn add_routes(edit router: http.Router<Text>) {
  router.read("GET /chromosomes", list_chromosomes)
  router.read("GET /genes", show_gene)
  router.write("DELETE /genes", remove_gene)
  router.with(http.Options { max_body: 2 << 20, cpu: 1s }, group => {
    group.write("POST /chromosomes", put_chromosomes)

    // allow(mass-assignment): the curator may set every field of a gene.
    group.write("POST /genes", put_genes)
  })
}

// Other writers wait for a change, so a large table is sent in batches.
const max_batch = 1_000

type ChromosomeList = List<Chromosome> where it.size <= max_batch
data ChromosomeBatch is Json { chromosomes: ChromosomeList }

fn put_chromosomes(curator: Staff<Text>, request: Request, batch: ChromosomeBatch) -> Response {
  database.write(request, curator, (state, tx) => {
    refusals.while_closing(state, tx.now, :tables)
    invisible = refusals.for_invisible(
      "chromosomes",
      batch.chromosomes,
      one => state.catalog.new_invisible(one),
    )
    if invisible is some(refusal) { return refusal }
    state.catalog.put_chromosomes(batch.chromosomes) catch second { return name_taken(second) }
    http.empty(204)
  })
}

fn name_taken(second: SecondSpelling) -> Response {
  message = "chromosomes[{second.at}] differs from \"{second.first}\" only in case or in spaces"
  refusals.quoting(409, "name_taken", message)
}

data ChromosomeLine is Json { reference: Text, name: Text, length: Int }

fn list_chromosomes(
  caller: SignedIn<Text>,
  request: Request,
  wanted: Wanted,
) -> Listing<ChromosomeLine> {
  database.read(request, state => {
    access.permit_member_or_curator(state, caller)
    page = state.catalog.chromosomes.all()
      .page(wanted.from, wanted.limit, ((reference, name), length) => {
        ChromosomeLine { reference, name, length }
      })

    Listing { items: page.items, next: page.next }
  })
}

type GeneList = List<GeneRow> where it.size <= max_batch
data GeneBatch is Json { genes: GeneList }

fn put_genes(curator: Staff<Text>, request: Request, batch: GeneBatch) -> Response {
  database.write(request, curator, (state, tx) => {
    refusals.while_closing(state, tx.now, :tables)
    invisible = refusals.for_invisible("genes", batch.genes, row => row.invisible())
    if invisible is some(refusal) { return refusal }
    state.catalog.put_genes(batch.genes) catch problem { fail refusal_of(problem) }
    http.empty(204)
  })
}

fn refusal_of(problem: BadGene) -> error.Error {
  match problem {
    :unlisted_location(at) => error.new(
      422,
      "genes[{at}] has a location that isn't on a listed chromosome",
      code: "unlisted_stretch",
    )
    :listed_twice(at) => error.new(422, "genes[{at}] is in the batch twice", code: "listed_twice")
    :name_taken(at) =>
      error.conflict("genes[{at}] shares a name with another gene of its crop", code: "name_taken")
  }
}

// Names go in the query, since they may have slashes, and since the log leaves a query out.
data WantedGene is http.Query { crop: Name, name: Name }

fn WantedGene.gene_name(self) -> GeneName { GeneName { crop: @crop, name: @name } }

fn show_gene(caller: SignedIn<Text>, wanted: WantedGene) -> Gene {
  state = database.state()
  access.permit_member_or_curator(state, caller)
  error.found(state.catalog.find_gene(wanted.gene_name()))
}

fn remove_gene(curator: Staff<Text>, request: Request, wanted: WantedGene) -> Response {
  database.write(request, curator, (state, tx) => {
    refusals.while_closing(state, tx.now, :tables)
    gene = error.found(state.catalog.find_gene(wanted.gene_name()))
    if gene.key() != wanted.gene_name().key() {
      return refusals.quoting(
        409,
        "is_synonym",
        "that's only a synonym of the gene \"{gene.name}\"",
      )
    }

    state.catalog.remove_gene(gene)
    http.empty(204)
  })
}
