// The routes by which the curator opens each quarter's round, and members see its terms.
import error
import json { Json }
import server/http { Request, Response, SignedIn, Staff }
import server/verbs { Verbs }
import /src/access
import /src/rounds { Quarter, Round, Terms, Territory }
import /src/state { database }
import ./paging { Listing, Wanted }

pub fn add_routes(edit router: http.Router<Text>) {
  router.read("GET /rounds", list)
  router.read("GET /rounds/:quarter", show)
  router.write("PUT /rounds/:quarter", put)
}

type Status = open | closing | closed

data RoundReply is Json {
  quarter: Text,
  status: Status,
  closes_at: Moment,
  territory_limit: Int,
  gene_territory: Int,
}

fn reply_for(quarter: Str, round: Round, now: Moment) -> RoundReply {
  status: Status = if round.is_open(now) {
    :open
  } else if round.is_closing(now) {
    :closing
  } else {
    :closed
  }

  Terms { territory_limit, gene_territory } = round.terms
  RoundReply { quarter, status, closes_at: round.closes_at, territory_limit, gene_territory }
}

fn list(caller: SignedIn<Text>, request: Request, wanted: Wanted) -> Listing<RoundReply> {
  now = Clock.now()
  database.read(request, state => {
    access.permit_member_or_curator(state, caller)
    newest_first = state.rounds.all().reversed()
    page = newest_first.page(
      wanted.from,
      wanted.limit,
      (quarter, round) => reply_for(quarter, round, now),
    )
    Listing { items: page.items, next: page.next }
  })
}

fn show(caller: SignedIn<Text>, quarter: Quarter) -> RoundReply {
  state = database.state()
  access.permit_member_or_curator(state, caller)
  reply_for(quarter, error.found(state.rounds.get(quarter)), Clock.now())
}

data NewRound is Json { closes_at: Moment, territory_limit: Territory, gene_territory: Territory }
  where gene_territory <= territory_limit, "its territory_limit has to allow at least one gene"

// Opens a round, or amends one that's still open.
fn put(curator: Staff<Text>, request: Request, quarter: Quarter, new: NewRound) -> Response {
  terms = Terms { territory_limit: new.territory_limit, gene_territory: new.gene_territory }
  database.write(request, curator, (state, tx) => {
    earlier = state.rounds.get(quarter)
    if earlier is some(current) and not current.is_open(tx.now) { fail round_closed() }
    if earlier is none and state.has_passed(quarter, tx.now) {
      fail error.conflict(
        "a later quarter has begun, and its round's deadline has passed",
        code: "quarter_passed",
      )
    }

    if earlier is some(current)
        and not current.terms.may_become(terms)
        and state.entries.count_under(quarter) > 0 {
      fail error.conflict(
        "entries have been sealed under this round's limits",
        code: "limits_fixed",
      )
    }

    round = Round { closes_at: new.closes_at, terms }
    if not round.is_open(tx.now) {
      fail error.new(422, "closes_at has to be in the future", code: "deadline_passed")
    }

    state.rounds.put(quarter, round)
    http.json_of(if earlier is none { 201 } else { 200 }, reply_for(quarter, round, tx.now))
  })
}

pub fn round_closed() -> error.Error {
  error.conflict("this round's deadline has passed", code: "round_closed")
}
