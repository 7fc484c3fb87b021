// The routes by which a laboratory learns of its overlaps, and agrees to introductions.
import bytes
import error
import json { Json }
import server/http { Request, Response, SignedIn }
import server/store
import server/verbs { Verbs }
import /src/access
import /src/closing_rules { compared_row }
import /src/entries { Entry, Target }
import /src/matching { Grade }
import /src/ordering { Place }
import /src/overlaps { Overlap, Status }
import /src/rounds { Quarter }
import /src/skipping { NotCompared }
import /src/standing { Selection }
import /src/state { State, database }
import ./paging { PageSize, Wanted }

pub fn add_routes(edit router: http.Router<Text>) {
  router.read("GET /rounds/:quarter/overlaps", list)
  router.read("GET /overlaps/:id", show)
  router.write("PUT /overlaps/:id/agreement", agree)
  router.write("DELETE /overlaps/:id/agreement", withdraw_agreement)
}

data PartnerReply is Json { lab: Text, contact: Text, targets: List<Target> }

data OverlapReply is Json {
  id: Text,
  quarter: Text,
  grade: Grade,
  status: Status,
  own_targets: List<Target>,
  partner: PartnerReply?,
}

fn reply_for(state: State, caller: SignedIn<Text>, id: Str, overlap: Overlap) -> OverlapReply {
  claim if succeeds {
    access.overlap_view(state, caller.id, overlap) returns seen
      and access.own_compared_entry(state, caller, overlap.quarter) returns own
      and result.grade == seen.grade
      and result.status == seen.status
      and result.own_targets.size == seen.own_targets.size
      and every i, at in seen.own_targets { own.targets.get(at) == result.own_targets[i] }
  }

  claim if succeeds {
    match access.introduction(state, caller, id) {
      some(told) => result.partner
        == PartnerReply { lab: told.lab.name, contact: told.lab.contact, targets: told.targets }
      none => result.partner is none
    }
  }

  view = access.overlap_view(state, caller.id, overlap)
  own_targets =
    access.own_compared_entry(state, caller, overlap.quarter).targets_at(view.own_targets)
  partner = access.introduction(state, caller, id).map(told => {
    PartnerReply { lab: told.lab.name, contact: told.lab.contact, targets: told.targets }
  })

  OverlapReply {
    id,
    quarter: overlap.quarter,
    grade: view.grade,
    status: view.status,
    own_targets,
    partner,
  }
}

// `sealed` is the laboratory's entry, and `own` its selection if it has current targets.
pub fn check_has_results(state: State, lab_id: Str, quarter: Str, sealed: Entry?, own: Selection?) {
  claim succeeds
    == ((state.entries.row((quarter, lab_id)) is not none or own is not none)
      and state.rounds.row(quarter)?.stage == :closed
      and closing_rules.counts_as_compared(state, quarter, lab_id))

  if not state.entries.has((quarter, lab_id)) and own is none {
    fail error.not_found("you have no entry in this round")
  }

  if not state.is_closed(quarter) {
    fail error.conflict("overlaps are shown once the round has closed", code: "not_closed")
  }

  // An empty list would say that nobody else plans the same.
  if skipping.why_not_compared(state, quarter, lab_id, sealed, own) is some(reason) {
    fail error.conflict(message_for(reason), code: "not_compared")
  }
}

table message_for(reason: NotCompared) -> error.Sentence {
  :entry_over_limit    => "your entry wasn't compared, since it's over the round's limit on territory, which was lowered"
  :entry_of_non_member => "your entry wasn't compared, since your laboratory wasn't a member when the round was closed"
  :plan_of_non_member  => "your plan wasn't compared, since your laboratory wasn't a member when the round was closed"
  :no_target_fits      => "your plan wasn't compared, since each current target is over the round's limit on territory"
}

// `left_out` counts the caller's standing targets that weren't compared.
data OverlapPage { items: List<OverlapReply>, next: Text?, left_out: Int }
OverlapPage is Json { writes_null = true }

type Flag = Text where it == "true" or it == "false", "must be true or false"
type Order = Text where it == "grade", "must be grade"

// `?new=true` asks for just the overlaps that this round was the first to find.
data Filter { new: Flag = "false", order: Order? }
Filter is http.Query { null_is_none = false }  // so that an empty `order=` is refused

fn Filter.keeps(self, overlap: Overlap, quarter: Str) -> Bool {
  @new == "false" or overlap.quarter == quarter
}

fn list(
  caller: SignedIn<Text>,
  request: Request,
  quarter: Quarter,
  wanted: Wanted,
  filter: Filter,
) -> OverlapPage {
  database.read(request, state => {
    own = access.own_selection(state, caller, quarter)
    check_has_results(state, caller.id, quarter, access.own_entry(state, caller, quarter), own)
    page = if filter.order is none {
      rows = state.overlaps.all_with_key(it => it.lab_and_quarter, (caller.id, quarter))
      rows.page<OverlapReply>(wanted.from, wanted.limit, (id, overlap) => {
        if not filter.keeps(overlap, quarter) { return none }
        reply_for(state, caller, id, overlap)
      })
    } else {
      page_by_grade(state, caller, quarter, wanted, filter)
    }

    OverlapPage { items: page.items, next: page.next, left_out: own?.left_out.size else 0 }
  })
}

fn page_by_grade(
  state: State,
  caller: SignedIn<Text>,
  quarter: Str,
  wanted: Wanted,
  filter: Filter,
) -> store.Page<OverlapReply> {
  claim if succeeds {
    every j in 0..result.items.size, i in 0..j {
      Int(result.items[i].grade) >= Int(result.items[j].grade)
    }
  }

  places = places_in(state, caller, quarter, filter)
  first_page(state, caller, ordering.after(places, wanted.from), wanted.limit)
}

spec fn has_stored_grade(state: State, place: Place) -> Bool {
  state.overlaps.row(place.id) is some(overlap)
    and place.rank == Int(Grade.high) - Int(overlap.finding().grade)
}

fn places_in(state: State, caller: SignedIn<Text>, quarter: Str, filter: Filter) -> List<Place> {
  claim if succeeds { result.all_distinct(place => place.id) }
  claim if succeeds {
    every place in result { has_stored_grade(state, place) }
  }

  claim if succeeds {
    every id: Text {
      result.any(place => place.id == id)
        == (state.overlaps.row(id) is some(overlap)
          and (caller.id == overlap.first_lab() or caller.id == overlap.second_lab())
          and overlap.is_listed_in(quarter)
          and (filter.new == "false" or overlap.quarter == quarter))
    }
  }

  rows = state.overlaps.all_with_key(it => it.lab_and_quarter, (caller.id, quarter)).to_list()
  kept = rows.filter(((_, overlap)) => filter.keeps(overlap, quarter))
  prove every row in rows {
    if filter.keeps(row.1, quarter) { kept.has(row) }
  }

  places = kept.map(((id, overlap)) => place_for(state, caller, id, overlap))
  prove every at, row in kept { places[at].id == row.0 }
  prove every row in rows {
    if filter.keeps(row.1, quarter) { places.any(place => place.id == row.0) }
  }

  places
}

fn place_for(state: State, caller: SignedIn<Text>, id: Str, overlap: Overlap) -> Place {
  claim if succeeds {
    result.id == id and result.rank == Int(Grade.high) - Int(overlap.finding().grade)
  }

  // Until both agree, there's nothing else in it, so the order can't hint at who the other is.
  claim if succeeds and state.overlaps.row(id)?.is_introduced() != true { result.name == "" }

  grade = access.overlap_view(state, caller.id, overlap).grade
  told = access.introduction(state, caller, id) else return Place(grade, none, id)
  Place(grade, told.lab.name, id)
}

// A page ends early once its items take this much memory, as the store's own pages do.
const max_page_bytes = 1 << 20

fn first_page(
  state: State,
  caller: SignedIn<Text>,
  places: [Place],
  limit: PageSize,
) -> store.Page<OverlapReply> {
  claim if succeeds {
    result.items.size <= min(limit, places.size) and every at, item in result.items {
      item.id == places[at].id and state.overlaps.row(item.id)?.finding().grade == item.grade
    }
  }

  claim if succeeds {
    if result.items.size == places.size {
      result.next is none
    } else {
      result.items.size > 0 and result.next == places[result.items.size - 1].cursor()
    }
  }

  var items = List<OverlapReply>(), size = 0
  for at, place in places {
    if at == limit or size >= max_page_bytes {
      return store.Page { items, next: places[at - 1].cursor() }
    }

    overlap = state.overlaps.get(place.id) else panic("a place is that of a stored overlap")
    reply = reply_for(state, caller, place.id, overlap)
    size += bytes.memory_size(reply) else panic("a reply can be measured")
    items.push(reply)
  }

  store.Page { items }
}

fn show(caller: SignedIn<Text>, id: Str) -> OverlapReply {
  state = database.state()
  reply_for(state, caller, id, error.found(state.overlaps.get(id)))
}

fn agree(caller: SignedIn<Text>, request: Request, id: Str) -> Response {
  database.write(request, caller, (state, tx) => {
    var overlap = error.found(state.overlaps.get(id))
    view = access.overlap_view(state, tx.user_id, overlap)
    access.permit_member(state, tx.user_id)
    if view.status is :undecided {
      overlap.set_agreement(tx.user_id, true)
      state.overlaps.put(id, overlap)
    }

    http.json_of(200, reply_for(state, caller, id, overlap))
  })
}

fn withdraw_agreement(caller: SignedIn<Text>, request: Request, id: Str) -> Response {
  database.write(request, caller, (state, tx) => {
    var overlap = error.found(state.overlaps.get(id))
    if access.overlap_view(state, tx.user_id, overlap).status is :introduced {
      fail error.conflict("you have both agreed, and have been introduced", code: "introduced")
    }

    tx.allow_when_full()
    overlap.set_agreement(tx.user_id, false)
    state.overlaps.put(id, overlap)
    http.empty(204)
  })
}

type Outcome = replied(OverlapReply) | refused(error.Error)

fn outcome_of(state: State, caller: SignedIn<Text>, id: Str, overlap: Overlap) -> Outcome {
  :replied(reply_for(state, caller, id, overlap) catch refusal { return :refused(refusal) })
}

// Until both agree, the reply or the refusal is the same in any two worlds where the caller's own
// compared targets, own side and grade are. All else may differ, such as who the other is, its
// contact, its plans, and whether it has agreed. Nothing calls this.
pub fn reply_hides_the_other(
  one: State,
  two: State,
  caller: SignedIn<Text>,
  id: Str,
) -> ProofOnly<Bool> fails nothing {
  claim result

  in_one = one.overlaps.get(id) else return proof_only(true)
  in_two = two.overlaps.get(id) else return proof_only(true)
  (from_one, from_two) = (outcome_of(one, caller, id, in_one), outcome_of(two, caller, id, in_two))
  proof_only(
    if not in_one.is_introduced()
        and not in_two.is_introduced()
        and in_one.quarter == in_two.quarter
        and in_one.has_same_own_side(in_two, caller.id)
        and one.rounds.row(in_one.quarter) == two.rounds.row(in_one.quarter)
        and identical(
          compared_row(one, (in_one.quarter, caller.id)),
          compared_row(two, (in_one.quarter, caller.id)),
        ) {
      identical(from_one, from_two)
    }
  )
}
