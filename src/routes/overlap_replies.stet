// What a laboratory is sent of an overlap, and which overlaps it can ask for.
import error
import json { Json }
import server/http { SignedIn }
import /src/access
import /src/closing_rules { compared_row }
import /src/entries { Target }
import /src/matching { Grade }
import /src/overlaps { Overlap, Status }
import /src/state { State }

pub data PartnerReply is Json { lab: Text, contact: Text, targets: List<Target> }

pub data OverlapReply is Json {
  id: Text,
  quarter: Text,
  grade: Grade,
  status: Status,
  own_targets: List<Target>,
  partner: PartnerReply?,
}

pub fn reply_for(state: State, caller: SignedIn<Text>, id: Str, overlap: Overlap) -> OverlapReply {
  claim if succeeds {
    access.overlap_view(state, caller.id, overlap) returns seen
      and access.own_compared_entry(state, caller, overlap.quarter) returns own
      and result.grade == seen.grade
      and result.status == seen.status
      and result.own_targets.size == seen.own_targets.size
      and every i, at in seen.own_targets { own.targets.get(at) == result.own_targets[i] }
  }

  claim if succeeds {
    match access.introduction(state, caller, id) {
      some(told) => result.partner
        == PartnerReply { lab: told.lab.name, contact: told.lab.contact, targets: told.targets }
      none => result.partner is none
    }
  }

  view = access.overlap_view(state, caller.id, overlap)
  own_targets =
    access.own_compared_entry(state, caller, overlap.quarter).targets_at(view.own_targets)
  partner = access.introduction(state, caller, id).map(told => {
    PartnerReply { lab: told.lab.name, contact: told.lab.contact, targets: told.targets }
  })

  OverlapReply {
    id,
    quarter: overlap.quarter,
    grade: view.grade,
    status: view.status,
    own_targets,
    partner,
  }
}

type Outcome = replied(OverlapReply) | refused(error.Error)

fn outcome_of(state: State, caller: SignedIn<Text>, id: Str, overlap: Overlap) -> Outcome {
  :replied(reply_for(state, caller, id, overlap) catch refusal { return :refused(refusal) })
}

// Until both agree, the reply or the refusal is the same in any two worlds where the caller's own
// compared targets, own side and grade are. All else may differ, such as who the other is, its
// contact, its plans, and whether it has agreed. Nothing calls this.
pub fn reply_hides_the_other(
  one: State,
  two: State,
  caller: SignedIn<Text>,
  id: Str,
) -> ProofOnly<Bool> fails nothing {
  claim result

  in_one = one.overlaps.get(id) else return proof_only(true)
  in_two = two.overlaps.get(id) else return proof_only(true)
  (from_one, from_two) = (outcome_of(one, caller, id, in_one), outcome_of(two, caller, id, in_two))
  proof_only(
    if not in_one.is_introduced()
        and not in_two.is_introduced()
        and in_one.quarter == in_two.quarter
        and in_one.has_same_own_side(in_two, caller.id)
        and one.rounds.row(in_one.quarter) == two.rounds.row(in_one.quarter)
        and identical(
          compared_row(one, (in_one.quarter, caller.id)),
          compared_row(two, (in_one.quarter, caller.id)),
        ) {
      identical(from_one, from_two)
    }
  )
}

type Flag = Text where it == "true" or it == "false", "must be true or false"
type Order = Text where it == "grade", "must be grade"

// `?new=true` asks for just the overlaps that this round was the first to find.
pub data Filter { new: Flag = "false", order: Order? }
pub Filter is http.Query { null_is_none = false }  // so that an empty `order=` is refused

pub fn Filter.keeps(self, overlap: Overlap, quarter: Str) -> Bool {
  @new == "false" or overlap.quarter == quarter
}
