// The stored data. state_rules.stet has the rules that every change to it has to follow.
part state_rules

import server/private_rows { Private }
import server/saved_state { Tx }
import server/store
import ./catalog { Catalog }
import ./closing_rules
import ./entries { Entry, Locus }
import ./matching { ResolvedPlan }
import ./names { Name }
import ./overlaps { Overlap, OverlapIndexes }
import ./rounds { Round, RoundIndexes, Terms }
import ./standing { Selection, StandingPlan }

pub type Contact = Text
  where it.size <= 400 and names.is_one_line(it), "must be one line of 1 to 400 bytes"

// What an introduction says of a laboratory.
pub data Lab { name: Name, contact: Contact }

// A laboratory's id is that of its account. Apart from the rules, only access.stet can read a
// `Private` row.
pub type State {
  pub labs: store.Table<Text, Private<Lab>> = store.Table(),
  pub members: store.Table<Text, Moment> = store.Table(),  // when each member was admitted
  pub catalog: Catalog = Catalog(),
  pub rounds: store.Table<Text, Round, store.InMemory, RoundIndexes> = store.Table(),  // by quarter
  pub entries: store.Table<(Text, Text), Private<Entry>> = store.Table(),  // by quarter and lab
  pub standing: store.Table<Text, Private<StandingPlan>> = store.Table(),  // by lab
  // Closing adds these two for a laboratory that has current targets: what became of them, and its
  // entry with the taken ones added, unless nothing of its was compared.
  pub selections: store.Table<(Text, Text), Private<Selection>> = store.Table(),
  pub extended: store.Table<(Text, Text), Private<Entry>> = store.Table(),
  pub resolved: store.Table<(Text, Text), Private<ResolvedPlan>> = store.Table(),  // while closing
  // The entries that weren't compared. skipping.stet works out why.
  pub skipped: store.Table<(Text, Text), ()> = store.Table(),
  pub overlaps: store.Table<Text, Overlap, store.InMemory, OverlapIndexes> = store.Table(),
}

pub State is store.Tables

pub fn State.is_closed(self, quarter: Str) -> Bool {
  @rounds.get(quarter) is some(round) and round.stage is :closed
}

pub fn State.terms_of(self, quarter: Str) -> Terms {
  @rounds.get(quarter)?.terms else panic("the caller has found this round, and none is removed")
}

// The targets that closing compares for a laboratory, which are those that its overlaps refer to.
pub fn State.compared_entry(self, quarter: Str, lab_id: Str) -> Private<Entry>? {
  claim identical(result, closing_rules.compared_row(self, (quarter, lab_id)))

  @extended.get((quarter, lab_id)) else @entries.get((quarter, lab_id))
}

// The tables and the standing plans hold still meanwhile, so that every turn sees the same ones.
pub fn State.is_closing_any(self, now: Moment) -> Bool {
  // The routes and the rules both ask this, so a slip here would get past the rules.
  claim result == any quarter: Text {
    @rounds.row(quarter) is some(round) and round.is_closing(now)
  }

  @rounds.all().values().any(round => round.is_closing(now))
}

// A new round for such a quarter would compare standing targets that have since expired.
pub fn State.has_passed(self, quarter: Str, now: Moment) -> Bool {
  // The route and the rule on opening a round both ask this.
  claim result == any later: Text {
    quarter < later <= rounds.quarter_at(now)
      and @rounds.row(later) is some(round)
      and not round.is_open(now)
  }

  begun = @rounds.all().after(quarter).through(rounds.quarter_at(now))
  begun.values().any(round => not round.is_open(now))
}

pub const curator_role = 1

pub const database = saved_state.Database<State>.new()

pub State is saved_state.Stored {
  keeps_members = true

  fn rules(before: State, after: State, edit tx: Tx) {
    // A new table won't compile until it's listed here. Give it its rules in state_rules.stet.
    State {
      labs: _,
      members: _,
      catalog: _,
      rounds: _,
      entries: _,
      standing: _,
      selections: _,
      extended: _,
      resolved: _,
      skipped: _,
      overlaps: _,
    } = after

    keep_lab_rules(before, after, edit tx)
    keep_catalog_rules(before, after, edit tx)
    keep_round_rules(before, after, edit tx)
    keep_entry_rules(before, after, edit tx)
    keep_standing_plan_rules(before, after, edit tx)
    keep_target_rules(before, after, edit tx)
    keep_closing_rules(before, after, edit tx)
    keep_overlap_rules(before, after, edit tx)
    keep_agreement_rules(before, after, edit tx)

    // These two are only proved, and never run. The tests that break a rule on purpose skip them,
    // and package.stet lets no route do so.
    if not tx.skips_proof {
      // `leaving_closing_alone_is_fair` shows that the first implies the second.
      proved require closing_rules.leaves_closing_alone(before, after)
        or closing_rules.is_fair_change(before, after)
      proved require if before.only_members_are_waiting() {
        after.only_members_are_waiting() and introduces_only_members(before, after)
      }
    }
  }
}
