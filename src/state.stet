// The stored data, and the rules that every change to it has to follow.
import server/private_rows { Private }
import server/saved_state { Tx }
import server/store
import ./catalog { Catalog }
import ./names { Name }
import ./rounds { Round }

pub type Contact = Text
  where it.size <= 400 and names.is_one_line(it), "must be one line of 1 to 400 bytes"

// What an introduction says of a laboratory.
pub data Lab { name: Name, contact: Contact }

// A laboratory's id is that of its account. A `Private` row can only be read through access.stet.
pub type State {
  pub labs: store.Table<Text, Private<Lab>> = store.Table(),
  pub members: store.Table<Text, Moment> = store.Table(),  // when each member was admitted
  pub catalog: Catalog = Catalog(),
  pub rounds: store.Table<Text, Round> = store.Table(),  // by quarter
}

pub State is store.Tables

pub const curator_role = 1

pub const database = saved_state.Database<State>.new()

pub State is saved_state.Stored {
  keeps_members = true

  fn rules(before: State, after: State, edit tx: Tx) {
    // A new table won't compile until it's listed here.
    State { labs, members, catalog, rounds } = after
    is_curator = tx.role >= curator_role

    only_own_details = labs.all_changes(before.labs, (id, _, lab) => {
      id == tx.user_id and lab is some(stored) and stored.owner == id
    })

    tx.guard_rule("only a laboratory can set its name and contact", only_own_details)

    curator_admits = members.all_changes(before.members, (_, _, _) => is_curator)
    tx.guard_rule("only the curator decides who is a member", curator_admits)

    same_tables = catalog.chromosomes.all_changes(before.catalog.chromosomes, (_, _, _) => false)
      and catalog.genes.all_changes(before.catalog.genes, (_, _, _) => false)
    tx.guard_rule("only the curator changes the tables", is_curator or same_tables)

    curator_schedules = rounds.all_changes(before.rounds, (_, old_round, new_round) => {
      is_curator and new_round is not none and (old_round?.is_open(tx.now) else true)
    })

    tx.guard_rule("only the curator sets a round's terms, until its deadline", curator_schedules)
  }
}
