// The list of overlaps with `?order=grade`: its order, and where each of its pages starts and ends.
import bytes
import unicode
import server/http { SignedIn }
import server/store
import /src/access
import /src/matching { Grade }
import /src/overlaps { Overlap }
import /src/state { State }
import ./overlap_replies { Filter, OverlapReply, reply_for }
import ./paging { PageSize, Wanted }

pub fn page(
  state: State,
  caller: SignedIn<Text>,
  quarter: Str,
  wanted: Wanted,
  filter: Filter,
) -> store.Page<OverlapReply> {
  claim if succeeds {
    every j in 0..result.items.size, i in 0..j {
      Int(result.items[i].grade) >= Int(result.items[j].grade)
    }
  }

  keys = keys_in(state, caller, quarter, filter)
  first_page(state, caller, keys_after(keys, wanted.from), wanted.limit)
}

// ## The order

// Overlaps sort by these fields, in turn. `name` is empty until the two are introduced, so those
// overlaps come first in their grade, and their order says nothing of who the others are.
data SortKey { rank: Int, name: Text, id: Text }
SortKey is Ordered

table rank_of(grade: Grade) -> Int {
  :high   => 0
  :medium => 1
  :low    => 2
}

fn SortKey.new(grade: Grade, partner_name: Str?, id: Str) -> SortKey {
  claim result.rank == Int(Grade.high) - Int(grade) and result.id == id
  claim if partner_name is none { result.name == "" }

  // `unicode.name_key` would also join a letter and its accent, and so change the code points.
  name = unicode.fold_full(unicode.trim(partner_name else ""))
  SortKey { rank: rank_of(grade), name, id }
}

// A cursor goes in a URL, which may be logged, so it only says whether the key had a name. That's
// enough to find the key again, since a grade and a name never change.
fn SortKey.cursor(self) -> Text {
  if @name.is_empty() { "u{@id}" } else { "n{@id}" }
}

// ## Gathering

spec fn has_stored_grade(state: State, key: SortKey) -> Bool {
  state.overlaps.row(key.id) is some(overlap)
    and key.rank == Int(Grade.high) - Int(overlap.finding().grade)
}

fn keys_in(state: State, caller: SignedIn<Text>, quarter: Str, filter: Filter) -> List<SortKey> {
  claim if succeeds { result.all_distinct(key => key.id) }
  claim if succeeds {
    every key in result { has_stored_grade(state, key) }
  }

  claim if succeeds {
    every id: Text {
      result.any(key => key.id == id)
        == (state.overlaps.row(id) is some(overlap)
          and (caller.id == overlap.first_lab() or caller.id == overlap.second_lab())
          and overlap.is_listed_in(quarter)
          and (filter.new == "false" or overlap.quarter == quarter))
    }
  }

  rows = state.overlaps.all_with_key(it => it.lab_and_quarter, (caller.id, quarter)).to_list()
  kept = rows.filter(((_, overlap)) => filter.keeps(overlap, quarter))
  prove every row in rows {
    if filter.keeps(row.1, quarter) { kept.has(row) }
  }

  keys = kept.map(((id, overlap)) => key_for(state, caller, id, overlap))
  prove every at, row in kept { keys[at].id == row.0 }
  prove every row in rows {
    if filter.keeps(row.1, quarter) { keys.any(key => key.id == row.0) }
  }

  keys
}

fn key_for(state: State, caller: SignedIn<Text>, id: Str, overlap: Overlap) -> SortKey {
  claim if succeeds {
    result.id == id and result.rank == Int(Grade.high) - Int(overlap.finding().grade)
  }

  // Until both agree, there's nothing else in it, so the order can't hint at who the other is.
  claim if succeeds and state.overlaps.row(id)?.is_introduced() != true { result.name == "" }

  grade = access.overlap_view(state, caller.id, overlap).grade
  told = access.introduction(state, caller, id) else return SortKey(grade, none, id)
  SortKey(grade, told.lab.name, id)
}

// ## Paging

fn key_at(keys: [SortKey], cursor: Str) -> SortKey? {
  claim if cursor == "" { result is none }
  claim every key in keys {
    if key.cursor() == cursor and keys.all_distinct(one => one.id) { result == key }
  }

  for key in keys {
    if key.cursor() == cursor { return key }

    // It may have been introduced since the last page, which still ended where it was then.
    earlier = SortKey { ..key, name: "" }
    if earlier.cursor() == cursor { return earlier }
  }

  none
}

// The keys that come after the cursor, in order. Any other text gets them all.
fn keys_after(keys: [SortKey], cursor: Str) -> List<SortKey> {
  spec whole = keys.sorted()
  claim every key in result { keys.has(key) }
  claim every j in 0..result.size, i in 0..j { result[i] <= result[j] }

  // The list starts with them all, and wherever a page ends, its cursor gives just the rest. So no
  // key is lost, and none comes twice.
  claim if cursor == "" { result == whole and is_permutation(result, keys) }
  claim every at, key in whole {
    if key.cursor() == cursor and keys.all_distinct(one => one.id) { result == whole[at + 1..] }
  }

  ordered = keys.sorted()
  proof permutation_distinct(ordered, keys, one => one.id)
  last = key_at(ordered, cursor) else return ordered
  start = ordered.partition_point(key => key <= last)
  prove every at, key in ordered {
    if key == last and ordered.all_distinct(one => one.id) { start == at + 1 }
  }

  copy ordered[start..]
}

// A page ends early once its items take this much memory, as the store's own pages do.
const max_page_bytes = 1 << 20

fn first_page(
  state: State,
  caller: SignedIn<Text>,
  keys: [SortKey],
  limit: PageSize,
) -> store.Page<OverlapReply> {
  claim if succeeds {
    result.items.size <= min(limit, keys.size) and every at, item in result.items {
      item.id == keys[at].id and state.overlaps.row(item.id)?.finding().grade == item.grade
    }
  }

  claim if succeeds {
    if result.items.size == keys.size {
      result.next is none
    } else {
      result.items.size > 0 and result.next == keys[result.items.size - 1].cursor()
    }
  }

  var items = List<OverlapReply>(), size = 0
  for at, key in keys {
    if at == limit or size >= max_page_bytes {
      return store.Page { items, next: keys[at - 1].cursor() }
    }

    overlap = state.overlaps.get(key.id) else panic("a key is that of a stored overlap")
    reply = reply_for(state, caller, key.id, overlap)
    size += bytes.memory_size(reply) else panic("a reply can be measured")
    items.push(reply)
  }

  store.Page { items }
}
