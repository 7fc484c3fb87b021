// The order of `?order=grade`, and where each of its pages starts.
import unicode
import ./matching { Grade }

// Places sort by these fields, in turn. `name` is empty until the two are introduced, so those
// overlaps come first in their grade, and their order says nothing of who the others are.
pub data Place { rank: Int, name: Text, id: Text }
pub Place is Ordered

table rank_of(grade: Grade) -> Int {
  :high   => 0
  :medium => 1
  :low    => 2
}

pub fn Place.new(grade: Grade, partner_name: Str?, id: Str) -> Place {
  claim result.rank == Int(Grade.high) - Int(grade) and result.id == id
  claim if partner_name is none { result.name == "" }

  // `unicode.name_key` would also join a letter and its accent, and so change the code points.
  name = unicode.fold_full(unicode.trim(partner_name else ""))
  Place { rank: rank_of(grade), name, id }
}

// A cursor goes in a URL, which may be logged, so it only says whether the place had a name. That's
// enough to find the place again, since a grade and a name never change.
pub fn Place.cursor(self) -> Text {
  if @name.is_empty() { "u{@id}" } else { "n{@id}" }
}

fn place_at(places: [Place], cursor: Str) -> Place? {
  claim if cursor == "" { result is none }
  claim every place in places {
    if place.cursor() == cursor and places.all_distinct(one => one.id) { result == place }
  }

  for place in places {
    if place.cursor() == cursor { return place }

    // It may have been introduced since the last page, which still ended where it was then.
    earlier = Place { ..place, name: "" }
    if earlier.cursor() == cursor { return earlier }
  }

  none
}

// The places that come after the cursor, in order. Any other text gets them all.
pub fn after(places: [Place], cursor: Str) -> List<Place> {
  spec whole = places.sorted()
  claim every place in result { places.has(place) }
  claim every j in 0..result.size, i in 0..j { result[i] <= result[j] }

  // The list starts with them all, and wherever a page ends, its cursor gives just the rest. So no
  // place is lost, and none comes twice.
  claim if cursor == "" { result == whole and is_permutation(result, places) }
  claim every at, place in whole {
    if place.cursor() == cursor and places.all_distinct(one => one.id) { result == whole[at + 1..] }
  }

  ordered = places.sorted()
  proof permutation_distinct(ordered, places, one => one.id)
  last = place_at(ordered, cursor) else return ordered
  start = ordered.partition_point(place => place <= last)
  prove every at, place in ordered {
    if place == last and ordered.all_distinct(one => one.id) { start == at + 1 }
  }

  copy ordered[start..]
}
