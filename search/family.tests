import random

pub fn in_order(family: Family) -> List<Id> {
  var ids = List<Id>(), place = family.find(_ => false)
  while family.get(place) is some(id) {
    ids.push(id)
    place = family.next(place)
  }

  ids
}

test "it keeps its order as thousands of ids come and go" {
  var rng = random.new(1), family = Family.new(), ids = List.filled_by(3000, n => Id(n))
  match each(0..3) {
    0 => rng.shuffle(edit ids)
    1 => ids.reverse()
    else => {}
  }

  for id in ids { family.insert(family.find(other => other < id), id) }
  expect in_order(family) == ids.sorted() and family.chunks.size > 5

  for n, id in ids {
    place = family.find(other => other < id)
    expect family.get(place) == id
    family.remove(place)
    if n % 500 == 0 { expect in_order(family) == ids[n + 1..].sorted() }
  }

  expect family.chunks.is_empty()
}
