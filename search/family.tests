import random

fn Family.list(self) -> List<Id> {
  var ids = List<Id>(), place = @find(_ => false)
  while @get(place) is some(id) {
    ids.push(id)
    place = @next(place)
  }

  ids
}

test "it keeps its order as thousands of ids come and go" {
  var rng = random.new(1), family = Family.new(), ids = List.filled_by(3000, n => Id(n))
  match each(0..3) {
    0 => rng.shuffle(edit ids)
    1 => ids.reverse()
    else => {}
  }

  for id in ids { family.insert(family.find(other => other < id), id) }
  expect family.list() == ids.sorted() and family.chunks.size > 5

  for n, id in ids {
    place = family.find(other => other < id)
    expect family.get(place) == id
    family.remove(place)
    if n % 500 == 0 { expect family.list() == ids[n + 1..].sorted() }
  }

  expect family.chunks.is_empty()
}
