// A list of ids in an order that the caller defines. It's kept in chunks, so that a change moves
// few ids even if there are very many.

import ./flat { Id }

const max_chunk_size = 512

pub type Family { chunks: List<List<Id>> = [] }
  claim every chunk in @chunks { not chunk.is_empty() }

// Where an id is, or the family's end. It's only valid until the family changes.
pub type Place { chunk: Size, at: Size }

// All of the ids, in order.
pub spec fn Family.ids(self) -> [Id] {
  opaque
  joined(@chunks)
}

// Whether a place is an id's, or the family's end.
pub spec fn Family.has_place(self, place: Place) -> Bool {
  opaque

  claim if result { 0 <= @index_of(place) <= @ids().size } by {
    if place.chunk < @chunks.size { split_at(@chunks, place.chunk) }
  }

  if place.chunk < @chunks.size {
    place.at < @chunks[place.chunk].size + Int(place.chunk == @chunks.size - 1)
  } else {
    place.chunk == @chunks.size and place.at == 0
  }
}

// Where a place is in `ids`.
pub spec fn Family.index_of(self, place: Place) -> Int {
  opaque
  joined(@chunks[..min(place.chunk, @chunks.size)]).size + place.at
}

spec fn joined(chunks: [List<Id>]) -> [Id] { chunks.flat_map(chunk => chunk) }

proof fn split_at(chunks: [List<Id>], n: Int) {
  require 0 <= n < chunks.size
  claim joined(chunks) == joined(chunks[..n]) + chunks[n] + joined(chunks[n + 1..])
  claim joined(chunks[..n + 1]) == joined(chunks[..n]) + chunks[n]
}

pub fn Family.new() -> Family {
  claim result.ids().is_empty()

  Family {}
}

// Returns the place of the first id that isn't before the one that the caller wants.
pub inline fn Family.find(self, is_before: fn(Id) -> Bool) -> Place {
  spec index = @index_of(result)
  claim @has_place(result)
  claim index == 0 or is_before(@ids()[index - 1])
  claim index == @ids().size or not is_before(@ids()[index])

  if @chunks.is_empty() { return Place { chunk: 0, at: 0 } }
  chunk = @chunks[..@chunks.size - 1].partition_point(ids => is_before(ids[ids.size - 1]))
  proof {
    split_at(@chunks, chunk)
    if chunk > 0 { split_at(@chunks, chunk - 1) }
  }

  at = @chunks[chunk].partition_point(is_before)
  prove at == @chunks[chunk].size or not is_before(@chunks[chunk][at])
  prove at < @chunks[chunk].size or chunk == @chunks.size - 1
  spec start = joined(@chunks[..chunk]).size
  prove @index_of(Place { chunk, at }) == start + at
  prove if at < @chunks[chunk].size {
    @ids().get(start + at) == @chunks[chunk][at]
  } else {
    start + at == @ids().size
  }

  prove if at > 0 {
    @ids().get(start + at - 1) == @chunks[chunk][at - 1]
  } else if chunk > 0 {
    @ids().get(start - 1) == @chunks[chunk - 1].last()
  } else {
    start == 0
  }

  Place { chunk, at }
}

// Returns the id at a place, or none at the end.
pub fn Family.get(self, place: Place) -> Id? {
  proved require @has_place(place)
  claim result == @ids().get(@index_of(place))

  proof if place.chunk < @chunks.size { split_at(@chunks, place.chunk) }
  (try @chunks.get(place.chunk)).get(place.at)
}

// Returns the place after an id's.
pub fn Family.next(self, place: Place) -> Place {
  proved require @has_place(place), @index_of(place) < @ids().size
  claim @has_place(result) and @index_of(result) == @index_of(place) + 1

  if place.at + 1 < @chunks[place.chunk].size {
    Place { ..place, at: place.at + 1 }
  } else {
    Place { chunk: place.chunk + 1, at: 0 }
  }
}

// Inserts an id at a place that `find` returned.
pub fn Family.insert(edit self, place: Place, id: Id) {
  proved require @has_place(place)
  spec before = (old self).ids()
  spec index = (old self).index_of(place)
  claim @ids() == before[..index] + [id] + before[index..]

  if @chunks.is_empty() {
    @chunks = [[id]]
    return
  }

  proof if place.chunk < @chunks.size { split_at(@chunks, place.chunk) }
  @chunks[place.chunk].insert(place.at, id)
  proof split_at(@chunks, place.chunk)
  if @chunks[place.chunk].size > max_chunk_size {
    upper = @chunks[place.chunk].split_off(max_chunk_size / 2)
    @chunks.insert(place.chunk + 1, upper)
    proof {
      split_at(@chunks, place.chunk)
      split_at(@chunks, place.chunk + 1)
    }
  }
}

pub fn Family.remove(edit self, place: Place) {
  proved require @has_place(place)
  claim (old self).index_of(place) < (old self).ids().size
  claim @ids() == (old self).ids().without((old self).index_of(place))

  proof if place.chunk < @chunks.size { split_at(@chunks, place.chunk) }
  @chunks[place.chunk].remove(place.at)
  proof split_at(@chunks, place.chunk)
  if @chunks[place.chunk].is_empty() { @chunks.remove(place.chunk) }
}
