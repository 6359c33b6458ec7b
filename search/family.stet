// A list of ids in an order that the caller defines. It's kept in chunks, so that a change moves
// few ids even if there are very many.

import ./flat { Id }

const max_chunk_size = 512

// No chunk is empty.
pub type Family { chunks: List<List<Id>> = [] }

// Where an id is, or the family's end. It's only valid until the family changes.
pub type Place { chunk: Size, at: Size }

pub fn Family.new() -> Family { Family {} }

// Returns the place of the first id that isn't before the one that the caller wants.
pub inline fn Family.find(self, is_before: fn(Id) -> Bool) -> Place {
  if @chunks.is_empty() { return Place { chunk: 0, at: 0 } }
  chunk = @chunks[..@chunks.size - 1].partition_point(ids => is_before(ids[ids.size - 1]))
  Place { chunk, at: @chunks[chunk].partition_point(is_before) }
}

// Returns the id at a place, or none at the end.
pub fn Family.get(self, place: Place) -> Id? { (try @chunks.get(place.chunk)).get(place.at) }

// Returns the place after an id's.
pub fn Family.next(self, place: Place) -> Place {
  if place.at + 1 < @chunks[place.chunk].size {
    Place { ..place, at: place.at + 1 }
  } else {
    Place { chunk: place.chunk + 1, at: 0 }
  }
}

// Inserts an id at a place that `find` returned.
pub fn Family.insert(edit self, place: Place, id: Id) {
  if @chunks.is_empty() {
    @chunks = [[id]]
    return
  }

  @chunks[place.chunk].insert(place.at, id)
  if @chunks[place.chunk].size > max_chunk_size {
    upper = @chunks[place.chunk].split_off(max_chunk_size / 2)
    @chunks.insert(place.chunk + 1, upper)
  }
}

pub fn Family.remove(edit self, place: Place) {
  @chunks[place.chunk].remove(place.at)
  if @chunks[place.chunk].is_empty() { @chunks.remove(place.chunk) }
}
