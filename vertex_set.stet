// A set of vertices that can be listed in time proportional to its size, and changed in constant
// time.

pub type VertexSet {
  // In no particular order.
  pub readonly members: List<Int>,
  // Where each member is in that list.
  places: List<Int>,
}
  claim every at, vertex in @members { @places.get(vertex) == at }
  claim every method { @capacity() == (old self).capacity() }

pub spec fn VertexSet.capacity(self) -> Int { @places.size }

pub spec fn VertexSet.has(self, vertex: Int) -> Bool {
  opaque

  claim result == @members.has(vertex)

  @places.get(vertex) is some(at) and @members.get(at) == vertex
}

pub fn VertexSet.full(size: Size) -> VertexSet {
  claim result.capacity() == size and every vertex in 0..size { result.has(vertex) }

  members = List.filled_by(size, vertex => vertex)
  VertexSet { places: members, members }
}

pub fn VertexSet.empty(capacity: Size) -> VertexSet {
  claim result.capacity() == capacity and result.members.is_empty()

  VertexSet { places: List.filled(capacity, 0), members: [] }
}

pub fn VertexSet.contains(self, vertex: Int) -> Bool {
  claim result == @has(vertex)

  @places.get(vertex) is some(at) and @members.get(at) == vertex
}

pub fn VertexSet.clear(edit self) {
  claim @members.is_empty()

  @members.clear()
}

pub fn VertexSet.replace_with(edit self, vertices: [Int]) {
  proved require every vertex in vertices { 0 <= vertex < @capacity() }
  claim every vertex in vertices { @members.has(vertex) }

  @clear()
  for vertex in vertices { @include(vertex) }
}

// Adds a vertex unless it's already there.
pub fn VertexSet.include(edit self, vertex: Int) {
  proved require 0 <= vertex < @capacity()
  claim every other in 0..@capacity() { @has(other) == (other == vertex or (old self).has(other)) }

  if not @contains(vertex) { @add(vertex) }
}

pub fn VertexSet.add(edit self, vertex: Int) {
  proved require 0 <= vertex < @capacity() and not @has(vertex)
  claim every other in 0..@capacity() { @has(other) == (other == vertex or (old self).has(other)) }

  @places[vertex] = @members.size
  @members.push(vertex)
}

pub fn VertexSet.remove(edit self, vertex: Int) {
  proved require @has(vertex)
  claim every other in 0..@capacity() { @has(other) == (other != vertex and (old self).has(other)) }

  (at, last) = (@places[vertex], @members[@members.size - 1])
  @members[at] = last
  @places[last] = at
  @members.pop()
}
