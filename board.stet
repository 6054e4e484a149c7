// A partly drawn loop through every vertex of an undirected graph, with undo.
//
// Each link is open, kept or dropped. The kept links form chains, and a vertex with no kept link is
// a chain by itself. Keeping a link at once drops those that it rules out, so any link that's still
// open can be kept.

// Link number n has two sides, 2n and 2n + 1, one at each of its vertices.
pub type Side = Int

pub fn opposite(side: Side) -> Side { side ^ 1 }

pub type Vertex {
  // Where this vertex's sides begin in Board.slots. The open ones come first.
  first_slot: Int = 0,
  pub readonly open_count: Int = 0,
  // How many more links the loop needs here. At 0, the vertex is inside a chain.
  pub readonly need: Int = 2,
  // The vertices that kept links lead to. The first 2 - need of them are meaningful.
  partners: [Int; 2] = [0, 0],
  // The other end of the chain. Inside a chain, it's left as it was when this was last an end.
  pub readonly far_end: Int,
}

// A kept link records the ends of the chain that it made, each beside the vertex that it replaced.
pub type Change = dropped(Side) | kept(Side, Int, Int)

pub type Board {
  pub readonly vertices: List<Vertex>,
  // The vertex that each side is at.
  owners: List<Int>,
  // The sides, grouped by vertex, and each side's position among them.
  slots: List<Side>,
  slot_of: List<Int>,
  // How many links are still to be kept, which is also the number of chains.
  pub readonly chain_count: Int,
  pub readonly history: List<Change> = [],
  // The vertices that have lost a link since `deduce` last looked at them.
  suspects: List<Int>,
}

// Two vertices may have several links between them, but a vertex can't be linked to itself.
pub fn Board.new(vertex_count: Size, links: [(Int, Int)]) -> Board {
  require links.all(((a, b)) => a != b)

  var vertices = List.filled_by(vertex_count, vertex => Vertex { far_end: vertex })
  var owners = List<Int>()
  for (a, b) in links { owners.extend([a, b]) }
  for owner in owners { vertices[owner].open_count += 1 }

  var slots = List.filled_by(owners.size, side => side), slot_of = List.filled(owners.size, 0)
  slots.sort_by_int(side => owners[side])
  for slot, side in reverse slots {
    slot_of[side] = slot
    vertices[owners[side]].first_slot = slot
  }

  suspects = List.filled_by(vertex_count, vertex => vertex)
  Board { vertices, owners, slots, slot_of, chain_count: vertex_count, suspects }
}

pub fn Board.is_complete(self) -> Bool { @chain_count == 0 }

pub fn Board.side_count(self) -> Size { @owners.size }

pub fn Board.source(self, side: Side) -> Int { @owners[side] }

pub fn Board.target(self, side: Side) -> Int { @owners[opposite(side)] }

pub fn Board.open_sides(self, vertex: Int) -> [Side] {
  first = @vertices[vertex].first_slot
  @slots[first..first + @vertices[vertex].open_count]
}

pub fn Board.is_open(self, side: Side) -> Bool {
  vertex = @vertices[@source(side)]
  @slot_of[side] < vertex.first_slot + vertex.open_count
}

// Returns the vertices that kept links join this one to.
pub fn Board.partners(self, vertex: Int) -> [Int] {
  @vertices[vertex].partners[..2 - @vertices[vertex].need]
}

// Returns an end of the chain that a vertex is in.
pub fn Board.chain_end(self, vertex: Int) -> Int {
  require not @is_complete()

  // Each stale far_end stayed an end for longer than the vertex that names it.
  var end = vertex
  while @vertices[end].need == 0 { end = @vertices[end].far_end }
  end
}

// Rules a link out of the loop.
pub fn Board.drop(edit self, side: Side) {
  require @is_open(side)

  @close_link(side)
  @history.push(:dropped(side))
  @suspects.push(@source(side))
  @suspects.push(@target(side))
}

// Makes a link part of the loop.
pub fn Board.keep(edit self, side: Side) {
  require @is_open(side)

  (a, b) = (@source(side), @target(side))
  (far_a, far_b) = (@vertices[a].far_end, @vertices[b].far_end)
  @close_link(side)
  @history.push(:kept(side, far_a, far_b))
  @vertices[far_a].far_end = far_b
  @vertices[far_b].far_end = far_a
  @chain_count -= 1
  @attach(a, b)
  @attach(b, a)

  // Closing this chain now would make a loop that leaves the other chains out.
  if @chain_count > 1 { @drop_between(far_a, far_b) }
}

fn Board.attach(edit self, vertex: Int, partner: Int) {
  edit state = @vertices[vertex]
  state.partners[2 - state.need] = partner
  state.need -= 1
  if state.need > 0 { return }
  while @open_sides(vertex).last() is some(side) { @drop(side) }
}

fn Board.drop_between(edit self, a: Int, b: Int) {
  (near, far) = if @vertices[a].open_count <= @vertices[b].open_count { (a, b) } else { (b, a) }

  // Going backward, a drop only moves sides that have already been looked at.
  for at in reverse 0..@vertices[near].open_count {
    side = @open_sides(near)[at]
    if @target(side) == far { @drop(side) }
  }
}

fn Board.close_link(edit self, side: Side) {
  @close_side(side)
  @close_side(opposite(side))
}

// Moves a side just past its vertex's open ones, where undoing only has to count it again.
fn Board.close_side(edit self, side: Side) {
  edit vertex = @vertices[@owners[side]]
  vertex.open_count -= 1
  (slot, last) = (@slot_of[side], vertex.first_slot + vertex.open_count)
  @slots.swap(slot, last)
  @slot_of[@slots[slot]] = slot
  @slot_of[side] = last
}

// Keeps every link that a vertex can't do without. Returns false if a vertex has too few left, and
// then the board has to be undone before it's used again.
pub fn Board.deduce(edit self) -> Bool {
  while @suspects.pop() is some(vertex) {
    while 0 < @vertices[vertex].need == @vertices[vertex].open_count {
      @keep(@open_sides(vertex)[0])
    }

    if @vertices[vertex].open_count < @vertices[vertex].need {
      @suspects.push(vertex)
      return false
    }
  }

  true
}

// Right after `deduce`, returns the vertex that it found to have too few links, if any.
pub fn Board.starved_vertex(self) -> Int? { try @suspects.last() }

// Returns a point to undo to. Take it only once `deduce` has returned true.
pub fn Board.mark(self) -> Size { @history.size }

pub fn Board.undo_to(edit self, mark: Size) {
  @suspects.clear()
  while @history.size > mark and @history.pop() is some(change) {
    match change {
      :dropped(side) => @reopen(side)
      :kept(side, far_a, far_b) => {
        (a, b) = (@source(side), @target(side))
        @reopen(side)
        @vertices[a].need += 1
        @vertices[b].need += 1
        @vertices[far_a].far_end = a
        @vertices[far_b].far_end = b
        @chain_count += 1
      }
    }
  }
}

fn Board.reopen(edit self, side: Side) {
  @vertices[@source(side)].open_count += 1
  @vertices[@target(side)].open_count += 1
}

// Follows kept links from a vertex, setting off toward one of its partners. Returns the vertices up
// to the end of the chain, or up to but not including the one that it left from.
pub fn Board.walk(self, from: Int, toward: Int) -> List<Int> {
  var visited = List<Int>(), previous = from, vertex = toward
  while vertex != from {
    visited.push(vertex)
    [a, b] = @partners(vertex) else break
    (previous, vertex) = (vertex, if a == previous { b } else { a })
  }

  visited
}
