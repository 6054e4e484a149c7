// A partly drawn loop through every vertex of an undirected graph, with undo.
//
// Each link is open, kept or dropped. The kept links form chains, and a vertex with no kept link is
// a chain by itself. Keeping a link at once drops those that it rules out, so any link that's still
// open can be kept.

part proofs/board

import ./proofs/chains { chain_at, closes_only_at_last, followers_agree, takes_what_it_needs }
import ./proofs/rings { is_simple, joins_partners, same_ends }
import ./proofs/sketch {
  Sketch, Wiring, blank, change_has_effect, end_of, flipped, is_legal, legal_is_sound, side_of,
  sketch_of, sound_at, sound_link,
}
import ./proofs/tour { Tour, follows_one_more, passes_through, uses_both_sides }
import ./vertex_set { VertexSet }

// Link number n has two sides, 2n and 2n + 1, one at each of its vertices.
pub type Side = Int

pub fn opposite(side: Side) -> Side {
  claim result == flipped(side)

  side ^ 1
}

pub type Vertex {
  // Where this vertex's sides begin in Board.slots. The open ones come first.
  first_slot: Int = 0,
  pub readonly open_count: Int = 0,
  // How many more links the loop needs here. At 0, the vertex is inside a chain.
  pub readonly need: Int = 2,
  // The vertices that kept links lead to. The first 2 - need of them are meaningful.
  partners: [Int; 2] = [0, 0],
  // The other end of the chain. Inside a chain, it's left as it was when this was last an end.
  pub readonly far_end: Int,
}

// A kept link records the ends of the chain that it made, each beside the vertex that it replaced.
pub type Change = dropped(Side) | kept(Side, Int, Int)

pub type Fate = open | kept | dropped

pub type Board {
  pub readonly vertices: List<Vertex>,
  // The vertex that each side is at.
  owners: List<Int>,
  // The sides, grouped by vertex, and each side's position among them.
  slots: List<Side>,
  slot_of: List<Int>,
  // How many links are still to be kept, which is also the number of chains.
  pub readonly chain_count: Int,
  // The vertices that still need a link, so that a check needn't read the rest of the board.
  pub readonly ends: VertexSet,
  pub readonly history: List<Change> = [],
  // The vertices that have lost a link since `deduce` last looked at them.
  suspects: List<Int>,
}
  // A board shows just what its history leads to, so a change that was undone leaves no trace.
  claim is_legal(@wiring(), @history) and @sketch().is_sound() and @sketch().has_sizes()
  claim shows(@sketch(), @vertices, @slots, @slot_of) and @chain_count == @sketch().chain_count
  claim @ends.capacity() == @vertices.size
    and every vertex in 0..@vertices.size { @ends.has(vertex) == (@sketch().need(vertex) > 0) }
  claim 2 * @history.size <= @owners.size
  claim every vertex in @suspects { 0 <= vertex < @vertices.size }
  claim every method { @wiring() == (old self).wiring() }

pub spec fn Board.wiring(self) -> Wiring {
  Wiring { vertex_count: @vertices.size, owners: @owners }
}

pub spec fn Board.sketch(self) -> Sketch { sketch_of(@wiring(), @history) }

// Whether this loop can still be drawn.
pub spec fn Board.allows(self, tour: Tour) -> Bool { tour.follows(@wiring(), @history) }

pub spec fn Board.is_hopeless(self) -> Bool {
  every tour: Tour { not @allows(tour) }
}

// Whether no link is open at a vertex that has both of its own, so that any open link can be kept.
pub spec fn is_tidy(sketch: Sketch) -> Bool {
  every vertex in 0..sketch.wiring.vertex_count {
    sketch.need(vertex) > 0 or sketch.open_count(vertex) == 0
  }
}

// Two vertices may have several links between them, but a vertex can't be linked to itself.
pub fn Board.new(vertex_count: Size, links: [(Int, Int)]) -> Board {
  proved require every (a, b) in links {
    a != b and 0 <= a < vertex_count and 0 <= b < vertex_count
  }

  claim result.wiring().vertex_count == vertex_count and result.wiring().has_links(links)
  claim result.history.is_empty() and is_tidy(result.sketch())

  var vertices = List.filled_by(vertex_count, vertex => Vertex { far_end: vertex })
  var owners = List<Int>()
  for done, (a, b) in links {
    invariant owners.size == 2 * done
    invariant every side, owner in owners { owner == end_of(links, side) }

    owners.extend([a, b])
  }

  var slots = List.filled_by(owners.size, side => side), slot_of = List.filled(owners.size, 0)
  slots.sort_by_int(side => owners[side])
  spec wiring = Wiring { vertex_count, owners }
  prove wiring.is_valid()
  prove slots.all_distinct(side => side) and every side in slots { 0 <= side < owners.size }

  for slot, side in reverse slots {
    invariant vertices.size == vertex_count and slot_of.size == slots.size
    invariant every at in slot..slots.size { slot_of[slots[at]] == at }
    invariant every vertex, state in vertices {
      state.need == 2
        and state.far_end == vertex
        and 0 <= state.first_slot
        and 0 <= state.open_count
        and state.first_slot + state.open_count <= slots.size
        and (state.open_count == 0 or state.first_slot >= slot)
    }

    invariant every vertex, state in vertices {
      every at in slot..slots.size {
        (owners[slots[at]] == vertex)
          == (state.first_slot <= at < state.first_slot + state.open_count)
      }
    }

    invariant every vertex, state in vertices {
      state.open_count == slots[slot..].count(other => wiring.source(other) == vertex)
    }

    prove if vertices[owners[side]].open_count > 0 {
      owners[slots[vertices[owners[side]].first_slot]] == owners[side]
        and owners[slots[slot + 1]] == owners[side]
        and vertices[owners[side]].first_slot == slot + 1
    }

    slot_of[side] = slot
    edit vertex = vertices[owners[side]]
    vertex.first_slot = slot
    vertex.open_count += 1
  }

  proof starts_blank(wiring, vertices, slots, slot_of)
  suspects = List.filled_by(vertex_count, vertex => vertex)
  Board {
    vertices,
    owners,
    slots,
    slot_of,
    chain_count: vertex_count,
    ends: VertexSet.full(vertex_count),
    suspects,
  }
}

pub fn Board.is_complete(self) -> Bool { @chain_count == 0 }

pub fn Board.side_count(self) -> Size { @owners.size }

pub fn Board.source(self, side: Side) -> Int {
  proved require 0 <= side < @owners.size
  claim result == @wiring().source(side) and @wiring().has_vertex(result)

  @owners[side]
}

pub fn Board.target(self, side: Side) -> Int {
  proved require 0 <= side < @owners.size
  claim result == @wiring().target(side) and @wiring().has_vertex(result)

  @owners[opposite(side)]
}

pub fn Board.open_sides(self, vertex: Int) -> [Side] {
  proved require 0 <= vertex < @vertices.size
  claim result == @sides_at(vertex) and @sketch().lists_open_sides(vertex, result)

  first = @vertices[vertex].first_slot
  @slots[first..first + @vertices[vertex].open_count]
}

pub fn Board.is_open(self, side: Side) -> Bool {
  proved require 0 <= side < @owners.size
  claim result == @sketch().is_open(side)

  vertex = @vertices[@source(side)]
  @slot_of[side] < vertex.first_slot + vertex.open_count
}

// It goes by the vertices at the link's ends, so no other link may join the same two.
pub fn Board.fate(self, side: Side) -> Fate {
  proved require 0 <= side < @owners.size and is_simple(@wiring())
  claim (result is :open) == @sketch().is_open(side)
  claim every tour: Tour {
    if @allows(tour) and result is not :open { tour.uses(side) == (result is :kept) }
  }

  if @is_open(side) { return :open }
  proof closed_link_shows_its_fate(self, side)
  if @partners(@source(side)).has(@target(side)) { :kept } else { :dropped }
}

pub fn Board.far_end(self, end: Int) -> Int {
  proved require 0 <= end < @vertices.size
  claim result == @sketch().far_end(end) and @wiring().has_vertex(result)

  @vertices[end].far_end
}

// Returns the vertices that kept links join this one to.
pub fn Board.partners(self, vertex: Int) -> [Int] {
  proved require 0 <= vertex < @vertices.size
  claim every partner in result { @wiring().has_vertex(partner) }
  claim result.size == 2 - @sketch().need(vertex)
  claim result.size < 1 or result[0] == @sketch().first_partner(vertex)
  claim result.size < 2 or result[1] == @sketch().second_partner(vertex)

  @vertices[vertex].partners[..2 - @vertices[vertex].need]
}

// Returns an end of the chain that a vertex is in.
pub fn Board.chain_end(self, vertex: Int) -> Int {
  require 0 <= vertex < @vertices.size, not @is_complete()
  claim @wiring().has_vertex(result)

  // Each stale far_end stayed an end for longer than the vertex that names it.
  var end = vertex
  for _ in 0..@vertices.size {
    if @vertices[end].need > 0 { return end }
    end = @far_end(end)
  }

  panic("a chain has no end, though the board isn't complete")
}

// Rules a link out of the loop.
pub fn Board.drop(edit self, side: Side) {
  proved require @wiring().has_side(side) and @sketch().is_open(side)
  claim @history == old @history + [Change.dropped(side)]
  claim (old self).sketch().leads_to(@sketch(), :dropped(side))
  claim every tour: Tour {
    @allows(tour) == ((old self).allows(tour) and not tour.uses(side))
  }

  @apply(:dropped(side))
  @suspects.push(@source(side))
  @suspects.push(@target(side))
}

// Makes a link part of the loop.
pub fn Board.keep(edit self, side: Side) {
  proved require @wiring().has_side(side) and @sketch().is_open(side)
  proved require is_tidy(@sketch())

  // The links that it drops as well cost no loop.
  claim every tour: Tour {
    @allows(tour) == ((old self).allows(tour) and tour.uses(side))
  }

  claim is_tidy(@sketch()) and (old @history).is_prefix_of(@history)
  claim @history.size > old @history.size
    and @history[old @history.size] is :kept(kept, _, _)
    and kept == side
  claim every at in old @history.size + 1..@history.size { @history[at] is :dropped(_) }

  (a, b) = (@source(side), @target(side))
  (far_a, far_b) = (@vertices[a].far_end, @vertices[b].far_end)
  proof {
    shown_vertex(self, a)
    shown_vertex(self, b)
  }

  @apply(:kept(side, far_a, far_b))
  @drop_spares(a)
  @drop_spares(b)

  // Closing this chain now would make a loop that leaves the other chains out.
  if @chain_count > 1 { @drop_between(far_a, far_b) }
}

// Drops the links that are still open at a vertex, if it has both of its own.
fn Board.drop_spares(edit self, vertex: Int) {
  proved require @wiring().has_vertex(vertex)
  claim @has_only_dropped(old self)
  claim @sketch().need(vertex) > 0 or @sketch().open_count(vertex) == 0

  proof shown_vertex(self, vertex)
  if @vertices[vertex].need > 0 { return }
  while @open_sides(vertex).last() is some(side) {
    invariant @has_only_dropped(old self)
    decreases @sketch().open_count(vertex)

    proof spare_is_unused(self, side)
    @drop(side)
  }
}

fn Board.drop_between(edit self, a: Int, b: Int) {
  proved require @wiring().has_vertex(a) and @wiring().has_vertex(b) and @chain_count > 1
  proved require @sketch().far_end(a) == b and @sketch().far_end(b) == a
  claim @has_only_dropped(old self)

  (near, far) = if @vertices[a].open_count <= @vertices[b].open_count { (a, b) } else { (b, a) }

  // Going backward, a drop only moves sides that have already been looked at.
  proof shown_vertex(self, near)
  for at in reverse 0..@vertices[near].open_count {
    invariant @has_only_dropped(old self) and at <= @sketch().open_count(near)

    side = @open_sides(near)[at]
    if @target(side) != far { continue }
    proof shortcut_is_unused(self, side)
    @drop(side)
  }
}

// Makes one change, and none of those that follow from it.
inline fn Board.apply(edit self, change: Change) {
  proved require @sketch().admits(change)
  claim @history == old @history + [change] and @suspects == old @suspects
  claim (old self).sketch().leads_to(@sketch(), change)
  claim every tour: Tour {
    @allows(tour) == ((old self).allows(tour) and tour.obeys(change))
  }

  side = change.side()
  spec before = @sketch()
  proof {
    can_apply(self, change)
    follows_one_more(@wiring(), @history, change)
    sound_link(before, side)
    sound_at(before, @wiring().source(side))
    sound_at(before, @wiring().target(side))
    unfold shows(before, @vertices, @slots, @slot_of)
  }

  (a, b) = (@source(side), @target(side))
  close_side(edit @vertices[a], edit @slots, edit @slot_of, side)
  close_side(edit @vertices[b], edit @slots, edit @slot_of, opposite(side))
  if change is :kept(_, far_a, far_b) {
    @vertices[far_a].far_end = far_b
    @vertices[far_b].far_end = far_a
    @vertices[a].attach(b)
    @vertices[b].attach(a)
    if @vertices[a].need == 0 { @ends.remove(a) }
    if @vertices[b].need == 0 { @ends.remove(b) }
    @chain_count -= 1
  }

  @history.push(change)
  prove shows(before.after(change), @vertices, @slots, @slot_of)
}

pub fn Change.side(self) -> Side {
  match self {
    :dropped(side) | :kept(side, _, _) => side
  }
}

fn Vertex.attach(edit self, partner: Int) {
  proved require 0 < @need <= 2

  @partners[2 - @need] = partner
  @need -= 1
}

// Moves a side just past its vertex's open ones, where undoing only has to count it again.
inline fn close_side(edit vertex: Vertex, edit slots: [Side], edit slot_of: [Int], side: Side) {
  vertex.open_count -= 1
  (slot, last) = (slot_of[side], vertex.first_slot + vertex.open_count)
  slots.swap(slot, last)
  slot_of[slots[slot]] = slot
  slot_of[side] = last
}

// Keeps every link that a vertex can't do without. Returns false if a vertex has too few left, and
// then the board has to be undone before it's used again.
pub fn Board.deduce(edit self) -> Bool {
  proved require is_tidy(@sketch())
  claim is_tidy(@sketch()) and (old @history).is_prefix_of(@history)
  claim every tour: Tour { @allows(tour) == (old self).allows(tour) }
  claim result or @is_hopeless()

  while @suspects.pop() is some(vertex) {
    invariant every tour: Tour { @allows(tour) == (old self).allows(tour) }
    decreases (@owners.size - @history.size, @suspects.size)

    while 0 < @vertices[vertex].need == @vertices[vertex].open_count {
      decreases @owners.size - @history.size

      proof needs_are_met(self, vertex)
      @keep(@open_sides(vertex)[0])
    }

    if @vertices[vertex].open_count < @vertices[vertex].need {
      proof needs_are_met(self, vertex)
      @suspects.push(vertex)
      return false
    }
  }

  true
}

// Right after `deduce`, returns the vertex that it found to have too few links, if any.
pub fn Board.starved_vertex(self) -> Int? { try @suspects.last() }

// Returns a point to undo to. Take it only once `deduce` has returned true.
pub fn Board.mark(self) -> Size { @history.size }

pub fn Board.undo_to(edit self, mark: Size) {
  claim @history == (old @history)[..min(mark, old @history.size)]

  @suspects.clear()
  while @history.size > mark {
    decreases @history.size

    @undo_last()
  }
}

fn Board.undo_last(edit self) {
  proved require @history.size > 0
  claim @history == (old @history)[..old @history.size - 1]

  proof can_undo(self)
  change = @history[@history.size - 1]
  side = change.side()
  (a, b) = (@source(side), @target(side))
  spec earlier = sketch_of(@wiring(), @history[..@history.size - 1])
  proof {
    sound_link(earlier, side)
    sound_at(earlier, a)
    sound_at(earlier, b)
  }

  @history.pop()
  @vertices[a].open_count += 1
  @vertices[b].open_count += 1
  if change is :kept(_, far_a, far_b) {
    if @vertices[a].need == 0 { @ends.add(a) }
    if @vertices[b].need == 0 { @ends.add(b) }
    @vertices[a].need += 1
    @vertices[b].need += 1
    @vertices[far_a].far_end = a
    @vertices[far_b].far_end = b
    @chain_count += 1
  }

  prove shows(earlier, @vertices, @slots, @slot_of)
}

// Follows kept links from a vertex, setting off toward one of its partners. Returns the vertices up
// to the end of the chain, or up to but not including the one that it left from.
pub fn Board.walk(self, from: Int, toward: Int) -> List<Int> {
  proved require 0 <= toward < @vertices.size
  claim every vertex in result { @wiring().has_vertex(vertex) and vertex != from }

  var visited = List<Int>(), previous = from, vertex = toward
  while vertex != from {
    decreases max(@vertices.size - visited.size, 0)

    if visited.size >= @vertices.size { panic("a walk along kept links came to a vertex twice") }
    visited.push(vertex)
    [a, b] = @partners(vertex) else break
    (previous, vertex) = (vertex, if a == previous { b } else { a })
  }

  visited
}
