// What a board has to show after a history of changes, worked out from the start and with no undo.
// Only proofs use this.

import ../board { Change }

// A board's graph, which never changes. `owners` has the vertex that each side of a link is at.
pub spec data Wiring { vertex_count: Int, owners: List<Int> }

pub spec fn flipped(side: Int) -> Int {
  if side % 2 == 0 { side + 1 } else { side - 1 }
}

pub spec fn Wiring.has_vertex(self, vertex: Int) -> Bool { 0 <= vertex < @vertex_count }

pub spec fn Wiring.has_side(self, side: Int) -> Bool { 0 <= side < @owners.size }

pub spec fn Wiring.source(self, side: Int) -> Int { @owners.get(side) else -1 }

pub spec fn Wiring.target(self, side: Int) -> Int { @source(flipped(side)) }

pub spec fn Wiring.has_links(self, links: [(Int, Int)]) -> Bool {
  @owners.size == 2 * links.size
    and every side in 0..@owners.size { @source(side) == end_of(links, side) }
}

pub spec fn end_of(links: [(Int, Int)], side: Int) -> Int {
  (a, b) = links.get(side / 2) else return -1
  if side % 2 == 0 { a } else { b }
}

pub spec fn Wiring.is_valid(self) -> Bool {
  opaque

  @vertex_count >= 0 and @owners.size % 2 == 0 and every side in 0..@owners.size {
    @has_vertex(@source(side)) and @source(side) != @target(side)
  }
}

pub proof fn link_has_two_ends(wiring: Wiring, side: Int) {
  require wiring.is_valid(), wiring.has_side(side)
  claim wiring.has_side(flipped(side)) and flipped(flipped(side)) == side
  claim wiring.has_vertex(wiring.source(side)) and wiring.has_vertex(wiring.target(side))
  claim wiring.source(side) != wiring.target(side)
}

pub spec data Sketch {
  wiring: Wiring,
  needs: List<Int>,
  far_ends: List<Int>,
  first_partners: List<Int>,
  second_partners: List<Int>,
  open_counts: List<Int>,
  // For each side, -1 if it's open, or else how many sides it left open at its vertex.
  ranks: List<Int>,
  chain_count: Int,
}

pub spec fn Sketch.need(self, vertex: Int) -> Int { @needs.get(vertex) else 0 }

pub spec fn Sketch.far_end(self, vertex: Int) -> Int { @far_ends.get(vertex) else -1 }

pub spec fn Sketch.first_partner(self, vertex: Int) -> Int { @first_partners.get(vertex) else -1 }

pub spec fn Sketch.second_partner(self, vertex: Int) -> Int { @second_partners.get(vertex) else -1 }

pub spec fn Sketch.open_count(self, vertex: Int) -> Int { @open_counts.get(vertex) else 0 }

pub spec fn Sketch.rank(self, side: Int) -> Int { @ranks.get(side) else 0 }

pub spec fn Sketch.is_open(self, side: Int) -> Bool { @rank(side) < 0 }

// Whether these are a vertex's open sides, each once.
pub spec fn Sketch.lists_open_sides(self, vertex: Int, sides: [Int]) -> Bool {
  sides.size == @open_count(vertex)
    and sides.all_distinct(side => side)
    and (every side in sides {
      @wiring.has_side(side) and @wiring.source(side) == vertex and @is_open(side)
    })
    and every side in 0..@wiring.owners.size {
      if @wiring.source(side) == vertex and @is_open(side) { sides.has(side) }
    }
}

pub spec fn sketch_of(wiring: Wiring, history: [Change]) -> Sketch {
  opaque

  claim result.wiring == wiring

  last = history.last() else return blank(wiring)
  sketch_of(wiring, history[..history.size - 1]).after(last)
}

// Whether each change was one that could be made at the time.
pub spec fn is_legal(wiring: Wiring, history: [Change]) -> Bool {
  opaque

  last = history.last() else return wiring.is_valid()
  earlier = history[..history.size - 1]
  is_legal(wiring, earlier) and sketch_of(wiring, earlier).admits(last)
}

pub spec fn blank(wiring: Wiring) -> Sketch {
  vertices = range_list(0, wiring.vertex_count)
  Sketch {
    wiring,
    needs: vertices.map(_ => 2),
    far_ends: vertices,
    first_partners: vertices.map(_ => 0),
    second_partners: vertices.map(_ => 0),
    open_counts: vertices.map(vertex => wiring.owners.count_of(vertex)),
    ranks: wiring.owners.map(_ => -1),
    chain_count: wiring.vertex_count,
  }
}

pub spec fn side_of(change: Change) -> Int {
  match change {
    :dropped(side) | :kept(side, _, _) => side
  }
}

pub spec fn Sketch.admits(self, change: Change) -> Bool {
  side = side_of(change)
  (a, b) = (@wiring.source(side), @wiring.target(side))
  @wiring.has_side(side)
    and @is_open(side)
    and @open_count(a) > 0
    and @open_count(b) > 0
    and if change is :kept(_, far_a, far_b) {
      @need(a) > 0 and @need(b) > 0 and far_a == @far_end(a) and far_b == @far_end(b)
    }
}

pub spec fn Sketch.after(self, change: Change) -> Sketch {
  opaque

  claim result.wiring == @wiring

  side = side_of(change)
  (a, b) = (@wiring.source(side), @wiring.target(side))
  (left_a, left_b) = (@open_count(a) - 1, @open_count(b) - 1)
  closed = Sketch {
    ..self,
    open_counts: put(put(@open_counts, a, left_a), b, left_b),
    ranks: put(put(@ranks, side, left_a), flipped(side), left_b),
  }

  :kept(_, far_a, far_b) = change else return closed
  far_ends = put(put(@far_ends, far_a, far_b), far_b, far_a)
  Sketch { ..closed, far_ends, chain_count: @chain_count - 1 }.attached(a, b).attached(b, a)
}

spec fn Sketch.attached(self, vertex: Int, partner: Int) -> Sketch {
  needs = put(@needs, vertex, @need(vertex) - 1)
  if @need(vertex) == 2 {
    Sketch { ..self, needs, first_partners: put(@first_partners, vertex, partner) }
  } else {
    Sketch { ..self, needs, second_partners: put(@second_partners, vertex, partner) }
  }
}

spec fn put(items: [Int], at: Int, item: Int) -> [Int] {
  if 0 <= at < items.size { items.with_item_at(at, item) } else { items }
}

// What's true after any legal history.
pub spec fn Sketch.is_sound(self) -> Bool {
  opaque

  @has_sizes()
    and @needs.sum() == 2 * @chain_count
    and (every side in 0..@wiring.owners.size { @is_open(side) == @is_open(flipped(side)) })
    and every vertex in 0..@wiring.vertex_count { @is_sound_at(vertex) }
}

pub spec fn Sketch.has_sizes(self) -> Bool {
  size = @wiring.vertex_count
  @wiring.is_valid()
    and @needs.size == size
    and @far_ends.size == size
    and @open_counts.size == size
    and @first_partners.size == size
    and @second_partners.size == size
    and @ranks.size == @wiring.owners.size
}

// The two ends of a chain name each other, and they're the same vertex only if it has no kept link.
pub spec fn Sketch.is_sound_at(self, vertex: Int) -> Bool {
  opaque

  far = @far_end(vertex)
  0 <= @need(vertex) <= 2
    and @wiring.has_vertex(far)
    and @wiring.has_vertex(@first_partner(vertex))
    and @wiring.has_vertex(@second_partner(vertex))
    and if @need(vertex) > 0 {
      @need(far) > 0 and @far_end(far) == vertex and (far == vertex) == (@need(vertex) == 2)
    }
}

pub proof fn sound_at(sketch: Sketch, vertex: Int) {
  require sketch.is_sound(), sketch.wiring.has_vertex(vertex)

  spec far = sketch.far_end(vertex)
  claim 0 <= sketch.need(vertex) <= 2 and sketch.wiring.has_vertex(far)
  claim sketch.wiring.has_vertex(sketch.first_partner(vertex))
    and sketch.wiring.has_vertex(sketch.second_partner(vertex))
  claim if sketch.need(vertex) > 0 {
    sketch.need(far) > 0
      and sketch.far_end(far) == vertex
      and (far == vertex) == (sketch.need(vertex) == 2)
  }
}

pub proof fn sound_link(sketch: Sketch, side: Int) {
  require sketch.is_sound(), sketch.wiring.has_side(side)

  spec wiring = sketch.wiring
  claim sketch.has_sizes() and sketch.is_open(flipped(side)) == sketch.is_open(side)
  claim wiring.has_side(flipped(side)) and flipped(flipped(side)) == side
  claim wiring.has_vertex(wiring.source(side)) and wiring.has_vertex(wiring.target(side))
  claim wiring.source(side) != wiring.target(side)
}

// What a change does, one vertex or side at a time.
pub spec fn Sketch.leads_to(self, later: Sketch, change: Change) -> Bool {
  side = side_of(change)
  (a, b) = (@wiring.source(side), @wiring.target(side))
  is_kept = change is :kept(_, _, _)
  later.has_sizes()
    and later.wiring == @wiring
    and later.chain_count == @chain_count - Int(is_kept)
    and (every other in 0..@wiring.owners.size {
      later.rank(other)
        == if other == side or other == flipped(side) {
          @open_count(@wiring.source(other)) - 1
        } else {
          @rank(other)
        }
    })
    and every vertex in 0..@wiring.vertex_count {
      is_touched = vertex == a or vertex == b
      partner = if vertex == a { b } else { a }
      later.open_count(vertex) == @open_count(vertex) - Int(is_touched)
        and later.need(vertex) == @need(vertex) - Int(is_kept and is_touched)
        and later.first_partner(vertex)
          == (if is_kept and is_touched and @need(vertex) == 2 {
            partner
          } else {
            @first_partner(vertex)
          })
        and later.second_partner(vertex)
          == (if is_kept and is_touched and @need(vertex) == 1 {
            partner
          } else {
            @second_partner(vertex)
          })
        and later.far_end(vertex)
          == if is_kept and vertex == @far_end(b) {
            @far_end(a)
          } else if is_kept and vertex == @far_end(a) {
            @far_end(b)
          } else {
            @far_end(vertex)
          }
    }
}

pub proof fn change_has_effect(sketch: Sketch, change: Change) {
  require sketch.is_sound(), sketch.admits(change)
  claim sketch.leads_to(sketch.after(change), change)
  claim sketch.after(change).needs.sum() == 2 * sketch.after(change).chain_count
  claim sketch.after(change).ranks.count(rank => rank < 0)
    == sketch.ranks.count(rank => rank < 0) - 2
}

proof fn change_keeps_soundness(sketch: Sketch, change: Change) {
  require sketch.is_sound(), sketch.admits(change)
  claim sketch.after(change).is_sound()

  (side, later, wiring) = (side_of(change), sketch.after(change), sketch.wiring)
  change_has_effect(sketch, change)
  sound_link(sketch, side)
  sound_at(sketch, wiring.source(side))
  sound_at(sketch, wiring.target(side))
}

pub proof fn legal_is_sound(wiring: Wiring, history: [Change]) {
  require is_legal(wiring, history)
  claim sketch_of(wiring, history).is_sound() and sketch_of(wiring, history).has_sizes()
  claim sketch_of(wiring, history).ranks.count(rank => rank < 0)
    == wiring.owners.size - 2 * history.size

  if history.last() is some(last) {
    earlier = history[..history.size - 1]
    legal_is_sound(wiring, earlier)
    change_keeps_soundness(sketch_of(wiring, earlier), last)
  }
}

pub proof fn one_more_change(wiring: Wiring, history: [Change], change: Change) {
  claim sketch_of(wiring, history + [change]) == sketch_of(wiring, history).after(change)
  claim is_legal(wiring, history + [change])
    == (is_legal(wiring, history) and sketch_of(wiring, history).admits(change))
}

pub proof fn changes_have_sides(wiring: Wiring, history: [Change]) {
  require is_legal(wiring, history)
  claim every change in history { wiring.has_side(side_of(change)) }

  if history.size > 0 { changes_have_sides(wiring, history[..history.size - 1]) }
}
