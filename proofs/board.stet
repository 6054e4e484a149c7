// How a board's fields stand for the sketch of its history.

part of board

spec fn shows(sketch: Sketch, vertices: [Vertex], slots: [Int], slot_of: [Int]) -> Bool {
  opaque

  vertices.size == sketch.wiring.vertex_count
    and slots.size == sketch.wiring.owners.size
    and slot_of.size == slots.size
    and (every slot, side in slots { 0 <= side < slots.size and slot_of[side] == slot })
    and (every side, slot in slot_of { 0 <= slot < slots.size and slots[slot] == side })
    and (every vertex, state in vertices { shows_vertex(sketch, vertex, state) })
    and (every state in vertices {
      0 <= state.first_slot
        and 0 <= state.open_count
        and state.first_slot + state.open_count <= slots.size
    })
    and (every vertex, state in vertices {
      every slot, side in slots {
        if state.first_slot <= slot < state.first_slot + state.open_count {
          sketch.wiring.source(side) == vertex
        }
      }
    })
    and every side, slot in slot_of {
      vertices.get(sketch.wiring.source(side)) is some(state)
        and shows_side(sketch, side, slot - state.first_slot, state)
    }
}

spec fn shows_vertex(sketch: Sketch, vertex: Int, state: Vertex) -> Bool {
  state.need == sketch.need(vertex)
    and state.far_end == sketch.far_end(vertex)
    and state.open_count == sketch.open_count(vertex)
    and (state.need > 1 or state.partners[0] == sketch.first_partner(vertex))
    and (state.need > 0 or state.partners[1] == sketch.second_partner(vertex))
}

// A closed side stays where it was put, which is how undoing finds it.
spec fn shows_side(sketch: Sketch, side: Int, position: Int, state: Vertex) -> Bool {
  if sketch.is_open(side) {
    0 <= position < state.open_count
  } else {
    position == sketch.rank(side) and position >= state.open_count
  }
}

// Whether all that has happened is that links were dropped which no loop could use.
spec fn Board.has_only_dropped(self, earlier: Board) -> Bool {
  (now, then) = (@sketch(), earlier.sketch())
  @wiring() == earlier.wiring()
    and earlier.history.is_prefix_of(@history)
    and (every at in earlier.history.size..@history.size { @history[at] is :dropped(_) })
    and now.chain_count == then.chain_count
    and (every tour: Tour { @allows(tour) == earlier.allows(tour) })
    and every vertex in 0..@vertices.size {
      now.need(vertex) == then.need(vertex)
        and now.far_end(vertex) == then.far_end(vertex)
        and 0 <= now.open_count(vertex) <= then.open_count(vertex)
    }
}

pub proof fn shown_vertex(board: Board, vertex: Int) {
  require board.wiring().has_vertex(vertex)

  spec sketch = board.sketch()
  spec state = board.vertices[vertex]
  claim state.need == sketch.need(vertex) and 0 <= state.need <= 2
  claim state.far_end == sketch.far_end(vertex) and board.wiring().has_vertex(state.far_end)
  claim state.open_count == sketch.open_count(vertex) and state.open_count >= 0

  sound_at(sketch, vertex)
}

pub proof fn open_slots(board: Board, vertex: Int) {
  spec state = board.vertices.get(vertex) else Vertex { far_end: 0 }
  spec end = state.first_slot + state.open_count
  claim 0 <= state.first_slot <= end <= board.slots.size
  claim if board.wiring().has_vertex(vertex) {
    board.sketch().lists_open_sides(vertex, board.slots[state.first_slot..end])
  }
}

proof fn starts_blank(wiring: Wiring, vertices: [Vertex], slots: [Int], slot_of: [Int]) {
  require wiring.is_valid(), vertices.size == wiring.vertex_count
  require slots.size == wiring.owners.size, slot_of.size == slots.size
  require is_permutation(slots, range_list(0, slots.size))
  require every slot, side in slots { 0 <= side < slots.size and slot_of[side] == slot }
  require every vertex, state in vertices {
    state.need == 2
      and state.far_end == vertex
      and 0 <= state.first_slot
      and 0 <= state.open_count
      and state.first_slot + state.open_count <= slots.size
  }

  require every vertex, state in vertices {
    every slot, side in slots {
      (wiring.source(side) == vertex)
        == (state.first_slot <= slot < state.first_slot + state.open_count)
    }
  }

  require every vertex, state in vertices {
    state.open_count == slots.count(side => wiring.source(side) == vertex)
  }

  spec sketch = sketch_of(wiring, [])
  claim is_legal(wiring, []) and sketch.is_sound() and sketch.has_sizes() and is_tidy(sketch)
  claim shows(sketch, vertices, slots, slot_of) and sketch.chain_count == vertices.size

  prove sketch == blank(wiring)
  prove every side in 0..slots.size { slots.has(side) and wiring.has_vertex(wiring.source(side)) }

  prove every vertex, state in vertices { state.open_count == sketch.open_count(vertex) } by {
    prove state.open_count == range_list(0, slots.size).count(side => wiring.source(side) == vertex)
  }
}

proof fn can_apply(board: Board, change: Change) {
  require board.sketch().admits(change)

  spec sketch = board.sketch()
  spec later = sketch.after(change)
  claim sketch_of(board.wiring(), board.history + [change]) == later
  claim is_legal(board.wiring(), board.history + [change])
  claim 2 * (board.history.size + 1) <= board.owners.size
  claim later.is_sound() and sketch.leads_to(later, change)

  legal_is_sound(board.wiring(), board.history + [change])
  change_has_effect(sketch, change)
}

proof fn can_undo(board: Board) {
  require board.history.size > 0

  spec history = board.history[..board.history.size - 1]
  spec change = board.history[history.size]
  spec earlier = sketch_of(board.wiring(), history)
  claim is_legal(board.wiring(), history) and earlier.is_sound() and earlier.has_sizes()
  claim earlier.admits(change) and earlier.leads_to(board.sketch(), change)

  legal_is_sound(board.wiring(), history)
  change_has_effect(earlier, change)
}

proof fn spare_is_unused(board: Board, side: Int) {
  require board.wiring().has_side(side), board.sketch().is_open(side)
  require board.sketch().need(board.wiring().source(side)) == 0
  claim every tour: Tour {
    if board.allows(tour) { not tour.uses(side) }
  } by {
    followers_agree(board.wiring(), board.history, tour)
    chain_at(board.sketch(), tour, board.wiring().source(side))
  }
}

proof fn shortcut_is_unused(board: Board, side: Int) {
  require board.wiring().has_side(side), board.sketch().is_open(side), board.chain_count > 1
  require board.sketch().far_end(board.wiring().source(side)) == board.wiring().target(side)
  claim every tour: Tour {
    if board.allows(tour) { not tour.uses(side) }
  } by {
    followers_agree(board.wiring(), board.history, tour)
    if tour.uses(side) { closes_only_at_last(board.sketch(), tour, side) }
  }
}

// A vertex's open sides, as `open_sides` returns them.
pub spec fn Board.sides_at(self, vertex: Int) -> [Int] {
  state = @vertices.get(vertex) else return []
  end = state.first_slot + state.open_count
  if 0 <= state.first_slot <= end <= @slots.size { @slots[state.first_slot..end] } else { [] }
}

proof fn needs_are_met(board: Board, vertex: Int) {
  require board.wiring().has_vertex(vertex)

  spec state = board.vertices[vertex]
  claim if state.open_count < state.need { board.is_hopeless() }
  claim every tour: Tour {
    if board.allows(tour) and state.open_count == state.need {
      every side in board.sides_at(vertex) { tour.uses(side) }
    }
  }

  sides = board.sides_at(vertex)
  prove every tour: Tour {
    if board.allows(tour) {
      state.open_count >= state.need
        and (state.open_count > state.need or every side in sides { tour.uses(side) })
    }
  } by {
    followers_agree(board.wiring(), board.history, tour)
    takes_what_it_needs(board.sketch(), tour, vertex, sides)
  }
}

pub proof fn dropped_link_is_unused(board: Board, side: Int) {
  require board.wiring().has_side(side), not board.sketch().is_open(side)
  require every change in board.history {
    if change is :kept(kept, _, _) { kept != side and kept != flipped(side) }
  }

  claim every tour: Tour {
    if board.allows(tour) { not tour.uses(side) }
  } by {
    closed_link_was_changed(board.wiring(), board.history, side)
    uses_both_sides(tour, side)
  }
}

proof fn closed_link_was_changed(wiring: Wiring, history: [Change], side: Int) {
  require is_legal(wiring, history),
    wiring.has_side(side),
    not sketch_of(wiring, history).is_open(side)
  claim any change in history { side_of(change) == side or side_of(change) == flipped(side) }

  if history.last() is some(last) {
    earlier = history[..history.size - 1]
    if not sketch_of(wiring, earlier).is_open(side) {
      closed_link_was_changed(wiring, earlier, side)
    }
  }
}

proof fn closed_link_shows_its_fate(board: Board, side: Int) {
  require is_simple(board.wiring()), board.wiring().has_side(side), not board.sketch().is_open(side)
  claim every tour: Tour {
    if board.allows(tour) { tour.uses(side) == joins_partners(board.sketch(), side) }
  } by {
    followers_agree(board.wiring(), board.history, tour)
    chain_at(board.sketch(), tour, board.wiring().source(side))
    passes_through(tour, board.wiring().source(side))

    // No other link leads to the same neighbor.
    same_ends(board.wiring(), side, tour.exit(board.wiring().source(side)))
    same_ends(board.wiring(), side, tour.entry(board.wiring().source(side)))
  }
}
