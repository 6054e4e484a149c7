// Confirms what the search for cuts finds: a part of the board that no loop can get through, or a
// link that every loop has to. It shares nothing with that search.

part proofs/barriers

import ./board { Board, Side }
import ./proofs/chains { agrees, chain_at, comes_first, followers_agree, is_tail }
import ./proofs/sketch { Sketch, sound_at, sound_link }
import ./proofs/tour { Tour, has_own_places, passes_through }

// `regions` has a number for each vertex, which only matters at the ends of chains. A `gate` or a
// `tip` is either end of a chain.
pub type Barrier =
  // Setting off from an end in region 1, one only ever comes out at such ends, and misses a chain.
  | trap
  // Region 1 is linked to nothing but the tip's chain, and leaves some other chain out.
  | island(Int)
  // Regions 1 and up are each linked to nothing but their gate's chain and the tip's. The loop has
  // to enter each straight from the tip's chain, whose two ends can't serve them all.
  | pockets(Int, List<Int>)

pub fn Barrier.blocks(self, board: Board, regions: [u8]) -> Bool {
  require regions.size == board.vertices.size
  claim if result { board.is_hopeless() }

  match self {
    :trap => is_trap(board, regions)
    :island(tip) => is_island(board, regions, tip)
    :pockets(tip, gates) => are_too_many_pockets(board, regions, tip, gates)
  }
}

fn is_end(board: Board, vertex: Int) -> Bool {
  claim result == (board.wiring().has_vertex(vertex) and board.sketch().need(vertex) > 0)

  if not 0 <= vertex < board.vertices.size { return false }
  board.vertices[vertex].need > 0
}

fn is_trap(board: Board, regions: [u8]) -> Bool {
  proved require regions.size == board.vertices.size
  claim if result { board.is_hopeless() }

  var inside: Int? = none, missed: Int? = none
  for at, end in board.ends.members {
    invariant every done in board.ends.members[..at] {
      stays_trapped(board.sketch(), regions, done)
    }

    invariant if inside is some(vertex) { is_end(board, vertex) and region(regions, vertex) == 1 }
    invariant if missed is some(vertex) {
      is_end(board, vertex)
        and region(regions, vertex) != 1
        and region(regions, board.sketch().far_end(vertex)) != 1
    }

    if regions[end] == 1 {
      inside = end
      if board.open_sides(end).any(side => regions[board.far_end(board.target(side))] != 1) {
        return false
      }
    } else if regions[board.far_end(end)] != 1 {
      missed = end
    }
  }

  (some(from), some(to)) = (inside, missed) else return false
  prove every tour: Tour { not board.allows(tour) } by {
    followers_agree(board.wiring(), board.history, tour)
    no_loop_leaves_trap(board.sketch(), tour, regions, from, to)
  }

  true
}

// If a region is linked only to itself and the chains of a gate and the tip, and doesn't hold the
// tip, returns an end that's in it.
fn sealed_member(board: Board, regions: [u8], number: u8, gate: Int, tip: Int) -> Int? {
  proved require regions.size == board.vertices.size
  claim if result is some(member) {
    is_pocket(board.sketch(), regions, number, gate, tip, member)
  }

  if not is_end(board, gate) or not is_end(board, tip) or regions[tip] == number { return none }
  ways_out = [gate, board.far_end(gate), tip, board.far_end(tip)]
  var member: Int? = none
  for at, end in board.ends.members {
    invariant every done in board.ends.members[..at] {
      is_sealed_at(board.sketch(), regions, number, gate, tip, done)
    }

    invariant if member is some(vertex) {
      is_end(board, vertex) and region(regions, vertex) == number
    }

    if regions[end] != number { continue }
    member = end
    if regions[board.far_end(end)] != number { return none }
    is_sealed = board.open_sides(end)
      .all(side => regions[board.target(side)] == number or ways_out.has(board.target(side)))
    if not is_sealed { return none }
  }

  member
}

fn is_island(board: Board, regions: [u8], tip: Int) -> Bool {
  proved require regions.size == board.vertices.size
  claim if result { board.is_hopeless() }

  member = sealed_member(board, regions, 1, tip, tip) else return false
  tail = board.far_end(tip)
  for end in board.ends.members {
    if regions[end] == 1 or end == tip or end == tail { continue }
    prove every tour: Tour { not board.allows(tour) } by {
      followers_agree(board.wiring(), board.history, tour)
      no_loop_leaves_island(board.sketch(), tour, regions, tip, member, end)
    }

    return true
  }

  false
}

fn are_too_many_pockets(board: Board, regions: [u8], tip: Int, gates: [Int]) -> Bool {
  proved require regions.size == board.vertices.size
  claim if result { board.is_hopeless() }

  if gates.size < 2
      or not must_be_entered(board, regions, 1, gates[0], tip)
      or not must_be_entered(board, regions, 2, gates[1], tip) {
    return false
  }

  if gates.size > 2 { return must_be_entered(board, regions, 3, gates[2], tip) }

  tail = board.far_end(tip)
  proof beyond_is_linked(board, regions, tip)
  not (meets(board, regions, tip, 1) and meets(board, regions, tail, 2))
    and not (meets(board, regions, tip, 2) and meets(board, regions, tail, 1))
}

// Whether every loop has to go straight from one end or the other of the tip's chain into a region.
fn must_be_entered(board: Board, regions: [u8], number: u8, gate: Int, tip: Int) -> Bool {
  proved require regions.size == board.vertices.size
  claim if result { is_end(board, tip) }
  claim every tour: Tour {
    if result and board.allows(tour) {
      region(regions, beyond(board.sketch(), tour, tip).0) == number
        or region(regions, beyond(board.sketch(), tour, tip).1) == number
    }
  }

  member = sealed_member(board, regions, number, gate, tip) else return false
  prove every tour: Tour {
    if board.allows(tour) {
      region(regions, beyond(board.sketch(), tour, tip).0) == number
        or region(regions, beyond(board.sketch(), tour, tip).1) == number
    }
  } by {
    followers_agree(board.wiring(), board.history, tour)
    pocket_is_entered(board.sketch(), tour, regions, number, gate, tip, member)
  }

  true
}

// Whether an end has an open link into a region.
fn meets(board: Board, regions: [u8], end: Int, number: u8) -> Bool {
  proved require regions.size == board.vertices.size and board.wiring().has_vertex(end)
  claim result == leads_into(board.sketch(), regions, end, number)

  board.open_sides(end).any(side => regions[board.target(side)] == number)
}

// `rooms` has a number for both ends of each chain but the tip's. Returns the open links that lead
// from one room to another, or none unless each is the only one from its room to the next.
pub fn bridges_between(board: Board, rooms: [Int], tip: Int) -> List<Side>? {
  require rooms.size == board.vertices.size
  claim if result is some(bridges) { are_forced(board, bridges) }

  if not is_end(board, tip)
      or board.ends.members.any(end => rooms[board.far_end(end)] != rooms[end]) {
    return none
  }

  outside = [tip, board.far_end(tip)]
  var bridges = Map<Int, Side>()
  for side in 0..board.side_count() {
    invariant every room, bridge in bridges {
      leads_up(board.sketch(), rooms, tip, bridge)
        and room == room_of(rooms, board.wiring().source(bridge))
    }

    invariant every done in 0..side { has_bridge(board.sketch(), rooms, tip, bridges, done) }

    (from, to) = (board.source(side), board.target(side))
    if not board.is_open(side) or rooms[to] <= rooms[from] { continue }
    if [from, to].any(end => not is_end(board, end) or outside.has(end)) { continue }
    if rooms[to] - 1 != rooms[from] or bridges.has(rooms[from]) { return none }
    bridges[rooms[from]] = side
  }

  sides = bridges.values()
  prove every bridge in sides {
    every tour: Tour {
      if board.allows(tour) { tour.uses(bridge) }
    }
  } by {
    followers_agree(board.wiring(), board.history, tour)
    only_bridge_is_used(board.sketch(), tour, rooms, tip, bridge)
  }

  sides
}

// Whether every loop on the board uses all of these links.
pub spec fn are_forced(board: Board, sides: [Side]) -> Bool {
  every side in sides {
    board.wiring().has_side(side) and every tour: Tour {
      if board.allows(tour) { tour.uses(side) }
    }
  }
}
