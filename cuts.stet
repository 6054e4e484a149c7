// Recognizes boards that have been cut apart, so that no loop can be finished on them.
//
// Take out one chain, and treat each of the others as a single point. The rest of the loop has to
// be a path through all of those points. So they have to be connected, and their blocks (the parts
// that no one point's removal splits) have to lie in a row, which the chain's two ends reach from
// opposite sides. A block that's just one link is a bridge, which that path has to use.

import ./barriers { Barrier, are_forced, bridges_between }
import ./board { Board, Side }

// A chain is known by the lower of its two ends.
type Point {
  // Its position in the depth-first order, and the lowest position that its subtree is linked to.
  rank: Int? = none,
  low: Int = 0,
  parent: Int = 0,
  // The first block that it's in, and how many it's in. A point in several is a bottleneck.
  block: Int = 0,
  block_count: Int = 0,
}

// Returns its block, of the `count` that there are.
fn Point.block_in(self, count: Size) -> Size {
  claim result < count

  if not 0 <= @block < count { panic("each explored point is in a block") }
  @block
}

// `gate` is one of its bottlenecks, if it has any.
type Block {
  bottlenecks: Int = 0,
  gate: Int = 0,
  meets_tip: Bool = false,
  meets_tail: Bool = false,
}

fn Block.add_bottleneck(edit self, point: Int) {
  @bottlenecks += 1
  @gate = point
}

// A point whose links are being followed, and how many of them have been.
type Frame { point: Int, followed: Int = 0 }

// Holds scratch space, so that a check costs only as much as the part of the board that's open.
pub type Cuts { points: List<Point>, seen: List<Int> = [], regions: List<u8>, is_split: Bool }
  claim every point in @seen { 0 <= point < @points.size }
  claim every point in @points { 0 <= point.parent < @points.size }
  claim @regions.size == @points.size
  claim every method { @points.size == old @points.size }

pub spec fn Cuts.fits(self, board: Board) -> Bool { @points.size == board.vertices.size }

// This falls each time that a point is seen.
spec fn Cuts.unseen_count(self) -> Int { @points.count(point => point.rank is none) }

pub fn Cuts.new(vertex_count: Size, is_split: Bool) -> Cuts {
  Cuts {
    points: List.filled(vertex_count, Point {}),
    regions: List.filled(vertex_count, u8(0)),
    is_split,
  }
}

// Returns false only if no loop can be finished. `tip` is an end of the chain to take out.
pub fn Cuts.allow(edit self, board: Board, tip: Int) -> Bool {
  proved require @fits(board) and board.wiring().has_vertex(tip)
  claim result or board.is_hopeless()

  if board.chain_count <= 2 { return true }
  barrier = @find_barrier(board, tip) else return true
  if not barrier.blocks(board, @regions) { panic("a cut was found that a loop could get through") }
  false
}

// Makes the same check as `allow`, and returns none if that fails. Otherwise returns the bridges.
pub fn Cuts.find_bridges(edit self, board: Board, tip: Int) -> List<Side>? {
  proved require @fits(board) and board.wiring().has_vertex(tip)
  claim if result is some(bridges) { are_forced(board, bridges) } else { board.is_hopeless() }

  if not @allow(board, tip) { return none }
  if board.chain_count <= 2 { return [] }
  link_counts = @link_counts(board)
  if not link_counts.has(1) { return [] }

  rooms = @number_rooms(board, link_counts)
  bridges_between(board, rooms, tip) else panic("a bridge was found that a loop could get round")
}

// The bridges divide the explored points into a row of rooms. This gives both ends of each chain
// its room's number, which goes up from 0 on one side of the first point, and down on the other.
fn Cuts.number_rooms(self, board: Board, link_counts: [Int]) -> List<Int> {
  proved require @fits(board)
  claim result.size == board.vertices.size

  var rooms = List.filled(board.vertices.size, 0), highest = 0
  for point in @seen {
    parent = @points[point].parent
    is_over_bridge = parent != point and link_counts[@points[point].block_in(link_counts.size)] == 1

    // A bridge from the highest room so far leads up. Any other is on the row's other side.
    var room = rooms[parent]
    if is_over_bridge {
      room += if room == highest { 1 } else { -1 }
    }

    highest = max(highest, room)
    rooms[point] = room
    rooms[board.far_end(point)] = room
  }

  rooms
}

// Counts the links in each block. A link is in the block of whichever of its points was seen later.
fn Cuts.link_counts(self, board: Board) -> List<Int> {
  proved require @fits(board)

  var counts = List.filled(@seen.size, 0)
  for end in board.ends.members {
    point = @points[point_of(board, end)]
    rank = point.rank else continue
    for side in board.open_sides(end) {
      other = @points[point_of(board, board.target(side))].rank else continue
      if other < rank { counts[point.block_in(counts.size)] += 1 }
    }
  }

  counts
}

// If it finds one, it marks its regions.
fn Cuts.find_barrier(edit self, board: Board, tip: Int) -> Barrier? {
  proved require @fits(board) and board.wiring().has_vertex(tip)

  tail = board.far_end(tip)
  for from in [tip, tail] {
    if not @is_split or @reaches_all(board, from) { continue }

    // The two ends of a chain are an entrance and an exit.
    @mark_regions(board, (end, _) => u8(end % 2 == from % 2))
    return :trap
  }

  @explore(board, tip)
  if @seen.size + 1 != board.chain_count {
    @mark_regions(board, (_, _) => 1)
    return :island(tip)
  }

  blocks = @blocks(board, tip, tail)
  if lie_in_a_row(blocks) { return none }

  var gates = List<Int>(), numbers = List.filled(blocks.size, u8(0))
  for at, block in blocks {
    if block.bottlenecks != 1 or gates.size == 3 { continue }
    gates.push(block.gate)
    numbers[at] = u8(gates.size)
  }

  @mark_regions(board, (_, point) => {
    if point.block_count == 1 { numbers[point.block_in(numbers.size)] } else { 0 }
  })

  :pockets(tip, gates)
}

// Numbers both ends of each chain that has been seen, and gives the other ends 0.
fn Cuts.mark_regions(edit self, board: Board, number: fn(Int, Point) -> u8) {
  proved require @fits(board)

  for end in board.ends.members {
    point = @points[point_of(board, end)]
    @regions[end] = if point.rank is none { 0 } else { number(end, point) }
  }
}

fn point_of(board: Board, end: Int) -> Int {
  proved require board.wiring().has_vertex(end)
  claim board.wiring().has_vertex(result)

  min(end, board.far_end(end))
}

fn Cuts.forget(edit self) {
  for point in @seen { @points[point].rank = none }
  @seen.clear()
}

fn Cuts.see(edit self, point: Int, parent: Int) {
  proved require 0 <= point < @points.size and 0 <= parent < @points.size
  claim @seen.size > 0
  claim if (old @points)[point].rank is none { @unseen_count() == (old self).unseen_count() - 1 }

  @points[point] = Point { rank: @seen.size, low: @seen.size, parent }
  @seen.push(point)
}

// In a directed graph, a chain is entered at one end and left at the other. So this follows edges
// forward if `from` is an exit, and backward if it's an entrance.
fn Cuts.reaches_all(edit self, board: Board, from: Int) -> Bool {
  proved require @fits(board) and board.wiring().has_vertex(from)

  @forget()
  @see(point_of(board, from), from)
  var pending: List<Int> = [from]
  while pending.pop() is some(end) {
    invariant @fits(board) and every vertex in pending { board.wiring().has_vertex(vertex) }
    decreases @unseen_count() + pending.size

    spec left = @unseen_count() + pending.size
    for side in board.open_sides(end) {
      invariant @fits(board) and every vertex in pending { board.wiring().has_vertex(vertex) }
      invariant @unseen_count() + pending.size == left

      entered = board.target(side)
      point = point_of(board, entered)
      if @points[point].rank is not none { continue }
      @see(point, end)
      pending.push(board.far_end(entered))
    }
  }

  @seen.size == board.chain_count
}

// Tarjan's depth-first search, of the points that one of the tip's neighbors is connected to.
fn Cuts.explore(edit self, board: Board, tip: Int) {
  proved require @fits(board) and board.wiring().has_vertex(tip)
  claim @seen.size > 0

  removed = point_of(board, tip)
  way_out = board.open_sides(tip).first() else panic("after deduction, the tip has open links")
  root = point_of(board, board.target(way_out))
  @forget()
  @see(root, root)

  var stack: List<Frame> = [Frame { point: root }]
  while edit stack.last() is some(frame) {
    invariant every open in stack { board.wiring().has_vertex(open.point) and open.followed >= 0 }
    decreases (@unseen_count(), stack.sum(open => 1 + max(2 * (1 << 56) - open.followed, 0)))

    point = frame.point
    neighbor = nth_neighbor(board, point, frame.followed) else {
      stack.pop()
      @lower(@points[point].parent, @points[point].low)
      continue
    }

    frame.followed += 1
    if neighbor == removed { continue }
    if @points[neighbor].rank is some(rank) {
      @lower(point, rank)
    } else {
      @see(neighbor, point)
      stack.push(Frame { point: neighbor })
    }
  }
}

fn Cuts.lower(edit self, point: Int, rank: Int) {
  proved require 0 <= point < @points.size
  claim @unseen_count() == (old self).unseen_count() and @seen == old @seen

  @points[point].low = min(@points[point].low, rank)
}

// Counts through the open links at both ends of a chain.
fn nth_neighbor(board: Board, point: Int, n: Int) -> Int? {
  proved require board.wiring().has_vertex(point) and n >= 0
  claim if result is some(neighbor) { board.wiring().has_vertex(neighbor) and n < 2 * (1 << 56) }

  near = board.open_sides(point)
  if n < near.size { return point_of(board, board.target(near[n])) }
  far = board.far_end(point)
  if far == point { return none }
  point_of(board, board.target(try board.open_sides(far).get(n - near.size)))
}

// Groups the explored points into blocks. An end of the chain only meets a block at a point that
// isn't a bottleneck, since a path that began at a bottleneck would strand one side of it.
fn Cuts.blocks(edit self, board: Board, tip: Int, tail: Int) -> List<Block> {
  proved require @fits(board) and @seen.size > 0
  proved require board.wiring().has_vertex(tip) and board.wiring().has_vertex(tail)

  var blocks = List<Block>(), tops = List<Int>()
  for point in @seen[1..] {
    parent = @points[point].parent
    @points[point].block_count = 1
    if @points[point].low == @points[parent].rank {
      @points[point].block = blocks.size
      @points[parent].block_count += 1
      blocks.push(Block {})
      tops.push(parent)
    } else {
      @points[point].block = @points[parent].block
    }
  }

  if blocks.size == 1 { return blocks }
  for block, top in tops {
    if @points[top].block_count > 1 { blocks[block].add_bottleneck(top) }
  }

  for point in @seen[1..] {
    if @points[point].block_count > 1 {
      blocks[@points[point].block_in(blocks.size)].add_bottleneck(point)
    }
  }

  for side in board.open_sides(tip) {
    if @only_block(board, side, blocks.size) is some(block) { blocks[block].meets_tip = true }
  }

  for side in board.open_sides(tail) {
    if @only_block(board, side, blocks.size) is some(block) { blocks[block].meets_tail = true }
  }

  blocks
}

// Returns the block that a link leads into, or none if it leads to a bottleneck.
fn Cuts.only_block(self, board: Board, side: Int, count: Size) -> Int? {
  proved require @fits(board) and board.wiring().has_side(side)

  point = @points[point_of(board, board.target(side))]
  if point.block_count == 1 { point.block_in(count) } else { none }
}

// The blocks and bottlenecks form a tree, which is a row if it has just two leaves.
fn lie_in_a_row(blocks: [Block]) -> Bool {
  if blocks.size == 1 { return true }
  [a, b] = blocks.filter(block => block.bottlenecks == 1) else return false
  (a.meets_tip and b.meets_tail) or (a.meets_tail and b.meets_tip)
}
