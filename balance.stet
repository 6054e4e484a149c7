// Recognizes boards on which the vertices can't all get two links, even from separate loops. One
// example is a checkerboard with more black squares than white, or just a corner of one.
//
// A loop would let each vertex send a token along both of its links, and so receive two. This looks
// for any way to send tokens like that, as a bipartite matching, and mends it as the board changes.
// Undoing a change only allows more ways, so nothing here needs undoing.

import ./board { Board, Side, opposite }
import ./crowd { is_crowd }
import ./proofs/sketch { Wiring, changes_have_sides }

// The sides that a vertex sends tokens from, or that it receives them from.
type Pair { sides: [Side; 2] = [0, 0], size: Int = 0 } where 0 <= size <= 2

fn Pair.items(self) -> [Side] { @sides[..@size] }

fn Pair.add(edit self, side: Side) {
  if @size == 2 { panic("a vertex got a third token") }
  @sides[@size] = side
  @size += 1
}

fn Pair.remove(edit self, side: Side) {
  if @size == 0 { panic("a vertex gave up a token that it didn't have") }
  if @sides[0] == side { @sides[0] = @sides[1] }
  @size -= 1
}

// A vertex that could give up the token on `given_up`, to make room for the one that an earlier
// sender would put on `offered`.
type Sender { vertex: Int, earlier: Int = 0, offered: Side = 0, given_up: Side = 0 }

pub type Verdict = balanced | unfinished | unbalanced

pub type Balance {
  sent: List<Pair>,
  received: List<Pair>,
  // Each vertex that has a token yet to send, and perhaps some that no longer do.
  unsent: List<Int>,
  // How much of the board's history the tokens reflect.
  pub readonly synced: Size = 0,
  // Scratch space for `send_from`.
  senders: List<Sender> = [],
  is_sender: List<Bool>,
}

// Whether all that it holds is on this board.
pub spec fn Balance.fits(self, wiring: Wiring) -> Bool {
  @sent.size == wiring.vertex_count
    and @received.size == wiring.vertex_count
    and @is_sender.size == wiring.vertex_count
    and (every pair in @sent { pair.fits(wiring) })
    and (every pair in @received { pair.fits(wiring) })
    and (every vertex in @unsent { wiring.has_vertex(vertex) })
    and every at, sender in @senders {
      wiring.has_vertex(sender.vertex)
        and (at == 0
          or (0 <= sender.earlier < at
            and wiring.has_side(sender.offered)
            and wiring.has_side(sender.given_up)))
    }
}

spec fn Pair.fits(self, wiring: Wiring) -> Bool {
  (@size < 1 or wiring.has_side(@sides[0])) and (@size < 2 or wiring.has_side(@sides[1]))
}

pub fn Balance.new(vertex_count: Size) -> Balance {
  claim result.synced == 0 and every wiring: Wiring {
    if wiring.vertex_count == vertex_count { result.fits(wiring) }
  }

  Balance {
    sent: List.filled(vertex_count, Pair {}),
    received: List.filled(vertex_count, Pair {}),
    unsent: List.filled_by(vertex_count, vertex => vertex).reversed(),
    is_sender: List.filled(vertex_count, false),
  }
}

pub fn Balance.carries(self, board: Board, side: Side) -> Bool {
  proved require @fits(board.wiring()) and board.wiring().has_side(side)

  @sent[board.source(side)].items().has(side)
}

// Call this whenever the board is undone.
pub fn Balance.undo_to(edit self, mark: Size) { @synced = min(@synced, mark) }

// Stops short after a few passes over the board, so that no step takes long. Call it again to go
// on.
pub fn Balance.mend(edit self, board: Board) -> Verdict {
  proved require @fits(board.wiring()) and @synced <= board.history.size
  claim @fits(board.wiring()) and @synced <= board.history.size
  claim if result is :unbalanced { board.is_hopeless() }

  @sync(board)
  var work = 0
  while @unsent.last() is some(vertex) {
    decreases (max(4 * board.side_count() + 1 - work, 0), @unsent.size)

    if @sent[vertex].size == 2 {
      @unsent.pop()
      continue
    }

    if work > 4 * board.side_count() { return :unfinished }
    if @send_from(board, vertex, edit work) { continue }
    if not is_crowd(board, @is_sender) { panic("the senders that are stuck have enough links") }
    return :unbalanced
  }

  :balanced
}

// Takes tokens off dropped links, and then puts them on kept ones, from where they never move.
fn Balance.sync(edit self, board: Board) {
  proved require @fits(board.wiring()) and @synced <= board.history.size
  claim @fits(board.wiring()) and @synced <= board.history.size

  proof changes_have_sides(board.wiring(), board.history)
  changes = board.history[@synced..]
  for change in changes {
    :dropped(side) = change else continue
    for each_side in [side, opposite(side)] {
      if @carries(board, each_side) { @recall(board, each_side) }
    }
  }

  for change in changes {
    :kept(side, _, _) = change else continue
    @force(board, side)
    @force(board, opposite(side))
  }

  @synced = board.mark()
}

fn Balance.force(edit self, board: Board, side: Side) {
  proved require @fits(board.wiring()) and board.wiring().has_side(side)
  claim @fits(board.wiring())

  if @carries(board, side) { return }
  @make_room(board, @sent[board.source(side)])
  @make_room(board, @received[board.target(side)])
  @send(board, side)
}

// Either token may go. If the vertex had another kept link, its open ones would have been dropped.
fn Balance.make_room(edit self, board: Board, pair: Pair) {
  proved require @fits(board.wiring()) and pair.fits(board.wiring())
  claim @fits(board.wiring())

  if pair.size == 2 { @recall(board, pair.sides[0]) }
}

fn Balance.send(edit self, board: Board, side: Side) {
  proved require @fits(board.wiring()) and board.wiring().has_side(side)
  claim @fits(board.wiring())

  @sent[board.source(side)].add(side)
  @received[board.target(side)].add(side)
}

fn Balance.unsend(edit self, board: Board, side: Side) {
  proved require @fits(board.wiring()) and board.wiring().has_side(side)
  claim @fits(board.wiring())

  @sent[board.source(side)].remove(side)
  @received[board.target(side)].remove(side)
}

fn Balance.recall(edit self, board: Board, side: Side) {
  proved require @fits(board.wiring()) and board.wiring().has_side(side)
  claim @fits(board.wiring())

  @unsend(board, side)
  @unsent.push(board.source(side))
}

// Searches breadth first for a series of trades that lets a vertex send one more token. It adds
// the number of sides that it looks at to `work`.
fn Balance.send_from(edit self, board: Board, vertex: Int, edit work: Int) -> Bool {
  proved require @fits(board.wiring()) and board.wiring().has_vertex(vertex)
  claim @fits(board.wiring()) and @synced == old @synced and (not result or work > old work)

  for sender in @senders { @is_sender[sender.vertex] = false }
  @senders.clear()
  @senders.push(Sender { vertex })
  @is_sender[vertex] = true

  var at = 0
  while at < @senders.size {
    invariant @fits(board.wiring()) and work >= old work and at >= 0
    decreases @left_to_try() - at

    spec left = @left_to_try()
    for offered in board.open_sides(@senders[at].vertex) {
      work += 1
      if @carries(board, offered) { continue }
      rivals = @received[board.target(offered)]
      if rivals.size < 2 {
        @shift(board, at, offered)
        return true
      }

      for given_up in rivals.items() {
        invariant @fits(board.wiring()) and at < @senders.size and @left_to_try() == left

        rival = board.source(given_up)
        if @is_sender[rival] or not board.is_open(given_up) { continue }
        @is_sender[rival] = true
        @senders.push(Sender { vertex: rival, earlier: at, offered, given_up })
      }
    }

    at += 1
  }

  false
}

spec fn Balance.left_to_try(self) -> Int {
  @senders.size + @is_sender.count(is_sender => not is_sender)
}

// Makes the trades that lead to senders[last], which can send on a side that nobody has to give up.
fn Balance.shift(edit self, board: Board, last: Int, free: Side) {
  proved require @fits(board.wiring())
    and 0 <= last < @senders.size
    and board.wiring().has_side(free)
  claim @fits(board.wiring())

  var at = last, side = free
  while at > 0 {
    decreases at

    sender = @senders[at]
    @unsend(board, sender.given_up)
    @send(board, side)
    (at, side) = (sender.earlier, sender.offered)
  }

  @send(board, side)
}
