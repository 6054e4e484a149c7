// Keeps the longest stretch that a search has drawn, and the longest partial path grown from one.

import ./board { Board }
import ./layout { Layout }
import ./problem { Problem }
import ./trail { Trail }
import ./walker { are_nodes, grow }

pub type Progress { source: Source, stretch: List<Int> = [], pub readonly longest: List<Int> = [] }

// Where on a board a stretch may come from.
type Source =
  // Without order rules, any chain will do. This holds the fewest chains that a board has had when
  // it was observed.
  | any_chain(Int?)
  // With them, only the origin's chain has positions. The trail finds how much of it keeps them.
  | origin_chain(Trail)

pub spec fn Progress.fits(self, problem: Problem) -> Bool {
  are_nodes(@stretch, problem.node_count)
}

pub fn Progress.new(problem: Problem) -> Progress {
  if problem.has_order_rules() { return Progress { source: :origin_chain(Trail(problem)) } }
  Progress { source: :any_chain(none) }
}

pub fn Progress.should_observe(self, board: Board) -> Bool {
  match @source {
    // This reads the whole board, so a search only does it where it has kept more links than ever.
    :any_chain(fewest) => if fewest is some(count) { board.chain_count < count } else { true }
    // This reads just one chain, and more links may keep fewer of the rules.
    :origin_chain(_) => true
  }
}

pub fn Progress.observe(edit self, problem: Problem, layout: Layout, board: Board) {
  proved require layout.fits(problem) and layout.has_wiring(problem, board.wiring())
  claim if (old self).fits(problem) { @fits(problem) }

  match edit @source {
    :any_chain(fewest) => {
      fewest = min(fewest else board.chain_count, board.chain_count)
      keep_longer(edit @stretch, layout.longest_stretch(problem, board))
    }
    :origin_chain(trail) =>
      keep_longest_opening(edit @stretch, edit trail, layout.openings(problem, board))
  }
}

fn keep_longer(edit best: List<Int>, take path: List<Int>) {
  if path.size > best.size { best = path }
}

// Only the part of an opening that keeps the order rules counts.
fn keep_longest_opening(edit best: List<Int>, edit trail: Trail, openings: [List<Int>]) {
  for opening in openings {
    if opening.size <= best.size { continue }
    size = trail.follow(opening)
    if size > best.size { best = opening[..size].list() }
  }
}

pub fn Progress.longest_path(edit self, problem: Problem) -> List<Int> {
  proved require @fits(problem) and problem.is_well_formed()
  claim result == @longest and @longest.size >= old @longest.size

  // A longer stretch can grow into a shorter path, so the best is kept.
  keep_longer(edit @longest, grow(problem, @stretch))
  @longest
}
