// Keeps the longest stretch that a search has drawn, and the longest partial path grown from one.

import ./board { Board }
import ./layout { Layout }
import ./problem { Problem }
import ./trail { Trail }
import ./walker { are_nodes, grow }

pub type Progress {
  fewest_chains: Int? = none,
  stretch: List<Int> = [],
  pub readonly longest: List<Int> = [],
  // Finds how much of a stretch keeps the order rules.
  trail: Trail,
}

pub spec fn Progress.fits(self, problem: Problem) -> Bool {
  are_nodes(@stretch, problem.node_count)
}

pub fn Progress.new(problem: Problem) -> Progress { Progress { trail: Trail(problem) } }

// Observing reads the whole board, so a search only does it where it has kept more links than ever.
// With order rules it reads just the origin's chain, and more links may keep fewer of the rules.
pub fn Progress.should_observe(self, problem: Problem, board: Board) -> Bool {
  problem.has_order_rules() or @is_deepest(board)
}

fn Progress.is_deepest(self, board: Board) -> Bool {
  fewest = @fewest_chains else return true
  board.chain_count < fewest
}

pub fn Progress.observe(edit self, problem: Problem, layout: Layout, board: Board) {
  proved require layout.fits(problem) and layout.has_wiring(problem, board.wiring())
  claim if (old self).fits(problem) { @fits(problem) }

  if problem.has_order_rules() {
    for opening in layout.openings(problem, board) {
      if opening.size <= @stretch.size { continue }
      size = @trail.follow(opening)
      if size > @stretch.size { @stretch = opening[..size].list() }
    }

    return
  }

  if @is_deepest(board) { @fewest_chains = board.chain_count }
  stretch = layout.longest_stretch(problem, board)
  if stretch.size > @stretch.size { @stretch = stretch }
}

pub fn Progress.longest_path(edit self, problem: Problem) -> List<Int> {
  proved require @fits(problem) and problem.is_well_formed()
  claim result == @longest and @longest.size >= old @longest.size

  // A longer stretch can grow into a shorter path, so the best is kept.
  path = grow(problem, @stretch)
  if path.size > @longest.size { @longest = path }
  @longest
}
