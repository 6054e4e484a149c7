// A path that's being walked from position 0, which knows what the order rules allow next.

import ./problem { Problem }

pub type Trail {
  pub readonly nodes: List<Int> = [],
  // The position that's given to a node, and the node that's given a position. It's none where two
  // rules disagree, so that nothing matches it.
  positions: Map<Int, Int?> = Map(),
  holders: Map<Int, Int?> = Map(),
  // The nodes that each has to come before, and how many each is still waiting for.
  followers: Map<Int, List<Int>> = Map(),
  waits: Map<Int, Int> = Map(),
}

pub fn Trail.new(problem: Problem) -> Trail {
  var trail = Trail {}
  for (node, position) in problem.positions {
    give(edit trail.positions, node, position)
    give(edit trail.holders, position, node)
  }

  for (first, second) in problem.before {
    trail.followers.get_or_insert(first, []).push(second)
    trail.waits.get_or_insert(second, 0) += 1
  }

  trail
}

fn give(edit given: Map<Int, Int?>, key: Int, value: Int) {
  edit known = given.get_or_insert(key, value)
  if known != value { known = none }
}

// It only goes by the order rules, and not by the edges or whether the node has been visited.
pub fn Trail.may_add(self, node: Int) -> Bool {
  if @positions.get(node) is some(position) and position != @nodes.size { return false }
  if @holders.get(@nodes.size) is some(holder) and holder != node { return false }
  (@waits.get(node) else 0) == 0
}

pub fn Trail.add(edit self, node: Int) {
  @nodes.push(node)
  followers = @followers.get(node) else return
  for follower in followers { @waits.get_or_insert(follower, 0) -= 1 }
}

// Walks back until the trail has at most this many nodes.
pub fn Trail.cut_to(edit self, size: Int) {
  while @nodes.size > size and @nodes.pop() is some(node) {
    followers = @followers.get(node) else continue
    for follower in followers { @waits.get_or_insert(follower, 0) += 1 }
  }
}

// Walks a path from its first node, and returns how many of its nodes keep the order rules.
pub fn Trail.follow(edit self, path: [Int]) -> Size {
  claim result <= path.size

  @cut_to(0)
  for at, node in path {
    if not @may_add(node) { return at }
    @add(node)
  }

  path.size
}
