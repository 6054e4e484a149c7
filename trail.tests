import random
import ./order_rules { is_in_order }

test "a trail follows a path just as far as it keeps the order rules" (seed: u32) {
  var rng = random.new(seed), path = List.filled_by(6, node => node)
  positions = List.filled_by(rng.below(3), _ => (rng.below(6), rng.below(6)))
  before = List.filled_by(rng.below(4), _ => (rng.below(6), rng.below(6)))
  problem = Problem { node_count: 6, edges: [], positions, before }

  var trail = Trail(problem)
  for _ in 0..10 {
    rng.shuffle(edit path)
    size = trail.follow(path)
    expect trail.nodes == path[..size] and is_in_order(problem, path[..size])
    expect size == 6 or not is_in_order(problem, path[..size + 1])
  }
}
