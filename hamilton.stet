// Searches a sparse graph for a path or a loop that visits every node exactly once.

pub module

import ./problem as problems

pub type Edge = problems.Edge
pub type Problem = problems.Problem
pub type ProblemError = problems.ProblemError
