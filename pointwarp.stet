// Warps evenly spread points onto an editable grid of weights, keeping their even spacing.

pub module

import ./core/density_map
import ./core/geometry
import ./core/problem
import ./core/weights

pub type DensityMap = density_map.DensityMap
pub type Cell = geometry.Cell
pub type Side = geometry.Side
pub type Weight = weights.Weight
pub type Problem = problem.Problem
