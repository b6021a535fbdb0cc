// Warps evenly spread points onto an editable grid of weights, keeping their even spacing.

pub module

must not panic

import ./core/blend
import ./core/density_map
import ./core/geometry
import ./core/problem
import ./core/region
import ./core/scale
import ./core/weights

pub type DensityMap = density_map.DensityMap
pub type Region = region.Region
pub type Sample = region.Sample
pub type Dot = region.Dot
pub type SnappedDot = region.SnappedDot
pub type Blend = blend.Blend
pub type Layer = blend.Layer
pub type BlendSample = blend.BlendSample
pub type Scale = scale.Scale
pub type Point = geometry.Point
pub type Cell = geometry.Cell
pub type Rect = geometry.Rect
pub type Picture = geometry.Picture
pub type Pixel = geometry.Pixel
pub type Side = geometry.Side
pub type Weight = weights.Weight
pub type Problem = problem.Problem
