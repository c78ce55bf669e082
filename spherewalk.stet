// Estimates a steady temperature, or any other field that obeys Laplace's equation, at chosen
// points inside an outline. It uses the walk-on-spheres method, and needs no mesh.

pub module

import vectors
import ./boundaries
import ./influence
import ./refusals
import ./region
import ./values

pub type Point = boundaries.Point
pub type Segment = boundaries.Segment
pub type Kind = boundaries.Kind
pub type Boundary = boundaries.Boundary

pub type Region = region.Region
pub type RegionProblem = refusals.RegionProblem

pub type Options = region.Options
pub type Count = region.Count
pub type Tolerance = region.Tolerance
pub type Outside = region.Outside
pub type OtherRegion = region.OtherRegion
pub type Influence = influence.Influence

pub type Values = values.Values
pub type Estimate = values.Estimate
pub type ValuesProblem = values.ValuesProblem
pub type EstimateProblem = values.EstimateProblem
pub type WrongCount = values.WrongCount

pub fn point(x: F64, y: F64) -> Point { vectors.vec2(x, y) }
