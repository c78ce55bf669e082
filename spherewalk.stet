// Estimates a steady temperature, or any other field that obeys Laplace's equation, at chosen
// points inside an outline. It uses the walk-on-spheres method, and needs no mesh.

pub module

import ./influence
import ./values

pub type Influence = influence.Influence

pub type Values = values.Values
pub type Estimate = values.Estimate
pub type ValuesProblem = values.ValuesProblem
pub type EstimateProblem = values.EstimateProblem
pub type WrongCount = values.WrongCount
