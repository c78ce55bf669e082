// Estimates a steady temperature, or any other field that obeys Laplace's equation, at chosen
// points inside an outline. It uses the walk-on-spheres method, and needs no mesh.

pub module

import ./influence

pub type Influence = influence.Influence
