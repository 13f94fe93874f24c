// Square tables whose entries cluster near the diagonal, stored by band, by separate diagonals or
// by row profile, whichever takes the fewest slots.

pub module

import ./pattern
import ./position
import ./problem
import ./shapes/layout
import ./shapes/shape
import ./storage
import ./solving

pub type Table<T: Copy + Owned> = storage.Table<T>
pub type Walk<T: Copy + Owned> = storage.Walk<T>
pub type Entry<T> = storage.Entry<T>
pub type Position = position.Position
pub type Side = position.Side
pub type Pattern = pattern.Pattern
pub type Layout = layout.Layout
pub type Price = shape.Price
pub type Problem = problem.Problem
pub type System<T: Float + Ordered> = solving.System<T>
pub type PrepareProblem = problem.PrepareProblem
pub type SolveProblem = problem.SolveProblem
pub type Misfit = problem.Misfit
