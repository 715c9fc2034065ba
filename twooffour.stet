// Keeps two weights in every group of four, and multiplies straight from the packed form.

pub module

import ./problem
import ./table

pub type Problem = problem.Problem
pub type Table = table.Table
