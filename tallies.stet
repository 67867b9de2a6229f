// Counts over a tree of categories, where some items are known only by a broad category.

pub module

import ./tree as trees

pub type Tree = trees.Tree
pub type TreeError = trees.TreeError
pub type UnknownCategory = trees.UnknownCategory
