// Answers a few keywords with small trees of linked records that together contain them.

pub module

import ./src/graphs

pub type Weight = graphs.Weight

pub type Graph = graphs.Graph
pub type Record = graphs.Record
pub type RecordId = graphs.RecordId
pub type Link = graphs.Link
pub type LinkId = graphs.LinkId
pub type LinkError = graphs.LinkError
