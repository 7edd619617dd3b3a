// The ids of things in a patch. Each sort is numbered from 1, and a number is never used twice, so
// a late edit can't reach something newer by mistake.

pub type NodeId = distinct Int
pub type WireId = distinct Int
pub type GroupId = distinct Int
