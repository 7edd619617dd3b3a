// A patch: the graph that a workshop builds together.
import server/store

pub type Title = Text where 1 <= it.size <= 200

pub type Role = tutor | student

pub type Patch { pub readonly title: Title }
pub Patch is store.Row

pub fn Patch.new(title: Title) -> Patch { Patch { title } }
