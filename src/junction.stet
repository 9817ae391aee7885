// One junction.
import server/store
import ./geometry { Geometry }

pub type Junction { pub readonly geometry: Geometry = Geometry() }

pub Junction is store.Row

pub fn Junction.new() -> Junction { Junction {} }

pub fn Junction.edit_geometry(edit self, change: geometry.Edit) { @geometry.apply(change) }
