// One junction.
import server/store

pub type Junction {}

pub Junction is store.Row

pub fn Junction.new() -> Junction { Junction {} }
