// One day's order from one restaurant, as it's saved.
import ./menu { Menu }
import ./portions { Limits }

pub data Lunch { coordinator_id: Text, menu: Menu, limits: Limits = Map() }

// Whether picks may still change.
pub fn Lunch.is_open(self, now: Moment) -> Bool { now < @menu.cutoff }
