// One day's order from one restaurant, as it's saved.
import ./menu { Menu }

pub data Lunch { coordinator_id: Text, menu: Menu }

// Whether picks may still change.
pub fn Lunch.is_open(self, now: Moment) -> Bool { now < @menu.cutoff }
