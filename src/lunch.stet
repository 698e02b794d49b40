// One day's order from one restaurant, as it's saved.
import ./menu { Menu }

pub data Lunch { coordinator_id: Text, menu: Menu }
