// One day's order from one restaurant, as it's saved.
import calls
import ../share/money { Price }
import ./menu { Menu }
import ./portions { Limits }

// What a coordinator last did with the lunch.
pub type Stage = posted | ordered | reopened | canceled

// Where it stands for everyone, which also depends on the time.
pub type Phase = picking | calling | ordered | canceled

pub data Lunch {
  coordinator_id: Text,
  menu: Menu,
  limits: Limits = Map(),
  stage: Stage = :posted,
  extra: Price = 0,  // for delivery and tip
}

// Who pays the restaurant, and is owed the bills.
pub fn Lunch.collector_id(self) -> Text { @coordinator_id }

pub fn Lunch.phase(self, now: Moment) -> Phase {
  match @stage {
    :posted if now < @menu.cutoff => :picking
    :posted | :reopened => :calling
    :ordered => :ordered
    :canceled => :canceled
  }
}

// Whether picks may still change.
pub fn Lunch.is_open(self, now: Moment) -> Bool { @phase(now) is :picking }

pub fn Lunch.check_is_undecided(self) {
  match @stage {
    :ordered => fail calls.invalid("This order has already been placed. Reopen it to change it.")
    :canceled => fail calls.invalid("This lunch has been canceled.")
    :posted | :reopened => {}
  }
}
