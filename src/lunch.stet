// One day's order from one restaurant, as it's saved.
import calls
import server/store
import ../share/money { Price }
import ./menu { Menu, Remark }
import ./portions { Limits }

// What a coordinator last did with the lunch.
pub type Stage = posted | ordered | reopened | canceled

// Where it stands for everyone, which also depends on the time.
pub type Phase = picking | calling | ordered | canceled

// A coordinator who was first to place someone else's lunch. The menu then says how to pay them,
// and what it said before is kept only to suggest for the poster's next one.
pub data Cover { person_id: Text, posters_how_to_pay: Remark }

pub data Lunch {
  poster_id: Text,
  menu: Menu,
  limits: Limits = Map(),
  stage: Stage = :posted,
  extra: Price = 0,  // for delivery and tip
  cover: Cover? = none,
}

// Saved lunches have this field under its first name.
pub Lunch is store.Row { poster_id as "coordinator_id" }

// Who pays the restaurant, and is owed the bills.
pub fn Lunch.collector_id(self) -> Text { @cover?.person_id else @poster_id }

// Whether this coordinator would take the poster's place by placing the order.
pub fn Lunch.would_be_covered_by(self, person_id: Str) -> Bool {
  @stage is :posted and person_id != @collector_id()
}

pub fn Lunch.phase(self, now: Moment) -> Phase {
  match @stage {
    :posted if now < @menu.cutoff => :picking
    :posted | :reopened => :calling
    :ordered => :ordered
    :canceled => :canceled
  }
}

// Whether picks may still change.
pub fn Lunch.is_open(self, now: Moment) -> Bool { @phase(now) is :picking }

pub fn Lunch.check_is_undecided(self) {
  match @stage {
    :ordered => fail calls.invalid("This order has already been placed. Reopen it to change it.")
    :canceled => fail calls.invalid("This lunch has been canceled.")
    :posted | :reopened => {}
  }
}
