// Proves that a lunch's screen gives away nothing about someone else's bill, and that a tab gives
// away nothing about their bills or entries. Nothing calls this code.
import calls { CallError }
import error
import server/backend { Now, User }
import server/private_rows { Private }
import ./access { Viewer }
import ./bill { Bill }
import ./entry { Entry }
import ./lunches { LunchView }
import ./roles { Role }
import ./saved_tabs
import ./state { State }

type Reply = shown(LunchView?) | refused(CallError) | failed(error.Error)

// The first screen asks with no id.
fn ask(user: User, now: Now, db: State, asked_id: Text?) -> LunchView? {
  id = asked_id else return lunches.today(user, now, db)
  lunches.one(user, now, db, id)
}

// A refusal can give a secret away too, so it's compared like any other reply.
fn reply_to(user: User, now: Now, db: State, asked_id: Text?) -> Reply {
  :shown(ask(user, now, db, asked_id) catch refusal {
    return match refusal {
      CallError(why) => :refused(why)
      error.Error(why) => :failed(why)
    }
  })
}

pub fn others_bills_change_no_reply(
  edit db: State,
  user: User,
  now: Now,
  asked_id: Text?,
  lunch_id: Text,
  person_id: Text,
  other_bill: Bill,
) -> ProofOnly<Bool> fails nothing {
  claim if (old db).is_valid() { result }

  if user.id == person_id or user.role >= Role.coordinator.rank() { return proof_only(true) }
  before = reply_to(user, now, db, asked_id)
  db.bills.put((lunch_id, person_id), Private(person_id, other_bill))
  prove every viewer: Viewer {
    every collector_id: Text {
      if viewer.id == user.id { saved_tabs.reads_alike(old db, db, viewer, collector_id) }
    }
  }

  after = reply_to(user, now, db, asked_id)
  proof_only(identical(before, after))
}

type Secret = bill(lunch_id: Text, Bill) | entry(collector_id: Text, number: Int, Entry)

// `asked` may be anyone's tab.
pub fn others_rows_change_no_tab(
  edit db: State,
  viewer: Viewer,
  asked: (Text, Text),
  person_id: Text,
  secret: Secret,
) -> ProofOnly<Bool> fails nothing {
  claim if (old db).is_valid() { result }

  if viewer.id == person_id or viewer.is_coordinator { return proof_only(true) }
  before = saved_tabs.ledger(db, viewer, asked.0, asked.1)
  match secret {
    :bill(lunch_id, other) => db.bills.put((lunch_id, person_id), Private(person_id, other))
    :entry(collector_id, number, other) =>
      db.entries.put((person_id, collector_id, number), Private(person_id, other))
  }

  after = saved_tabs.ledger(db, viewer, asked.0, asked.1)
  proof_only(identical(before, after))
}
