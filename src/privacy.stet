// Proves that a lunch's screen gives away nothing about someone else's bill. Nothing calls this
// code.
import calls { CallError }
import error
import server/backend { Now, User }
import server/private_rows { Private }
import ./bill { Bill }
import ./lunches { LunchView }
import ./roles { Role }
import ./state { State }

type Reply = shown(LunchView?) | refused(CallError) | failed(error.Error)

// The first screen asks with no id.
fn ask(user: User, now: Now, db: State, asked_id: Text?) -> LunchView? {
  id = asked_id else return lunches.today(user, now, db)
  lunches.one(user, now, db, id)
}

// A refusal can give a secret away too, so it's compared like any other reply.
fn reply_to(user: User, now: Now, db: State, asked_id: Text?) -> Reply {
  :shown(ask(user, now, db, asked_id) catch refusal {
    return match refusal {
      CallError(why) => :refused(why)
      error.Error(why) => :failed(why)
    }
  })
}

pub fn others_bills_change_no_reply(
  edit db: State,
  user: User,
  now: Now,
  asked_id: Text?,
  lunch_id: Text,
  person_id: Text,
  other_bill: Bill,
) -> ProofOnly<Bool> fails nothing {
  claim if (old db).is_valid() { result }

  if user.id == person_id or user.role >= Role.coordinator.rank() { return proof_only(true) }
  before = reply_to(user, now, db, asked_id)
  db.bills.put((lunch_id, person_id), Private(person_id, other_bill))
  after = reply_to(user, now, db, asked_id)
  proof_only(identical(before, after))
}
