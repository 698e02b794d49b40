// Each person's tab with each coordinator whom they pay, and its statement.
import fields
import server/backend { User }
import ../share/money { Money }
import ./access { Viewer }
import ./account
import ./bill { Bill }
import ./entry { Kind, Link, Stamp }
import ./ledger { Ledger }
import ./roles { Role }
import ./saved_tabs
import ./state { State }

// Where a tab stands. A page sends this back with an entry, to show that it's up to date.
pub data Standing { person_id: Text, collector_id: Text, balance: Money, revision: Int }

pub Standing is fields.Fields

pub fn Standing.new(person_id: Str, collector_id: Str, ledger: Ledger) -> Standing {
  Standing { person_id, collector_id, balance: ledger.balance(), revision: ledger.revision() }
}

// One lunch's bill, and what's left to pay of it.
pub data BillView { due: Money, left: Money }

pub BillView is fields.Fields

// `ledger` is the tab that it's on. The collector's own bill is on none, and counts as paid.
pub fn BillView.new(lunch_id: Str, saved: Bill, ledger: Ledger?) -> BillView {
  BillView { due: saved.due, left: ledger?.left_of(lunch_id) else 0 }
}

pub data Tab { name: Text, collector: Text, standing: Standing }

pub Tab is fields.Fields

pub fn Tab.new(db: State, person_id: Str, collector_id: Str, ledger: Ledger) -> Tab {
  Tab {
    name: account.name_of(db, person_id),
    collector: account.name_of(db, collector_id),
    standing: Standing(person_id, collector_id, ledger),
  }
}

pub data ListedTab { tab: Tab, is_mine: Bool, how_to_pay: Text }

pub ListedTab is fields.Fields

// Every tab that the user may see, even one that's at zero.
export query list(user: User, db: State) -> List<ListedTab> {
  viewer = access.viewer(user)
  var listed = List<ListedTab>()
  for (person_id, collector_id) in saved_tabs.tab_ids(db, viewer) {
    ledger = saved_tabs.ledger(db, viewer, person_id, collector_id) else panic("they may see these")
    listed.push(ListedTab {
      tab: Tab(db, person_id, collector_id, ledger),
      is_mine: person_id == viewer.id,
      how_to_pay: latest_instructions(db, viewer, ledger),
    })
  }

  listed.sorted_by(it => (it.tab.name[..], it.tab.collector[..]))
}

// A lunch that was posted for the wrong year, and canceled, would otherwise stay the latest.
fn latest_instructions(db: State, viewer: Viewer, ledger: Ledger) -> Text {
  for _, bill in reverse ledger.bills {
    lunch = access.lunch(db, viewer, bill.lunch_id)
    if lunch.stage is not :canceled { return lunch.menu.how_to_pay }
  }

  ""
}

pub data BillLine {
  key lunch_id: Text,
  day: Moment,
  restaurant: Text,
  is_canceled: Bool,
  due: Money,
  left: Money,
}

pub data Signature { person_id: Text, name: Text, at: Moment }

// The tab at the other end of a move, which is hidden from a coworker.
pub type OtherTab = hidden | of(person_id: Text, name: Text)

pub data MoveLine { made: Signature, to: OtherTab }

// `made` is none for a payment from before there were tabs. For one that was moved here, it says
// who moved it.
pub data EntryLine {
  key number: Int,
  kind: Kind,
  amount: Money,
  note: Text,
  made: Signature?,
  voided: Signature?,
  moved: MoveLine?,
  moved_from: OtherTab?,
}

pub BillLine is fields.Fields
pub Signature is fields.Fields
pub OtherTab is fields.Fields
pub MoveLine is fields.Fields
pub EntryLine is fields.Fields

// Both lists go oldest first.
pub data Statement { tab: Tab, bills: List<BillLine>, entries: List<EntryLine> }

// A coordinator also gets the empty statement of a tab that they may be about to open.
export query statement(user: User, db: State, person_id: Text, collector_id: Text) -> Statement {
  // A coworker gets only their own.
  claim if succeeds { user.id == person_id or user.role >= Role.coordinator.rank() }

  // It has the tab's balance, each bill with what's left of it, and each entry.
  claim if succeeds {
    saved_tabs.ledger(db, access.viewer(user), person_id, collector_id) is some(saved)
      and result.is_of(saved, user.role >= Role.coordinator.rank())
  }

  // A coworker isn't told whose tab a payment was moved to or from.
  claim if succeeds and user.role < Role.coordinator.rank() {
    every line in result.entries {
      line.moved?.to is none | some(:hidden) and line.moved_from is none | some(:hidden)
    }
  }

  viewer = access.viewer(user)
  ledger = saved_tabs.tab(db, viewer, person_id, collector_id)
  left = ledger.left_to_pay()
  Statement {
    tab: Tab(db, person_id, collector_id, ledger),
    bills: List.filled_by(ledger.bills.size, index => {
      bill = ledger.bills[index]
      lunch = access.lunch(db, viewer, bill.lunch_id)
      BillLine {
        lunch_id: bill.lunch_id,
        day: lunch.menu.day(),
        restaurant: lunch.menu.restaurant,
        is_canceled: lunch.stage is :canceled,
        due: bill.due,
        left: left[index],
      }
    }),
    entries: List.filled_by(ledger.entries.size, number => {
      saved = ledger.entries[number]
      EntryLine {
        number,
        kind: saved.kind,
        amount: saved.amount,
        note: saved.note,
        made: saved.made.map(stamp => signature(db, stamp)),
        voided: saved.voided.map(stamp => signature(db, stamp)),
        moved: saved.moved.map(move => MoveLine {
          made: signature(db, move.made),
          to: other_tab(db, viewer, move.to),
        }),
        moved_from: saved.moved_from.map(link => other_tab(db, viewer, link)),
      }
    }),
  }
}

spec fn Statement.is_of(self, ledger: Ledger, is_for_coordinator: Bool) -> Bool {
  @tab.standing.balance == ledger.balance()
    and @bills.size == ledger.bills.size
    and (every index, line in @bills {
      line.lunch_id == ledger.bills[index].lunch_id
        and line.due == ledger.bills[index].due
        and line.left == ledger.left_to_pay()[index]
    })
    and @entries.size == ledger.entries.size
    and every number, line in @entries {
      line.number == number and line.is_of(ledger.entries[number], is_for_coordinator)
    }
}

spec fn EntryLine.is_of(self, saved: entry.Entry, is_for_coordinator: Bool) -> Bool {
  @kind == saved.kind
    and @amount == saved.amount
    and @note == saved.note
    and @made.map(it => Stamp { person_id: it.person_id, at: it.at }) == saved.made
    and @voided.map(it => Stamp { person_id: it.person_id, at: it.at }) == saved.voided
    and @moved.map(it => Stamp { person_id: it.made.person_id, at: it.made.at })
      == saved.moved?.made
    and (@moved_from is none) == (saved.moved_from is none)
    and if is_for_coordinator {
      owner_of(@moved?.to) == saved.moved?.to.person_id
        and owner_of(@moved_from) == saved.moved_from?.person_id
    }
}

spec fn owner_of(other: OtherTab?) -> Text? {
  if other is some(:of(person_id, _)) { person_id } else { none }
}

fn signature(db: State, stamp: Stamp) -> Signature {
  Signature { person_id: stamp.person_id, name: account.name_of(db, stamp.person_id), at: stamp.at }
}

fn other_tab(db: State, viewer: Viewer, link: Link) -> OtherTab {
  person_id = access.person_at(viewer, link) else return :hidden
  :of(person_id, account.name_of(db, person_id))
}
