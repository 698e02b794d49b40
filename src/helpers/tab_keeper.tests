// Reading a tab, and making its entries.
import calls { ExportCall, Seen }
import ../../share/money { Amount, Money }
import ../entries { Receipt }
import ../entry { Kind }
import ../tabs { Statement }
import ./accounts { Account }

// A tab, and who reads it and makes its entries.
pub data TabKeeper { keeper: Account, person_id: Text, collector_id: Text }

pub fn TabKeeper.kept_by(self, keeper: Account) -> TabKeeper { TabKeeper { ..self, keeper } }

pub fn TabKeeper.statement(self) -> Statement {
  @keeper.send(Server.tabs.statement(@person_id, @collector_id))
}

pub fn TabKeeper.balance(self) -> Money { @statement().tab.standing.balance }

pub fn TabKeeper.left(self) -> List<Money> { @statement().bills.map(bill => bill.left) }

pub fn TabKeeper.entries(self) -> List<Text> {
  @statement().entries.map(it => {
    voided = if it.voided is some(voider) { ", voided by {voider.name}" } else { "" }
    "{it.kind.name} {it.amount} by {it.made?.name else "nobody"}{voided}"
  })
}

pub fn TabKeeper.entering(self, kind: Kind, amount: Amount, note: Str = "") -> ExportCall<Receipt> {
  Server.entries.enter(Seen.of(@statement().tab.standing), kind, amount, Text(note))
}

pub fn TabKeeper.enter(self, kind: Kind, amount: Amount, note: Str = "") {
  _ = @keeper.send(@entering(kind, amount, note))
}

pub fn TabKeeper.voiding(self, number: Int) -> ExportCall<()> {
  Server.entries.void(Seen.of(@statement().tab.standing), number)
}

pub fn TabKeeper.void(self, number: Int) { @keeper.send(@voiding(number)) }

pub fn TabKeeper.moving(self, number: Int, payer_id: Str) -> ExportCall<()> {
  Server.entries.move(Seen.of(@statement().tab.standing), number, Text(payer_id))
}

pub fn TabKeeper.move(self, number: Int, payer: Account) { @keeper.send(@moving(number, payer.id)) }
