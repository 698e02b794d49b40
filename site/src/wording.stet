// Words and figures that several screens show.
import locale
import ../../share/money { Money, currency }
import ../../src/tabs { Standing, Tab }

pub fn amount(sum: Money) -> Text { locale.money(sum, currency) }

pub fn who_owes(tab: Tab) -> Text {
  balance = tab.standing.balance
  if balance > 0 { return "{tab.name} owes {tab.collector} {amount(balance)}" }
  if balance < 0 { "{tab.name} has {amount(-balance)} in credit" } else { "Settled up" }
}

pub fn statement_of(tab: Standing) -> Href { "/tabs/{tab.person_id}/{tab.collector_id}" }

pub table rank_name(rank: Int) -> Str {
  0    => "First choice"
  1    => "Backup 1"
  else => "Backup 2"
}

// As in "Mon, Mar 1".
pub fn short_day(at: Moment) -> Text {
  "{locale.moment_date(at, :short_weekday)}, {locale.moment_date(at, :month_and_day)}"
}
