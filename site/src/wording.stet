// Words and figures that several screens show.
import locale
import ../../share/money { Money, currency }

pub fn amount(sum: Money) -> Text { locale.money(sum, currency) }

pub table rank_name(rank: Int) -> Str {
  0    => "First choice"
  1    => "Backup 1"
  else => "Backup 2"
}

// As in "Mon, Mar 1".
pub fn short_day(at: Moment) -> Text {
  "{locale.moment_date(at, :short_weekday)}, {locale.moment_date(at, :month_and_day)}"
}
