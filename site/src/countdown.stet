// How long is left until a cutoff.
import widgets/relative_time { RelativeTime }

// RelativeTime has only its largest unit, which would make 1 hour 59 minutes "in 1 hour".
pub view Countdown(until: Moment) {
  var now = Clock.now()

  task keep_up {
    restart on until

    loop {
      @now = Clock.now()
      until_next_minute = ((until - @now).ms() - 1).floor_mod(60_000) + 1
      await sleep(Duration.from_ms(until_next_minute))
    }
  }

  if 0s < until - @now <= 24h {
    "in {hours_and_minutes(until - @now)}"
  } else {
    <RelativeTime at={until}/>
  }
}

// A part of a minute counts as one, so that all through 9:15 an 11:00 cutoff is 1 hour 45 away.
fn hours_and_minutes(left: Duration) -> Text {
  in_minutes = left.ms().ceil_div(60_000)
  (hours, minutes) = (in_minutes / 60, in_minutes % 60)
  var parts = List<Text>()
  if hours > 0 { parts.push(hours.with_noun("hour", "hours")) }
  if minutes > 0 { parts.push(minutes.with_noun("minute", "minutes")) }
  parts.join(" ")
}

expect [1m, 45m, 1h, 61m, 105m - 59s, 2h - 1s, 24h - 1m].map(hours_and_minutes) == [
  "1 minute",
  "45 minutes",
  "1 hour",
  "1 hour 1 minute",
  "1 hour 45 minutes",
  "2 hours",
  "23 hours 59 minutes",
]
