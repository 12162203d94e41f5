// When the app looks again for a request that has no chain.
import ./request_rules

const time_between_looks = 24h

type LookNumber = Int where 1 <= it <= 30

// Each look is timed from `since`, when the request was left with no chain, so a late one doesn't
// delay the rest.
pub data Look { since: Moment, number: LookNumber = 1 }

pub fn Look.time(self) -> Moment {
  claim result == @since + 24h * @number

  @since + time_between_looks * @number
}

// The first look that's still to come, if any is. Those that were missed while the server was down
// would all have the same result as the one that's made when it starts.
pub fn Look.next_after(self, now: Moment) -> Look? {
  claim if @time() <= now { request_rules.is_first_look_after(result, @since, now) }

  for number in @number..30 {
    later = Look { since: @since, number: number + 1 }
    if now < later.time() { return later }
  }

  none
}
