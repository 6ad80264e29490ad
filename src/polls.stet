// When a race's polls close, and whether they all have.
import ./figures { District }

// A clock that closes a district's polls any longer than this after they were due to is a jump.
pub const jump_hours = 12

pub type ClosingTimes = List<Moment> where it.size > 0

pub type Polls {
  pub readonly closes: ClosingTimes,  // for each district
  pub readonly now: Moment?,          // none until the clock is first set
  last_close: Moment,
}
  claim @closes.has(@last_close) and every close in @closes { close <= @last_close }

pub fn Polls.new(take closes: ClosingTimes) -> Polls {
  claim result.closes == old closes and result.now is none

  Polls { last_close: latest(closes), closes, now: none }
}

pub fn Polls.are_closed(self) -> Bool {
  claim result == (@now is some(now) and every close in @closes { close <= now })

  @now is some(now) and now >= @last_close
}

pub fn Polls.is_jump(self, reading: Moment) -> Bool {
  overdue = reading - 1h * jump_hours
  now = @now else return @closes.any(close => close < overdue)

  // An ordinary tick is too short to be one, so it needn't look at the districts.
  now < overdue and not @are_closed() and @closes.any(close => now < close < overdue)
}

pub fn Polls.set_clock(edit self, now: Moment) { @now = now }

pub fn Polls.reschedule(edit self, district: District, close: Moment) {
  require district < @closes.size
  claim @closes.size == (old @closes).size and @closes[district] == close and @now == old @now
  claim every other in 0..@closes.size {
    other == district or @closes[other] == (old @closes)[other]
  }

  @closes[district] = close
  @last_close = latest(@closes)
}

fn latest(closes: ClosingTimes) -> Moment { closes.max() else panic("a race has a district") }
