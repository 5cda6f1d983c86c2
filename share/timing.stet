// Notice periods, blocks and quarters. The server decides with these, and the page draws them.
import time

pub const day = 24h

// Nothing lasts longer than a quarter.
pub type Days = Int where 1 <= it <= 90, "Choose from 1 to 90 days."

// A notice period, or the time that a block lasts.
pub data Period { starts: Moment, days: Days }

// A period that starts now, or when the one before it ends if that's later.
pub fn Period.following(previous_end: Moment?, now: Moment, days: Days) -> Period {
  Period { starts: max(now, previous_end else now), days }
}

pub fn Period.ends(self) -> Moment {
  // The limit is the last Moment that there is.
  claim result.micros() == min(@starts.micros() + @days * 86_400_000_000, 1 << 59)

  @starts + day * @days
}

// How many of its days haven't begun.
pub fn Period.unused_days(self, now: Moment) -> Size {
  spec left = @ends().micros() - now.micros()
  claim result <= @days

  // No time that has passed is counted, and no whole day that's left is missed.
  claim result == 0 or result * 86_400_000_000 <= left
  claim result == @days or (result + 1) * 86_400_000_000 > left

  ((@ends() - now) / day).clamp(0, @days)
}

// Where an open proposal stands. One that's blocked during its notice period counts as blocked.
pub type Stage = clear | blocked | notice

// All that holds up a proposal.
pub data Schedule { notice: Period, blocks: List<Period> }

pub fn Schedule.stage(self, now: Moment) -> Stage {
  claim (result is :clear)
    == (@notice.ends() <= now and every block in @blocks { block.ends() <= now })
  claim (result is :blocked) == any block in @blocks { now < block.ends() }

  if @blocks.any(block => now < block.ends()) { return :blocked }
  if now < @notice.ends() { :notice } else { :clear }
}

// When the proposal becomes clear, unless someone blocks it again.
pub fn Schedule.clear_at(self) -> Moment {
  claim result >= @notice.ends() and every block in @blocks { result >= block.ends() }
  claim result == @notice.ends() or any block in @blocks { result == block.ends() }

  var latest = @notice.ends()
  for block in @blocks { latest = max(latest, block.ends()) }
  latest
}

pub type QuarterNumber = Int where 1 <= it <= 4
pub data Quarter { year: time.Year, number: QuarterNumber }

pub Quarter is Ordered

// Quarters are in UTC, since a project's maintainers are all over the world.
pub fn Quarter.at(moment: Moment) -> Quarter {
  // The rules and the code both call this, so only this claim would notice a mistake in it.
  claim result.year == time.date(moment).year
  claim result.number * 3 - 2 <= time.date(moment).month <= result.number * 3

  date = time.date(moment)
  Quarter { year: date.year, number: (date.month + 2) / 3 }
}

pub fn Quarter.label(self) -> Text { "{@year} Q{@number}" }

pub fn Quarter.last_day(self) -> time.Date {
  time.YearMonth { year: @year, month: @number * 3 }.last_day()
}
