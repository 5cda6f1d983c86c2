// Draws notice periods and blocks as bars along a line of days.
import locale
import ../../share/names
import ../../share/timing { Period, day }
import ../../src/board { Card }
import ./parts { days, deadline }

// The stretch of time that's drawn, and the moment that's marked on it.
pub type Axis { from: Moment, to: Moment, now: Moment }

pub fn Axis.new(from: Moment, to: Moment, now: Moment) -> Axis {
  (first, last) = (min(from, now), max(to, now))
  margin = max(last - first, day) / 18
  Axis { from: first - margin, to: last + margin, now }
}

// How far along a moment is, as a percentage.
fn Axis.place(self, at: Moment) -> F64 {
  ((at - @from).float_seconds() / (@to - @from).float_seconds() * 100.0).clamp(0.0, 100.0)
}

// Ticks are counted from now, so that no date is drawn over that label.
fn Axis.ticks(self) -> List<Moment> {
  step = day * tick_days((@to - @from) / day)
  List.filled_by(13, i => @now + step * (i - 6)).filter(tick => 4.0 < @place(tick) < 96.0)
}

fn tick_days(span: Int) -> Int {
  if span < 28 { span / 6 + 1 } else { 7 * (span / 42 + 1) }
}

pub view Scale(axis: Axis, now_label: Str = "Now") {
  <div class="scale" aria-hidden="true">
    for i, tick in axis.ticks() key i {
      <span class.is-now={tick == axis.now} style.left="{axis.place(tick).round_to(1)}%">
        if tick == axis.now { {now_label} } else { {locale.moment_date(tick, :month_and_day)} }
      </span>
    }
  </div>
}

// The notice period has a lane, and so does each maintainer who has blocked the proposal.
pub view Lanes(axis: Axis, card: Card) {
  <div class="lanes">
    <div class="lane notice"><Bar axis={axis} period={card.notice} label="Notice"/></div>
    for hold in card.holds if hold.until > axis.from {
      <div class="lane blocked">
        for i, period in hold.periods key i {
          <Bar axis={axis} period={period} label={hold.owner}/>
        }
      </div>
    }
    <div class="past" style.width="{axis.place(axis.now).round_to(1)}%"></div>
  </div>
}

view Bar(axis: Axis, period: Period, label: Str) {
  live left = axis.place(period.starts)
  live width = axis.place(period.ends()) - @left
  live mark = names.direction_mark(label)
  live description = "{label}{@mark}: {days(period.days)}, until {deadline(period.ends())}"

  if @width > 0.0 {
    <div
      class="bar"
      class.ended={period.ends() <= axis.now}
      role="img"
      aria-label={@description}
      data-tip={@description}
      style.left="{@left.round_to(1)}%"
      style.width="{@width.round_to(1)}%"
    >
      <span>{label}</span>
    </div>
  }
}
