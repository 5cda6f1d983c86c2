// Small views and wording that several screens use.
import icons { Icon }
import locale
import ../../share/outcomes { Outcome }
import ../../share/timing { Stage }
import ../../src/board { Card }

pub fn days(count: Int) -> Text { count.with_noun("day", "days") }

// A deadline in the reader's own time zone, as in "Mar 8, 9:00 AM".
pub fn deadline(at: Moment) -> Text {
  "{locale.moment_date(at, :month_and_day)}, {locale.moment_time(at)}"
}

pub table stage_title(stage: Stage) -> Str {
  :clear   => "Free to switch off"
  :blocked => "Blocked"
  :notice  => "On notice"
}

// Says what holds up an open proposal, and until when.
pub fn verdict(card: Card) -> Text {
  running = card.holds.filter(it => it.is_running).sorted_by(it => it.until).reversed()
  if not running.is_empty() {
    blockers = running.map(it => Text("{it.owner} until {deadline(it.until)}"))
    return "Blocked by {locale.list(blockers)}"
  }

  "{if card.stage is :clear { "Clear since" } else { "Notice ends" }} {deadline(card.clear_at)}"
}

pub fn time_left(card: Card, now: Moment) -> Text {
  if card.stage is :clear { return "" }
  "Clear in {locale.duration(max((card.clear_at - now).round_down(1m), 1m))}"
}

pub view StageBadge(stage: Stage) {
  <span class="badge toned {stage.name}">{stage_title(stage)}</span>
}

pub view OutcomeBadge(outcome: Outcome) {
  <span class="badge toned {outcome.name}">{outcome.title}</span>
}

// An address that someone typed. It's shown in full, so that the reader can see where it leads.
pub view OutsideLink(address: Str) {
  <a class="outside" href={safe_href(address)} target="_blank" rel="noopener noreferrer">
    <Icon name={icons.external_link}/>
    {address.strip_prefix("https://") else address}
  </a>
}

pub view TextField(label: Str, ...textarea) {
  <div><label>{label} <textarea ...></textarea></label></div>
}

// A square for each day, which is filled if the day is still there to spend.
pub view DayMeter(total: Int, left: Int) {
  <div class="day-meter" aria-hidden="true">
    for i in 0..total { <span class.unspent={i < left}></span> }
  </div>
}
