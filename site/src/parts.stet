// Small views and wording that several screens use.
import icons { Icon }
import locale
import ../../share/timing { Stage }

pub fn days(count: Int) -> Text { count.with_noun("day", "days") }

// A deadline in the reader's own time zone, as in "Mar 8, 9:00 AM".
pub fn deadline(at: Moment) -> Text {
  "{locale.moment_date(at, :month_and_day)}, {locale.moment_time(at)}"
}

pub table stage_title(stage: Stage) -> Str {
  :clear   => "Free to switch off"
  :blocked => "Blocked"
  :notice  => "On notice"
}

pub view StageBadge(stage: Stage) {
  <span class="badge toned {stage.name}">{stage_title(stage)}</span>
}

// An address that someone typed. It's shown in full, so that the reader can see where it leads.
pub view OutsideLink(address: Str) {
  <a class="outside" href={safe_href(address)} target="_blank" rel="noopener noreferrer">
    <Icon name={icons.external_link}/>
    {address.strip_prefix("https://") else address}
  </a>
}

pub view TextField(label: Str, ...textarea) {
  <div><label>{label} <textarea ...></textarea></label></div>
}
