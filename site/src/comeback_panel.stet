// What has become of a test that was switched off, and the buttons that lead to its comeback.
import calls
import icons { Icon }
import locale
import ../../src/comebacks
import ../../src/detail { Detail }
import ./dialogs { ReasonDialog }
import ./repair { ReportButton }

pub view ComebackPanel(shown: Detail) {
  live decision = calls.deciding_on(shown.situation)
  live waiting = if shown.is_off { shown.situation.waiting_repairs } else { 0 }
  live has_reported = shown.repairs.any(it => it.is_mine)
  var is_asking = false

  <p class="alert since" class.success={shown.comeback is not none}>{since_then(shown)}</p>
  <div class="row actions">
    if shown.allowed.has(:report_repair) {
      <ReportButton
        number={shown.card.number}
        kind={if @has_reported { :replacement } else { :offered }}
      />
    }
    if shown.allowed.has(:switch_on) {
      <button on.click={@is_asking = true}><Icon name={icons.power}/>"Switch back on"</button>
    }
  </div>

  // This outlasts its button, so that a lead who is overtaken is told that it's too late.
  if @is_asking {
    <ReasonDialog
      title="Switch this test back on"
      detail={effect_of_switching_on(@waiting)}
      on.accept={await Server.comebacks.switch_on(@decision.seen, value.reason)}
      on.close={@is_asking = false}
    />
  }
}

fn effect_of_switching_on(waiting: Int) -> Text {
  effect = "The test leaves the list that CI reads, and nobody is credited with a repair."
  if waiting == 0 { return effect }
  "{effect} {waiting.with_noun("waiting repair", "waiting repairs")} can then never be confirmed."
}

fn since_then(shown: Detail) -> Text {
  if shown.is_off { return "The test is off, and on the list that CI reads." }
  comeback = shown.comeback else return "A later proposal for this test has taken this one's place."
  date = locale.moment_date(comeback.at)
  repairer = comeback.repairer else return "On {date}, {comeback.by} switched the test back on."
  "On {date}, the test came back on by {repairer}'s repair."
}
