// One proposal: where it stands, its evidence and its history.
import avatar { Avatar }
import locale
import widgets/relative_time { RelativeTime }
import ../../src/detail { Entry }
import ./evidence { EvidenceSection }
import ./layout { Shell }
import ./parts { OutsideLink }
import ./promises { Promises }
import ./repair { ReportedRepairs }
import ./standing { Standing }

view ProposalScreen(number: Int) at "/proposals/{number}" in Shell {
  live shown = await Server.detail.one(number)
  live card = @shown.card

  <title>"#{number} {@card.test_name} · Reprieve"</title>
  <main class="flow">
    <hgroup>
      <h1 class="code">{@card.test_name}</h1>
      <p>"#{number} · proposed by {@card.proposer} on {locale.moment_date(@card.notice.starts)}"</p>
      if @shown.seconder is some(seconder) { <p class="seconder">"Seconded by {seconder}"</p> }
      for past in @shown.earlier {
        <p class="earlier">
          "Proposed before as "
          <a href="/proposals/{past.number}">
            "#{past.number}, {past.outcome.title.lower_ascii()} on {locale.moment_date(past.closed_at)}"
          </a>
        </p>
      }
    </hgroup>
    <Standing shown={@shown}/>
    <div class="proposal">
      <div class="stack">
        if @shown.was_switched_off { <ReportedRepairs shown={@shown}/> }
        <Promises shown={@shown}/>
        <EvidenceSection
          number={number}
          evidence={@shown.evidence}
          may_edit={@shown.allowed.has(:edit_evidence)}
        />
      </div>
      <History entries={@shown.history}/>
    </div>
  </main>
}

view History(entries: List<Entry>) {
  <section class="stack">
    <h2>"History"</h2>
    <ol class="history">
      for entry in entries {
        <li>
          <Avatar name={entry.actor}/>
          <div>
            <p class="deed"><strong>{entry.actor}</strong>" {entry.did}"</p>
            <small class="muted"><RelativeTime at={entry.at} is_past={true}/></small>
            if entry.note is some(note) { <p class="prose muted">{note}</p> }
            if entry.link is some(link) { <OutsideLink address={link}/> }
          </div>
        </li>
      }
    </ol>
  </section>
}
