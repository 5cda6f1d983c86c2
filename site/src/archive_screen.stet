// Every proposal that has closed, and how.
import locale
import extra/data_table { DataTable, FilterOption, column }
import ../../share/outcomes { Outcome }
import ../../src/archive
import ./layout { Shell }
import ./parts { OutcomeBadge }

view ArchiveScreen() at "/closed" in Shell {
  live closed = await Server.archive.list()
  live outcomes = Outcome.all.map(it => FilterOption { value: it.name, label: it.title })
  live columns = [
    column("test_name", "Test"),
    column("outcome", "Outcome", filter: true, options: @outcomes),
    column("proposer", "Proposed by"),
    column("repairer", "Repaired by"),
    column("closed_at", "Closed on"),
    column("comeback_at", "Back on"),
  ]
  live table = data_table.table(@closed, it => "{it.number}", @columns, default_sort: "-closed_at")

  <title>"Closed proposals · Reprieve"</title>
  <main class="flow">
    <header>
      <hgroup>
        <h1>"Closed proposals"</h1>
        <p>"Which tests were switched off, and which were saved."</p>
      </hgroup>
    </header>
    <dl class="stats">
      for outcome in Outcome.all {
        <div><dt>{outcome.title}</dt><dd>"{@closed.count(it => it.outcome == outcome)}"</dd></div>
      }
    </dl>
    <DataTable table={@table} label="Closed proposals" empty="No proposal has closed yet.">
      view cell(past, field) {
        match field {
          "test_name" => <a class="row-link code" href="/proposals/{past.number}">
            {past.test_name}
          </a>
          "outcome" => <OutcomeBadge outcome={past.outcome}/>
          "closed_at" => "{locale.moment_date(past.closed_at)}"
          "comeback_at" => if past.comeback_at is some(at) { "{locale.moment_date(at)}" }
          else => "{@table.cell_text(past, field)}"
        }
      }
    </DataTable>
  </main>
}
