// The tests that are off, and how a script fetches their names.
import browser { window }
import locale
import extra/code_view
import extra/data_table { DataTable, column }
import ../../share/names
import ../../src/off
import ../../src/repairs { ListedRepair }
import ./layout { Shell }
import ./parts { days }

view OffScreen() at "/off" in Shell {
  live tests = await Server.off.list()
  live columns = [
    column("test_name", "Test", cell_class: "wrap"),
    column("since", "Off since"),
    column("days_off", "Off for"),
    column("repairs", "Waiting repairs", cell_class: "wrap", has_data: false),
  ]
  live table = data_table.table(@tests, it => "{it.number}", @columns, default_sort: "since")

  <title>"Tests that are off · Reprieve"</title>
  <main class="flow">
    <header>
      <hgroup>
        <h1>"Tests that are off"</h1>
        <p>
          "Each stays off until a project lead switches it back on. Anyone can report a repair on its page."
        </p>
      </hgroup>
    </header>
    <DataTable table={@table} label="Tests that are off" empty="No test is off.">
      view cell(off_test, field) {
        match field {
          "test_name" => <a class="row-link code" href="/proposals/{off_test.number}">
            {off_test.test_name}
          </a>
          "since" => "{locale.moment_date(off_test.since)}"
          "days_off" => "{days(off_test.days_off)}"
          else => <Waiting repairs={off_test.waiting}/>
        }
      }
    </DataTable>
    <ListForCi/>
  </main>
}

view Waiting(repairs: List<ListedRepair>) {
  for repair in repairs {
    mark = names.direction_mark(repair.owner)
    <p class="waiting"><strong>"{repair.owner}{mark}: "</strong>{repair.report.note}</p>
  }
}

view ListForCi() {
  var origin = ""

  task find_origin { @origin = window.origin }

  <section class="stack">
    <h2>"The list for CI"</h2>
    <p>
      "This fetches their names, one on each line. First "
      <a href="/account#keys">"make a key"</a>
      ", and put it in "
      <code>"REPRIEVE_KEY"</code>
      "."
    </p>
    <code_view.Code
      text="curl -fsS -H \"Authorization: Bearer $REPRIEVE_KEY\" {@origin}/off.txt"
      title="Command"
      line_numbers={false}
      wrap={true}
    />
  </section>
}
