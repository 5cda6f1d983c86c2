// Each maintainer's days for this quarter, and the ledger of every pledge.
import avatar { Avatar }
import locale
import extra/data_table { DataTable, column }
import ../../src/account
import ../../src/allowances { Pledge }
import ./allowance_dialog { AllowanceButton }
import ./layout { Shell }
import ./parts { DayMeter, days }

view AllowancesScreen() at "/allowances" in Shell {
  live me = await Server.account.me()
  live balances = await Server.allowances.this_quarter()
  live pledges = await Server.allowances.ledger()

  <title>"Allowances · Reprieve"</title>
  <main class="flow">
    <header>
      <hgroup>
        <h1>"Allowances for {@balances.quarter}"</h1>
        <p>
          "Days can be pledged until the end of {locale.date(@balances.last_day, :month_and_day)}, in UTC. The standard allowance is {days(@balances.standard)}."
        </p>
      </hgroup>
    </header>
    <div class="balances">
      for balance in @balances.maintainers {
        <div class="card stack">
          <span class="person"><Avatar name={balance.name}/><strong>{balance.name}</strong></span>
          <div class="row">
            <p class="muted"><b>"{balance.left}"</b>" of {days(balance.allowance)} left"</p>
            if balance.grant.days is not none { <span class="badge">"Own allowance"</span> }
            if @me.role is :lead {
              <AllowanceButton balance={balance} standard={@balances.standard}/>
            }
          </div>
          <DayMeter total={balance.allowance} left={balance.left}/>
        </div>
      }
    </div>
    <Ledger pledges={@pledges}/>
  </main>
}

view Ledger(pledges: List<Pledge>) {
  live columns = [
    column("test_name", "Test"),
    column("maintainer", "Maintainer", filter: true),
    column("quarter", "Quarter", filter: true),
    column("starts", "From"),
    column("pledged", "Pledged", numeric: true),
    column("returned", "Given back", numeric: true),
    column("cost", "Cost", numeric: true),
  ]
  live table = data_table.table(pledges, pledge => pledge.id, @columns, default_sort: "-starts")

  <section>
    <h2>"Where the days went"</h2>
    <DataTable table={@table} label="Pledges" empty="Nobody has pledged any days yet.">
      view cell(pledge, field) {
        match field {
          "test_name" => <a class="row-link code" href="/proposals/{pledge.number}">
            {pledge.test_name}
          </a>
          "starts" => "{locale.moment_date(pledge.starts, :month_and_day)}"
          else => "{@table.cell_text(pledge, field)}"
        }
      }
    </DataTable>
  </section>
}
