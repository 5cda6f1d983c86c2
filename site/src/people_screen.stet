// The lead's list of accounts. For anyone else the query is refused, and they get the error page.
import avatar { Avatar }
import icons { Icon }
import extra/data_table { DataTable, column }
import widgets/menus { Menu, MenuItem }
import widgets/toasts
import ../../share/roles { Role }
import ../../src/people { Person }
import ./layout { Field, Shell }

view PeopleScreen() at "/people" in Shell {
  live everyone = await Server.people.list()
  live columns = [
    column("name", "Name"),
    column("email", "Email"),
    column("role", "Role", filter: true),
    data_table.actions_column("Actions"),
  ]
  live table = data_table.table(@everyone, person => person.id, @columns)

  <title>"People · Reprieve"</title>
  <main class="flow">
    <hgroup>
      <h1>"People"</h1>
      <p>
        "Anyone can join as a contributor. Make someone a maintainer, and they can block proposals."
      </p>
    </hgroup>
    <DataTable table={@table} label="People">
      view cell(person, field) {
        match field {
          "name" => <span class="person"><Avatar name={person.name}/>{person.name}</span>
          "email" => "{person.email}"
          "role" => <RoleCell person={person}/>
          else => if person.may_change { <PersonMenu person={person}/> }
        }
      }
    </DataTable>
    <InviteForm/>
  </main>
}

view RoleCell(person: Person) {
  <span class="row">
    {person.role.title}
    if person.is_invited { <span class="badge">"Invited"</span> }
    if person.is_disabled { <span class="badge danger">"Disabled"</span> }
  </span>
}

// Anyone whom a removed lead let in is still here, and may be that lead under another name.
fn warn_of_leftovers() {
  toasts.show(
    "You've removed a lead. Look through People for anyone they let in: accounts that were already accepted keep their roles.",
    kind: :warning,
    duration: 0s,
  )
}

view PersonMenu(person: Person) {
  live is_lead = person.role is :lead and not person.is_invited

  fn set_role(role: Role) {
    was_lead = @is_lead
    await Server.people.set_role(person.id, role)
    if was_lead { warn_of_leftovers() }
  }

  fn set_disabled(is_disabled: Bool) {
    await Server.people.set_disabled(person.id, is_disabled)
    if @is_lead and is_disabled { warn_of_leftovers() }
  }

  <Menu class="ghost icon" aria-label="Change {person.email}">
    view label() { <Icon name={icons.ellipsis}/> }
    for role in Role.all if role != person.role {
      <MenuItem on.click={await set_role(role)}>"Make {role.name}"</MenuItem>
    }
    <MenuItem on.click={await set_disabled(not person.is_disabled)}>
      if person.is_disabled { "Enable" } else { "Disable" }
    </MenuItem>
    if person.is_invited {
      <MenuItem on.click={await Server.people.withdraw(person.id)}>"Withdraw invitation"</MenuItem>
    }
  </Menu>
}

view InviteForm() {
  <section>
    <h2>"Invite someone"</h2>
    <form
      on.submit={
        await Server.people.invite(form)
        form.reset()
        toasts.show("The invitation is on its way.", kind: :success)
      }
    >
      <div class="columns fields">
        <Field label="Their name" name="name" required autocomplete="off"/>
        <Field label="Their email" name="email" type="email" required autocomplete="off"/>
        <label>
          "Their role"
          <select name="role">
            for role in Role.all { <option value={role}>{role.title}</option> }
          </select>
        </label>
      </div>
      <p class="muted">"A project lead can demote or disable any other lead, including you."</p>
      <footer><button class="primary">"Invite"</button></footer>
    </form>
  </section>
}
