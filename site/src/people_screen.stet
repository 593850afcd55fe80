// The foreman's list of accounts. For anyone else the query is refused, and they get the error
// page.
import icons { Icon }
import extra/data_table
import widgets/dialog
import widgets/menus
import widgets/toasts
import ../../src/people { Person }
import ../../src/roles { Role }
import ./layout { Field, Shell }

const foreman_warning = "A foreman can demote or disable any other foreman, including you."

view PeopleScreen() at "/people" in Shell {
  live everyone = await Server.people.list()
  live columns = [
    data_table.column("name", "Name"),
    data_table.column("email", "Email"),
    data_table.column("role", "Role"),
    data_table.actions_column("Changes"),
  ]
  live table = data_table.table(
    @everyone,
    person => person.id,
    @columns,
    default_sort: "role",
    is_paged: false,
  )

  <title>"People"</title>
  <header>
    <hgroup><h1>"People"</h1><p>"Anyone who joins sees nothing until you let them in."</p></hgroup>
  </header>
  <div class="columns">
    <div class="wide">
      <data_table.Table table={@table} label="People" style.max-height="75vh">
        view cell(person, field) {
          match field {
            "role" => <Standing person={person}/>
            "actions" => if person.may_change { <PersonMenu person={person}/> }
            else => "{@table.cell_text(person, field)}"
          }
        }
      </data_table.Table>
    </div>
    <InviteForm/>
  </div>
}

view Standing(person: Person) {
  if person.role is :waiting and not person.is_disabled {
    <button
      class="small primary"
      aria-label="Let {person.email} in"
      on.click={await Server.people.let_in(person.id)}
    >
      "Let in as crew"
    </button>
  } else {
    <span class="badge">{person.role.name}</span>
  }
  if person.is_invited { " " <span class="badge warning">"invited"</span> }
  if person.is_disabled { " " <span class="badge danger">"disabled"</span> }
}

view PersonMenu(person: Person) {
  fn give(role: Role) {
    if role is :foreman
        and not await dialog.confirm("Make {person.name} a foreman?", detail: foreman_warning) {
      return
    }

    await Server.people.set_role(person.id, role)
  }

  <menus.Menu class="ghost icon" aria-label="Change {person.email}">
    view label() { <Icon name={icons.ellipsis}/> }
    for role in Role.all.filter(it => it != person.role and it != :waiting) {
      <menus.MenuItem on.click={await give(role)}>"Make {role.name}"</menus.MenuItem>
    }
    <menus.MenuItem on.click={await Server.people.set_disabled(person.id, not person.is_disabled)}>
      if person.is_disabled { "Enable" } else { "Disable" }
    </menus.MenuItem>
    if person.is_invited {
      <menus.MenuItem on.click={await Server.people.withdraw(person.id)}>
        "Withdraw the invitation"
      </menus.MenuItem>
    }
  </menus.Menu>
}

view InviteForm() {
  <form
    class="card"
    on.submit={
      await Server.people.invite(form)
      form.reset()
      toasts.show("The invitation is on its way.", kind: :success)
    }
  >
    <h2>"Invite someone"</h2>
    <Field label="Their name" name="name" required autocomplete="off"/>
    <Field label="Their email" name="email" type="email" required autocomplete="off"/>
    <label>
      "Their role"
      <select name="role">
        for role in Role.all.filter(it => it != :waiting) {
          <option value={role}>{role.name}</option>
        }
      </select>
    </label>
    <p class="muted">{foreman_warning}</p>
    <button class="primary">"Invite"</button>
  </form>
}
