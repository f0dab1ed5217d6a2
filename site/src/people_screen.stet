// A head's list of accounts. For anyone else the query is refused, and they get the error page.
import icons { Icon }
import extra/data_table
import widgets/dialog
import widgets/menus
import widgets/toasts
import ../../src/people { Person }
import ./layout { Field, FormButtons, Named, Shell }

view PeopleScreen() at "/people" in Shell {
  live everyone = await Server.people.list()
  live columns = [
    data_table.column("name", "Name"),
    data_table.column("email", "Email"),
    data_table.column("role", "Role"),
    data_table.column("status", "Account"),
    data_table.actions_column("Change"),
  ]
  live table = data_table.table(@everyone, person => person.id, @columns, default_sort: "name")
  var is_inviting = false

  <title>"People"</title>
  <header>
    <hgroup>
      <h1>"People"</h1><p>"Students present and answer. Heads write the questions."</p>
    </hgroup>
    <button class="primary" on.click={@is_inviting = true}>
      <Icon name={icons.user_plus}/>
      "Invite someone"
    </button>
  </header>
  <data_table.Table table={@table} label="People">
    view cell(person, field) {
      match field {
        "name" => <Named name={person.name}/>
        "role" => if person.role is :head { "Head" } else { "Student" }
        "status" => <AccountStatus status={person.status}/>
        "actions" => if person.may_change { <PersonMenu person={person}/> }
        else => "{@table.cell_text(person, field)}"
      }
    }
  </data_table.Table>
  if @table.page_count > 1 { <data_table.Footer table={@table}/> }
  if @is_inviting { <InviteDialog on.close={@is_inviting = false}/> }
}

view AccountStatus(status: people.Status) {
  match status {
    :active => <span class="status success">"Active"</span>
    :invited => <span class="status warning">"Invited"</span>
    :disabled => <span class="status">"Disabled"</span>
  }
}

view PersonMenu(person: Person) {
  action make_head() {
    skip if running

    detail =
      "They'll read every key and everyone's results, and can disable any account, even yours."
    if await dialog.confirm(
      "Make {person.name} a head?",
      detail: detail,
      accept: "Make them a head",
    ) {
      await Server.people.set_role(person.id, :head)
    }
  }

  <menus.Menu class="ghost icon" aria-label="Change {person.name}">
    view label() { <Icon name={icons.ellipsis}/> }
    if person.role is :head {
      <menus.MenuItem on.click={await Server.people.set_role(person.id, :student)}>
        "Make a student"
      </menus.MenuItem>
    } else {
      <menus.MenuItem on.click={make_head()}>"Make a head"</menus.MenuItem>
    }
    is_disabled = person.status is :disabled
    <menus.MenuItem on.click={await Server.people.set_disabled(person.id, not is_disabled)}>
      if is_disabled { "Enable account" } else { "Disable account" }
    </menus.MenuItem>
    if person.status is :invited {
      <menus.MenuItem on.click={await Server.people.withdraw(person.id)}>
        "Withdraw invitation"
      </menus.MenuItem>
    }
  </menus.Menu>
}

view InviteDialog(on.close) {
  <dialog.Dialog aria-label="Invite someone" on.close={on.close()}>
    <form
      on.submit={
        await Server.people.invite(form)
        toasts.show("The invitation is on its way.", kind: :success)
        on.close()
      }
    >
      <h2>"Invite someone"</h2>
      <Field label="Their name" name="name" required autocomplete="off" autofocus/>
      <Field label="Their email" name="email" type="email" required autocomplete="off"/>
      <label>
        "Their role"
        <select name="role">
          <option value="student">"Student"</option>
          <option value="head">"Head"</option>
        </select>
      </label>
      <p class="muted">"We'll mail them a link to choose a password. It lasts for a week."</p>
      <FormButtons save="Send invitation" on.cancel={on.close()}/>
    </form>
  </dialog.Dialog>
}
