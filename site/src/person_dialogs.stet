// Inviting someone, and changing what they may do.
import calls
import widgets/toasts
import ../../src/account
import ../../src/orchestras
import ../../src/people { Person }
import ../../src/roles { Role }
import ./layout { Field, FormButtons, Modal }
import ./people_screen { role_title }

// A form's field for an orchestra's id.
pub view OrchestraSelect(blank: Str, ...select) {
  live customers = Server.orchestras.list()

  <div>
    <label>
      "Orchestra"
      <select name="orchestra" ...>
        <option value="">{blank}</option>
        for orchestra in @customers else [] {
          <option value={orchestra.id}>{orchestra.details.name}</option>
        }
      </select>
    </label>
  </div>
}

pub view InviteDialog(on.close) {
  live is_admin = Server.account.is_admin()
  var role = Role.member

  <Modal title="Invite someone" on.close={on.close()}>
    <form
      on.submit={
        await Server.people.invite(form)
        toasts.show("The invitation is on its way.", kind: :success)
        on.close()
      }
    >
      <Field label="Their name" name="name" required autocomplete="off"/>
      <Field label="Their email" name="email" type="email" required autocomplete="off"/>
      <label>
        "Their role"
        <select name="role" value={edit @role}>
          for choice in Role.all.filter(it => @is_admin == true or it is :member) key choice {
            <option value={choice}>{role_title(choice)}</option>
          }
        </select>
      </label>
      <fieldset name="orchestra" class="bare">
        if @role is :member { <OrchestraSelect blank="Decide later"/> }
      </fieldset>
      if @role is :admin {
        <p class="muted">"A head librarian can demote or disable any other, including you."</p>
      }
      <FormButtons accept="Invite" on.cancel={on.close()}/>
    </form>
  </Modal>
}

pub view PersonDialog(person: Person, on.close) {
  <Modal title={person.name} on.close={on.close()}>
    <div class="stack">
      <p class="muted">{person.email}</p>
      if person.role is :member { <LinkForm person={person} on.done={on.close()}/> }
      <AccountButtons person={person}/>
      <button on.click={on.close()}>"Close"</button>
    </div>
  </Modal>
}

view LinkForm(person: Person, on.done) {
  live decision = calls.deciding_on(person.orchestra_id)

  <form
    on.submit={
      await Server.people.link(person.id, @decision.seen, form)
      on.done()
    }
  >
    if person.introduction is some(said) { <p>"They say: " <q>{said}</q></p> }
    <OrchestraSelect blank="None" value={person.orchestra_id else ""}/>
    <small class="muted">
      "They'll see that orchestra's loans and can give up its marks, so check who they are."
    </small>
    <button class="primary">"Save"</button>
  </form>
}

view AccountButtons(person: Person) {
  live is_admin = Server.account.is_admin()

  <div class="row">
    for role in Role.all.filter(it => @is_admin == true and it != person.role) key role {
      <button class="small" on.click={await Server.people.set_role(person.id, role)}>
        "Role: {role_title(role)}"
      </button>
    }
    <button
      class="small"
      on.click={await Server.people.set_disabled(person.id, not person.is_disabled)}
    >
      if person.is_disabled { "Enable" } else { "Disable" }
    </button>
    if person.is_invited {
      <button class="small" on.click={await Server.people.withdraw(person.id)}>
        "Withdraw the invitation"
      </button>
    }
  </div>
}
