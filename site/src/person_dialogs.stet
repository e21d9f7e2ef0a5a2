// Inviting someone, and linking them to an orchestra.
import calls
import widgets/combobox { Option }
import widgets/toasts
import ../../src/account
import ../../src/people { Person }
import ../../src/roles { Role }
import ./layout { Field, FormButtons, Modal }
import ./orchestra_fields { OrchestraSelect }
import ./people_screen { role_title }

pub view InviteDialog(on.close) {
  live is_admin = Server.account.is_admin()
  var role = Role.member

  <Modal title="Invite someone" on.close={on.close()}>
    <form
      on.submit={
        await Server.people.invite(form)
        toasts.show("The invitation is on its way.", kind: :success)
        on.close()
      }
    >
      <Field label="Their name" name="name" required autocomplete="off"/>
      <Field label="Their email" name="email" type="email" required autocomplete="off"/>
      <label>
        "Their role"
        <select name="role" value={edit @role}>
          for choice in Role.all.filter(it => @is_admin == true or it is :member) key choice {
            <option value={choice}>{role_title(choice)}</option>
          }
        </select>
      </label>
      <fieldset name="orchestra" class="bare">
        if @role is :member { <OrchestraSelect/> }
      </fieldset>
      if @role is :admin {
        <p class="muted">"A head librarian can demote or disable any other, including you."</p>
      }
      <FormButtons accept="Invite" on.cancel={on.close()}/>
    </form>
  </Modal>
}

pub view LinkDialog(person: Person, on.close) {
  live decision = calls.deciding_on(person.orchestra_id)
  live current =
    person.orchestra_id.map(id => Option { value: id, label: person.orchestra_name else "" })

  <Modal title="Who does {person.name} work for?" on.close={on.close()}>
    <form
      on.submit={
        await Server.people.link(person.id, @decision.seen, form)
        on.close()
      }
    >
      <p>
        "Their address is {person.email}."
        if person.introduction is some(said) { " They say: " <q>{said}</q> }
      </p>
      <OrchestraSelect initial={@current}/>
      <small class="muted">
        "They'll see that orchestra's loans and can give up its marks, so check who they are. To unlink them, leave this empty."
      </small>
      <FormButtons on.cancel={on.close()}/>
    </form>
  </Modal>
}
