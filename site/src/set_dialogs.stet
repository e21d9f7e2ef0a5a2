// The forms that change a set.
import calls
import editing { Draft }
import ../../src/sets { NamedMarks, SetDetails, ShownSet }
import ./layout { Field, FormButtons, Modal }
import ./orchestra_fields { OrchestraSelect }

pub view NewSetDialog(work_id: Text, on.close) {
  var draft = Draft<SetDetails>.blank()

  <Modal title="New set" on.close={on.close()}>
    <form
      edits={edit @draft}
      key={work_id}
      on.submit={
        _ = await Server.sets.add(work_id, form)
        on.close()
      }
    >
      <SetFields set={edit @draft}/>
      <FormButtons on.cancel={on.close()}/>
    </form>
  </Modal>
}

pub view SetEditor(set: ShownSet, on.close) {
  var draft = Draft.of(set.details)

  <Modal title="Edit the set" on.close={on.close()}>
    <form
      edits={edit @draft}
      key={set.id}
      on.submit={
        await Server.sets.update(set.id, form)
        on.close()
      }
    >
      <SetFields set={edit @draft}/>
      <FormButtons on.cancel={on.close()}/>
    </form>
  </Modal>
}

view SetFields(edit set: Draft<SetDetails>) {
  <Field
    label="Label"
    hint="What's on the box, such as A. Orchestras will read this, so don't name one."
    value={edit @set.label}
    required
  />
  <Field
    label="Contents"
    hint="As in score, winds, strings 8.7.6.5.4. Orchestras will read this on the packing slip, so don't name one."
    value={edit @set.contents}
  />
}

pub view RecordMarksDialog(set: ShownSet, on.close) {
  <Modal title="Whose marks are in set {set.details.label}?" on.close={on.close()}>
    <form
      on.submit={
        await Server.sets.record_marks(set.id, form)
        on.close()
      }
    >
      <OrchestraSelect is_required={true}/>
      <Field label="Came back on" name="made_on" type="date" required/>
      <Field
        label="Protected until"
        hint="Leave this empty if nothing was promised. Only the orchestra can shorten it."
        name="kept_until"
        type="date"
      />
      <FormButtons on.cancel={on.close()}/>
    </form>
  </Modal>
}

pub view EraseDialog(set: ShownSet, named: NamedMarks, on.close) {
  live decision = calls.deciding_on(named.marks)

  <Modal title="What happened to the marks?" on.close={on.close()}>
    <form
      on.submit={
        await Server.sets.erase_marks(set.id, @decision.seen, form)
        on.close()
      }
    >
      <p>
        "{named.orchestra_name} will be told that their marks in set {set.details.label} are gone. This can't be undone."
      </p>
      <fieldset aria-label="Reason">
        <label>
          <input
            type="radio"
            name="reason"
            value="cleaned"
            disabled={set.is_protected or set.returns_to is not none}
            required
          />
          "We rubbed them out, as they weren't protected"
        </label>
        <label>
          <input type="radio" name="reason" value="accident" required/>"They were lost by accident"
        </label>
        <label>
          <input type="radio" name="reason" value="mistake" required/>
          "They were recorded by mistake"
        </label>
      </fieldset>
      <FormButtons accept="Record as erased" on.cancel={on.close()}/>
    </form>
  </Modal>
}
