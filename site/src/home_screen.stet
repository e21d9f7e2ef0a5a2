// The first screen, which depends on who has signed in.
import ../../src/account
import ./desk_screen { DeskScreen }
import ./layout { Field, Shell }
import ./overview_screen { OverviewScreen }

view HomeScreen() at "/" in Shell {
  live me = await Server.account.me()

  match @me.standing {
    :newcomer(introduction) => <WaitingRoom introduction={introduction}/>
    :member(orchestra) => <OverviewScreen orchestra={orchestra}/>
    :librarian => <DeskScreen/>
  }
}

view WaitingRoom(introduction: Text?) {
  <title>"Welcome"</title>
  <h1>"Welcome to the library"</h1>

  // allow(unchecked-edit): Only this person writes the text, and their latest is the one to keep.
  <form class="card short-form" on.submit={await Server.account.introduce(form)}>
    <p>
      "An orchestra's loans and marks are private, so a librarian has to link you to yours. This page will change when they have."
    </p>
    <Field
      label="Which orchestra do you work for?"
      name="text"
      value={introduction else ""}
      required
    />
    <button class="primary">"Tell the library"</button>
    <p role="status">
      if introduction is some(said) { "You've told us: " <q>{said}</q> }
    </p>
  </form>
}
