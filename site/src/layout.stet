// The frames that go around the screens.
import avatar { Avatar }
import icons { Icon }
import router
import widgets/dialog
import widgets/toasts
import widgets/tooltips
import ../../src/account
import ./sign_in { SignInAgain }

// Goes around every screen.
pub view Layout(children: view()) {
  <title>"Keep Our Pencil Marks"</title>
  if Server.session_ended { <SignInAgain/> }

  // An invisible screen keeps its typing and its scroll position.
  <div class.signed-out={Server.session_ended}>children()</div>
  <dialog.ConfirmDialog/>
  <toasts.ToastList/>
  <tooltips.Tooltips/>

  // The last title wins, and the screen's may be private.
  if Server.session_ended { <title>"Sign in again"</title> }
}

// Goes around a form that needs no account.
pub view Narrow(children: view()) in Layout { <main class="flow narrow">children()</main> }

// Goes around the screens that need an account.
pub view Shell(children: view()) in Layout {
  live me = await Server.account.me()

  task live { await Server.follow_changes() }

  <div class="shell side">
    <header>
      <a class="brand" href="/"><Icon name={icons.pencil_line}/>"Keep Our Pencil Marks"</a>
      <nav>
        match @me.standing {
          :librarian => <LibrarianLinks/>
          :member(_) => <OrchestraLinks/>
          :newcomer(_) => <NavLink href="/" sections={[""]}>
            <Icon name={icons.house}/>"Welcome"
          </NavLink>
        }
      </nav>
      <div class="row whoami">
        <a href="/account" aria-label="Your account">
          <Avatar name={@me.name}/>
          <span class="wide-only">{@me.name}</span>
        </a>
        <button class="ghost icon" aria-label="Sign out" on.click={Server.sign_out("/")}>
          <Icon name={icons.log_out}/>
        </button>
      </div>
    </header>
    <main class="flow">children()</main>
  </div>
}

view LibrarianLinks() {
  <NavLink href="/" sections={[""]}><Icon name={icons.inbox}/>"Desk"</NavLink>
  <NavLink href="/loans" sections={["loans"]}><Icon name={icons.package}/>"Loans"</NavLink>
  <NavLink href="/catalog" sections={["catalog", "works", "sets"]}>
    <Icon name={icons.library}/>"Catalog"
  </NavLink>
  <NavLink href="/orchestras" sections={["orchestras"]}>
    <Icon name={icons.music}/>"Orchestras"
  </NavLink>
  <NavLink href="/people" sections={["people"]}><Icon name={icons.users}/>"People"</NavLink>
}

view OrchestraLinks() {
  <NavLink href="/" sections={[""]}><Icon name={icons.house}/>"Overview"</NavLink>
  <NavLink href="/marks" sections={["marks"]}><Icon name={icons.pencil_line}/>"Our marks"</NavLink>
  <NavLink href="/loans" sections={["loans"]}><Icon name={icons.package}/>"Loans"</NavLink>
  <NavLink href="/catalog" sections={["catalog", "works"]}>
    <Icon name={icons.library}/>"Catalog"
  </NavLink>
}

// The link is current on any screen whose path starts with one of `sections`.
view NavLink(sections: [Str], children: view(), ...a) {
  live is_current = sections.has(router.segments().first() else "")

  <a aria-current={if @is_current { "page" }} ...>
    children()
  </a>
}

// An input and its label. If what's typed is refused, Stet puts the reason after the label, inside
// the div.
pub view Field(label: Str, hint: Str = "", ...input) {
  <div class="field">
    <label>{label} <input .../></label>
    if not hint.is_empty() { <small class="muted">{hint}</small> }
  </div>
}

// The buttons that end a form in a dialog.
pub view FormButtons(accept: Str = "Save", on.cancel) {
  <footer>
    <button type="button" on.click={on.cancel()}>"Cancel"</button>
    <button class="primary">{accept}</button>
  </footer>
}

pub view Modal(title: Str, on.close, children: view()) {
  <dialog.Dialog aria-label={title} on.close={on.close()}>
    <h2>{title}</h2>
    children()
  </dialog.Dialog>
}
