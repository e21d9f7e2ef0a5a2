// The example in README.md, step by step. If this has to change, change that too.
import test_tabs { BrowserTab, css, open_tab }
import server/scenarios { checkpoint, wait }
import ./account { mailed_code, sign_in_by_form }
import ./main { play }

fn stock_library(office: BrowserTab) {
  office.click("Orchestras")
  for name in ["Brno Philharmonic", "Zlín Sinfonia"] {
    office.click("Add an orchestra")
    office.type("Name", name)
    office.click("Save")
  }

  office.click("Catalog")
  office.click("Add a work")
  office.type("Composer", "Suk")
  office.type("Title", "Asrael")
  office.click("Save")
  for label in ["A", "B"] {
    office.click("Add a set")
    office.type("Label", label)
    office.click("Save")
  }
}

// Returns her own browser, once she has signed in.
fn invite_ann(office: BrowserTab) -> BrowserTab {
  since = checkpoint()
  office.click("People")
  office.click("Invite someone")
  office.type("Their name", "Ann")
  office.type("Their email", "ann@example.com")
  office.type("Orchestra", "Brno Philharmonic")
  office.click("Invite")

  ann = open_tab("/reset#{mailed_code("ann", since)}", browser: "ann's")
  ann.type("Password", "a-password")
  ann.click("Set password")
  ann.click("Sign in with it")
  sign_in_by_form(ann, "ann", "a-password")
  ann
}

fn open_asrael(tab: BrowserTab) {
  tab.click("Catalog")
  tab.click("Asrael")
}

fn type_days(tab: BrowserTab, month: Str) {
  tab.type("First day", "2028-{month}-01")
  tab.type("Last day", "2028-{month}-10")
}

test "the example in README.md runs as shown" with scenarios, test_tabs {
  set_time_limit(3m)
  play(() => {
    office = open_tab("/")
    sign_in_by_form(office, "admin", "a-password")
    stock_library(office)
    ann = invite_ann(office)

    open_asrael(ann)
    type_days(ann, "03")
    ann.type("Keep the marks until", "2028-04-30")
    expect ann.is_visible("We'd propose a clean set.")
    ann.click("Send the request")

    office.click("Desk")
    office.click("Book set A")
    office.click("Asrael")
    office.click("Packing slip")
    expect office.is_visible("The parts are clean.")
    office.click("Print")
    office.click("Back to the loan")
    office.click("Send")
    office.click("Send it")

    office.click("Take back")
    office.click("The marks of Brno Philharmonic")
    office.click("Record the return")
    ann.click("Our marks")
    expect ann.is_visible("Kept until 30 Apr 2028.")

    open_asrael(ann)
    type_days(ann, "04")
    expect ann.is_visible("We'd propose set A, with your own marks.")
    ann.click("Send the request")
    office.click("Desk")
    expect office.is_visible("Their own marks") and office.is_visible("Book set A")

    open_asrael(office)
    office.click("Record a loan")
    office.type("Orchestra", "Zlín Sinfonia")
    type_days(office, "06")
    office.click("Find a set")
    expect office.texts(css(".choices :is(h3, strong, small, .badge)")) == [
      "Set B",
      "Clean parts",
      "Nothing is erased",
      "Proposed",
      "Set A",
      "Erases the marks of Brno Philharmonic",
      "Unprotected after 30 Apr 2028",
      "They have a request waiting for this work too",
    ]
  })
}
