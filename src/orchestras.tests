import test_tabs { css }
import server/scenarios { TestClient }
import ./account { signed_in }
import ./main { play }
import ./testing/steps { add_orchestra }

test "a librarian adds orchestras and corrects them, but can't enter one twice"
    with scenarios, test_tabs {
  play(() => {
    librarian = signed_in("admin")
    _ = add_orchestra(librarian, "Zlín Philharmonic")
    tab = librarian.open_tab("/orchestras")
    tab.click("Add an orchestra")
    tab.type("Name", "ZLÍN philharmonic ")
    tab.click("Save")
    expect tab.is_visible("There's already an orchestra with that name.")
    tab.type("Name", "Brno Philharmonic")
    tab.click("Save")

    tab.click("Brno Philharmonic")
    tab.click("Edit orchestra")
    tab.type("Delivery address", "Besední dům")
    tab.click("Save")
    tab.click("Orchestras")
    expect tab.texts(css("tbody td:first-child")) == ["Brno Philharmonic", "Zlín Philharmonic"]
    expect tab.is_visible("Besední dům")
  })
}
