import test_tabs { css }
import server/scenarios { TestClient, anonymous }
import ./account { joined, signed_in }
import ./main { play }
import ./sets
import ./testing/fixture { open_library }
import ./testing/steps { add_work, erase }

test "a librarian adds a work and corrects it" with scenarios, test_tabs {
  play(() => {
    tab = signed_in("admin").open_tab("/catalog")
    expect tab.is_visible("The catalog is empty.")
    tab.click("Add a work")
    tab.type("Composer", "Smetana")
    tab.type("Title", " ")
    tab.click("Save")
    expect tab.is_visible("Fill this in, in up to 120 characters.")
    tab.type("Title", "Moldau")
    tab.click("Save")
    expect tab.texts(css("h1")) == ["Moldau"]

    tab.click("Edit work")
    tab.type("Title", "Vltava")
    tab.click("Save")
    expect tab.texts(css("h1")) == ["Vltava"]
  })
}

test "the catalog is in order of composer, and is searched without accents"
    with scenarios, test_tabs {
  play(() => {
    librarian = signed_in("admin")
    _ = add_work(librarian, "Suk", "Asrael")
    _ = add_work(librarian, "Janáček", "Taras Bulba")
    _ = add_work(librarian, "Janáček", "Sinfonietta")
    tab = librarian.open_tab("/catalog")
    expect tab.texts(css(".row-link")) == ["Sinfonietta", "Taras Bulba", "Asrael"]
    tab.type(css("input[type=search]"), "janacek tar")
    test_tabs.wait(1s)
    expect tab.texts(css(".row-link")) == ["Taras Bulba"]
  })
}

test "only librarians change the catalog, and visitors can't read it" with scenarios {
  play(() => {
    expect add_work(joined("ann"), "Suk", "Asrael") fails e and e.kind is :forbidden
    expect anonymous().send(Server.catalog.list()) fails e and e.kind is :signed_out
  })
}

test "the catalog counts the sets in stock, and flags a work while it has your marks"
    with scenarios, test_tabs {
  play(() => {
    library = open_library()
    marked = library.marked_set("A", library.brno)
    _ = library.clean_set("B")
    library.librarian.send(Server.sets.set_withdrawn(library.clean_set("C"), true))
    tab = library.ann.open_tab("/catalog")
    expect tab.texts(css("tbody td:last-child")) == ["2"] and tab.is_visible("Your marks")
    expect not library.bo.open_tab("/catalog").is_visible("Your marks")
    erase(library, marked, :cleaned)
    expect scenarios.becomes_true(15s, () => not tab.is_visible("Your marks"))
  })
}
