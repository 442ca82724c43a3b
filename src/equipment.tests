import test_tabs { css }
import server/scenarios { anonymous }
import ./main { play }
import ./helpers/accounts { joined, signed_in }
import ./helpers/shelves { add_type }

with scenarios

test "a coordinator adds, renames and retires a type" with test_tabs {
  play(() => {
    _ = add_type("Hazer", :effects)
    tab = signed_in("admin").open_tab("/equipment")
    tab.click("Add a type")
    tab.type("Name", "Sharpie")
    tab.type("Category", "Moving lights")
    tab.click("Save")
    expect tab.texts(css("tbody .type-name")) == ["Sharpie", "Hazer"]

    tab.click("Edit Sharpie")
    tab.type("Name", "Sharpy")
    tab.click("Save")
    tab.click("Retire Hazer")
    expect tab.texts(css("tbody .type-name")) == ["Sharpy", "Hazer Retired"]
    tab.click("Restore Hazer")
    expect not tab.is_visible("Retired")
  })
}

test "a type can't be listed twice, however it's capitalized" with test_tabs {
  play(() => {
    _ = add_type("Sharpy")
    tab = signed_in("admin").open_tab("/equipment")
    tab.click("Add a type")
    tab.type("Name", " SHARPY")
    tab.type("Category", "Other")
    tab.click("Save")
    expect tab.is_visible("That's already on the list.")
  })
}

test "only a coordinator changes the list" {
  play(() => {
    (id, ann) = (add_type("Sharpy"), joined("ann"))
    adding = Server.equipment.add(TypeDetails { name: "Hazer", category: :effects })
    expect ann.send(adding) fails e and e.kind is :forbidden
    expect ann.send(Server.equipment.set_retired(id, true)) fails e and e.kind is :forbidden
    expect anonymous().send(Server.equipment.list()) fails e and e.kind is :signed_out
  })
}

test "a coordinator can start an empty list with common types, each of them once" with test_tabs {
  play(() => {
    admin = signed_in("admin")
    tab = admin.open_tab("/equipment")
    tab.click("Add common types")
    expect tab.count(css(".type-name")) == 20 and not tab.is_visible("Add common types")
    admin.send(Server.equipment.add_common_types())
    expect admin.send(Server.equipment.list()).size == 20
  })
}
