// Follows the example in README.md step by step, so change the two together.
import test_tabs { BrowserTab, css, open_tab }
import server/scenarios { checkpoint }
import ./main { play }
import ./helpers/accounts { mailed_code, sign_in_by_form }

with scenarios

// Creates an account, registers a firm and signs out.
fn register(tab: BrowserTab, name: Str, firm: Str) {
  tab.click("Create an account")
  tab.type("Email", "{name}@example.com")
  tab.type("Name", name)
  tab.type("Password", "a-password")
  since = checkpoint()
  tab.click("Join")
  tab.type("Code", mailed_code(name, since))
  tab.click("Join")
  tab.type("Firm's name", firm)
  tab.type("Town", "Leeds")
  tab.type("Phone", "0113 496 0000")
  tab.click("Register the firm")
  tab.click("Sign out")
}

fn switch_to(tab: BrowserTab, name: Str) {
  tab.click("Sign out")
  sign_in_by_form(tab, name, "a-password")
}

test "the example in README.md leads to a loan of 8" with test_tabs {
  play(() => {
    tab = open_tab("/")
    register(tab, "ann", "Apex")
    register(tab, "bo", "Beam")

    sign_in_by_form(tab, "admin", "a-password")
    for press in ["Equipment", "Add common types", "Firms", "Admit Apex", "Admit Beam"] {
      tab.click(press)
    }

    switch_to(tab, "bo")
    tab.click("Stock")
    tab.type("How many PAR 64", "20")
    tab.press("tab")
    tab.click("Bookings")
    tab.click("Add a booking")
    tab.type("Job", "Gala")
    tab.type("First day", "2030-06-13")
    tab.type("Last day", "2030-06-15")
    tab.type("Type 1", "PAR 64")
    tab.type("How many 1", "12")
    tab.click("Save booking")

    switch_to(tab, "ann")
    tab.click("Post a need")
    tab.type("Equipment", "PAR 64")
    tab.type("How many", "10")
    tab.type("First day", "2030-06-10")
    tab.type("Last day", "2030-06-12")
    tab.click("Post the request")

    switch_to(tab, "bo")
    expect tab.is_visible("10 × PAR 64") and tab.is_visible("You can spare 8")
    expect tab.texts(css(".strip b")) == ["20", "20", "20", "20", "8"]
    tab.type("How many", "8")
    tab.click("Offer")

    switch_to(tab, "ann")
    expect tab.is_visible("1 offer")
    tab.click("10 × PAR 64")
    expect tab.is_visible("Offers 8")
    tab.click("Accept from Beam")
    expect tab.texts(css(".stats dd")) == ["10", "8", "2", "Open"]
    tab.click("Loans")
    for text in ["8 × PAR 64", "From Beam", "Travels on Jun 9 and Jun 13", "Agreed"] {
      expect tab.is_visible(text)
    }
  })
}
