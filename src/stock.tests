import test_tabs { BrowserTab, css }
import server/scenarios { TestClient, becomes_true, wait }
import ./board
import ./main { play }
import ./helpers/accounts { colleague, founder, signed_in }
import ./helpers/casts { Cast, posted_need, three_firms }
import ./helpers/deals { ask, lend }
import ./helpers/in_march { days }
import ./helpers/shelves { add_type, book, owned_by, retire_type, set_stock }

with scenarios

test "a firm enters its stock, and a partner's stays its own" with test_tabs {
  play(() => {
    (spot, ann, bo) = (add_type("Spot"), founder("ann", "Apex"), founder("bo", "Beam"))
    tab = ann.open_tab("/stock")
    tab.type("How many Spot", "24")
    tab.press("tab")
    expect tab.is_visible("Spot is saved.")
    expect owned_by(ann, spot) == 24 and owned_by(bo, spot) == 0

    tab.type("How many Spot", "-3")
    tab.press("enter")
    expect tab.is_visible("Enter a number from 0 to 99,999.") and owned_by(ann, spot) == 24
  })
}

test "a count from a screen that's behind doesn't undo a colleague's" {
  play(() => {
    (spot, ann) = (add_type("Spot"), founder("ann", "Apex"))
    set_stock(colleague(ann, "di"), spot, 12)
    expect ann.send(Server.stock.set(spot, Edit.of(0, 8))) fails e and e.code == "changed_elsewhere"
    expect owned_by(ann, spot) == 12
  })
}

test "a retired type that isn't needed stays only on the lists of firms that own it"
    with test_tabs {
  play(() => {
    (spot, wash, ann) = (add_type("Spot"), add_type("Wash"), founder("ann", "Apex"))
    set_stock(ann, spot, 2)
    for id in [spot, wash] { retire_type(id) }
    expect ann.open_tab("/stock").texts(css(".type-name")) == ["Spot Retired"]
  })
}

test "a slip to 0 can be undone for a retired type that's still booked" with test_tabs {
  play(() => {
    (spot, ann) = (add_type("Spot"), founder("ann", "Apex"))
    set_stock(ann, spot, 10)
    book(ann, spot, 8, days(10, 12))
    retire_type(spot)
    tab = ann.open_tab("/stock")
    for count in ["0", "10"] {
      tab.type("How many Spot", count)
      tab.press("enter")
    }

    expect owned_by(ann, spot) == 10
  })
}

test "a firm can enter a count for whatever it's short of, however that came about" {
  set_time_limit(5m)
  play(() => {
    Cast { spot, ann, bo, cy } = three_firms()
    if each(false, true) { lend(cy, ann, ask(ann, spot, 1, days(2, 2)), 1) }
    if each(false, true) { lend(bo, cy, ask(cy, spot, 1, days(3, 3)), 1) }
    if each(false, true) { book(cy, spot, 1, days(3, 3)) }
    owned: Count = each(0, 1)
    set_stock(cy, spot, owned)
    retire_type(spot)

    // The last of those is over after March 3.
    for _ in 1..=4 {
      is_short = not (cy.send(Server.board.overview()) else never).shortfalls.is_empty()
      expect cy.send(Server.stock.list()).any(it => it.id == spot) == (is_short or owned > 0)
      wait(24h)
    }
  })
}

test "a coordinator has no stock list to see, and stock needs a listed type" {
  play(() => {
    expect signed_in("admin").send(Server.stock.list()) fails e and e.kind is :forbidden
    expect founder("ann", "Apex").send(Server.stock.set("nothing", Edit.of(0, 1))) fails e
      and e.message == "That isn't on the equipment list."
  })
}

// ## Leaving the screen

// Goes from the board to Stock, and types over the number of spots without leaving the field.
fn typing_spots(member: TestClient, text: Str) -> BrowserTab {
  tab = member.open_tab("/")
  tab.click("Stock")
  tab.type("How many Spot", text)
  tab
}

test "a number is saved if the screen is left by Back" with test_tabs {
  play(() => {
    (Cast { spot, bo, .. }, _) = posted_need()
    tab = typing_spots(bo, "5")
    tab.back()
    expect becomes_true(5s, () => tab.is_visible("You can spare 5"))
    expect owned_by(bo, spot) == 5 and not tab.has_text(css("body"), "t saved")
  })
}

test "someone who leaves a number that can't be saved is told, and may stay" with test_tabs {
  play(() => {
    (Cast { spot, bo, .. }, _) = posted_need()
    tab = typing_spots(bo, "-3")
    tab.back()
    expect tab.is_visible("Your number for Spot hasn't been saved")
    tab.click("Stay")
    expect tab.address() == "/stock" and tab.value("How many Spot") == "-3"

    wait(1s)
    is_mended = each(true, false)
    if is_mended { tab.type("How many Spot", "3") }
    tab.click("Board")
    if not is_mended { tab.click("Leave anyway") }
    owned = if is_mended { 3 } else { 20 }
    expect tab.is_visible("You can spare {owned}") and owned_by(bo, spot) == owned
  })
}

test "going Back with nothing changed saves nothing, and gives no warning" with test_tabs {
  play(() => {
    (Cast { bo, .. }, _) = posted_need()
    tab = typing_spots(bo, "5")
    tab.type("How many Spot", "20")
    tab.back()
    expect tab.is_visible("You can spare 20")
    expect not tab.has_text(css("body"), "saved") and tab.browser_messages().is_empty()
  })
}

type Exit = back | link | sign_out | reload | search | next_page | last_of_retired
type Trouble = nothing | colleague_saves | offline

// Whether the page or the browser has said that something isn't saved, or may not be.
fn was_warned(tab: BrowserTab) -> Bool {
  warnings: [Str] = ["n't saved", "n't been saved", "not have been saved"]
  not tab.browser_messages().is_empty() or warnings.any(it => tab.has_text(css("body"), it))
}

test "however its field goes, a typed number is either saved or the person is told" with test_tabs {
  set_time_limit(5m)
  (exit, trouble, typed) = (each(Exit.all), each(Trouble.all), each("0", "-3"))
  play(() => {
    (spot, ann) = (add_type("Spot"), founder("ann", "Apex"))
    di = colleague(ann, "di")
    set_stock(ann, spot, 20)
    if exit == :next_page {
      for number in 1..=25 { _ = add_type(rows.Name("Wash {number}")) }
    }

    tab = typing_spots(ann, typed)
    match trouble {
      :nothing => {}
      :colleague_saves => set_stock(di, spot, 12)
      :offline => tab.set_network(:offline, optional: true)
    }

    wait(3s)
    match exit {
      :back => tab.back()
      :link => tab.click("Board")
      :sign_out => tab.click("Sign out")
      :reload => tab.reload()
      :search => tab.type("Search", "Hazer")
      :next_page => tab.press_in("Next page", "enter")
      :last_of_retired => {
        retire_type(spot)
        tab.press("enter")
        wait(1s)
        tab.back()
      }
    }

    // A save is tried for 30 seconds before it's given up.
    wait(if trouble == :offline { 45s } else { 3s })
    expect was_warned(tab) != (typed.to_int() == Int(owned_by(di, spot)))
  })
}
