import test_tabs { css, open_tab }
import server/scenarios { becomes_true, move_clock }
import ./account { joined }
import ./main { play }
import ./station { book, booked_by, borrow, set_in_service, stocked }

with scenarios, test_tabs

test "a new station's catalog is empty, and a visitor only gets the sign-in form" {
  play(() => {
    expect joined("ann").open_tab("/equipment").is_visible("The cupboard is empty so far.")
    expect open_tab("/equipment", browser: "stranger").is_visible("Sign in")
  })
}

test "each item's week shows who has booked it, with a long booking cut at the edges" {
  play(() => {
    (_, ann, bo) = (stocked(), joined("ann"), joined("bo"))
    book(bo, ["Heron"], 19, 22)
    book(ann, ["Heron"], 1, 1)
    book(bo, ["Robin"], 3, 5)
    tab = ann.open_tab("/equipment")
    (rows, bars) = (css("[aria-label=Heron] .who li"), css("[aria-label=Heron] .bar"))
    expect tab.texts(rows)
      == ["You, this afternoon", "bo, Sun 7 Mar, afternoon to Mon 8 Mar, afternoon"]
    expect tab.attribute(css("[aria-label=Heron] .bar", text: "a"), "style")?.contains("2 / 3")
      == true
    expect tab.attribute(css("[aria-label=Heron] .bar", text: "b"), "style")?.contains("20 / 22")
      == true

    tab.click("Later week")
    expect tab.is_visible("Mon 8 Mar to Sun 14 Mar") and tab.texts(bars) == ["b"]
    expect tab.attribute(bars, "style")?.contains("1 / 3") == true
    expect tab.texts(css("[aria-label=Robin] .who li")) == ["Nobody has booked it for these days."]
  })
}

test "a reporter books from the catalog, and is only offered what's free at that time" {
  play(() => {
    (keeper, ann, bo) = (stocked(), joined("ann"), joined("bo"))
    book(bo, ["Fluffy"], 5, 6)
    set_in_service(keeper, "Button", false)
    tab = ann.open_tab("/equipment")
    tab.click("Book Heron")
    tab.type("From day", "2027-03-02")
    tab.click("From afternoon")
    expect tab.is_enabled("Fluffy") and tab.is_disabled("Button")
    tab.click("Through evening")
    expect tab.is_disabled("Fluffy")
    expect tab.is_visible("Booked by bo, tomorrow evening to Wed 3 Mar, morning")
    tab.click("Lanky")
    expect tab.texts(css(".summary"))
      == ["Heron and Lanky, tomorrow afternoon and evening. Due back tomorrow by midnight."]
    tab.click("Book it")
    expect booked_by(ann, "Heron") == ["ann 4-5"] and booked_by(ann, "Lanky") == ["ann 4-5"]
  })
}

test "of two reporters who both see a recorder as free, the second is told who got it" {
  play(() => {
    (_, ann, bo) = (stocked(), joined("ann"), joined("bo"))
    tab = bo.open_tab("/book")
    tab.click("Heron")
    tab.set_network(:late_request(2s))
    tab.click("Book it")
    book(ann, ["Heron"], 0, 0)
    expect becomes_true(5s, () => tab.is_visible("ann has already booked Heron for this morning."))
    expect booked_by(ann, "Heron") == ["ann 0-0"]
  })
}

test "a booking whose reply is lost is made once, and isn't refused as a clash with itself" {
  play(() => {
    (_, ann) = (stocked(), joined("ann"))
    tab = ann.open_tab("/book")
    tab.click("Heron")
    tab.set_network(each(:lost_request(1), :lost_reply(1)))
    tab.click("Book it")
    expect becomes_true(45s, () => tab.address() == "/")
    expect booked_by(ann, "Heron") == ["ann 0-0"]
  })
}

test "a booking that ends before it starts, or has passed, is explained and not made" {
  play(() => {
    (_, ann) = (stocked(), joined("ann"))
    tab = ann.open_tab("/book")
    tab.click("Heron")
    tab.type("From day", "2027-03-05")
    expect tab.value("Through day") == "2027-03-05"
    tab.type("Through day", "2027-03-02")
    tab.click("Book it")
    expect tab.texts(css(".alert")) == ["It can't end before it starts."]
    tab.type("From day", "2027-02-27")
    tab.click("Book it")
    expect tab.texts(css(".alert")) == ["That time has already passed."]
    expect booked_by(ann, "Heron").is_empty()
  })
}

test "a loan is only shown as late once its last part of the day is over" {
  play(() => {
    (_, ann, bo) = (stocked(), joined("ann"), joined("bo"))
    borrow(ann, ["Fluffy"])
    (tab, status) = (bo.open_tab("/equipment"), css("[aria-label=Fluffy] .status"))
    warning = "Not booked then, but ann is late with it"
    expect tab.texts(status) == ["With ann, due today by noon"]
    tab.click("Book Fluffy")
    tab.click("From evening")
    expect tab.is_enabled("Fluffy") and not tab.is_visible(warning)

    move_clock(3h)
    tab.reload()
    expect tab.is_visible(warning)
    tab.click("Equipment")
    expect tab.texts(status) == ["With ann, and late"]
  })
}
