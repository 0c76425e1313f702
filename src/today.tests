import test_tabs { css }
import server/scenarios
import ./account { joined }
import ./main { play }
import ./station { book, booked_by, borrow, stocked }

with scenarios, test_tabs

test "a reporter sees just their own bookings, soonest first, and cancels one" {
  play(() => {
    (_, ann, bo) = (stocked(), joined("ann"), joined("bo"))
    tab = ann.open_tab("/")
    expect tab.is_visible("You have nothing booked.") and tab.is_visible("Mon 1 Mar, morning")
    book(ann, ["Wren"], 12, 14)
    book(ann, ["Fluffy", "Heron"], 4, 4)
    book(bo, ["Robin"], 0, 0)
    tab.reload()
    expect tab.texts(css("h3")) == ["Heron and Fluffy", "Wren"]
    expect tab.texts(css("h3 + p")) == ["Tomorrow afternoon", "Fri 5 Mar, all day"]

    tab.click("Cancel booking of Heron and Fluffy")
    tab.click("Cancel it")
    expect tab.texts(css("h3")) == ["Wren"] and booked_by(bo, "Fluffy").is_empty()
  })
}

test "the keeper of an empty cupboard is shown where to begin" {
  play(() => {
    expect not joined("ann").open_tab("/").is_visible("Stock the cupboard")
    tab = account.signed_in("keeper").open_tab("/")
    tab.click("Stock the cupboard")
    tab.click("Load the starter stock")
    tab.click("Today")
    expect not tab.is_visible("Stock the cupboard")
  })
}

test "a booking that's days away warns of a broken item, but not of one that's merely out" {
  play(() => {
    (keeper, ann, bo) = (stocked(), joined("ann"), joined("bo"))
    book(ann, ["Heron", "Fluffy"], 12, 12)
    borrow(bo, ["Heron"], card: 1)
    station.set_in_service(keeper, "Fluffy", false)
    tab = ann.open_tab("/")
    expect tab.texts(css(".alert")) == ["Fluffy is out of service."]
    expect not tab.is_visible("Pick up Heron and Fluffy")
  })
}

test "a loan names the next other person to have it, and not the reporter themselves" {
  play(() => {
    (_, ann, bo) = (stocked(), joined("ann"), joined("bo"))
    borrow(ann, ["Fluffy"])
    book(ann, ["Fluffy"], 2, 2)
    book(bo, ["Fluffy"], 3, 3)
    expect ann.open_tab("/").texts(css(".next")) == ["bo has Fluffy next, tomorrow morning."]
  })
}
