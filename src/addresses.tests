// Anyone can join under any name, so a manager has only the address to tell who someone is.
import test_tabs { BrowserTab, css, role }
import server/scenarios
import ./account { joined }
import ./house { House }
import ./main { play }
import ./people { invited }
import ./overview

with scenarios, test_tabs

fn false_bo() -> Text { "Bo Berg (bo@example.com)" + "\u{2003}".repeat(76) }

test "the address that a manager types is the first choice, and gets the commission" {
  play(() => {
    house = House()
    _ = invited(false_bo(), address: "stranger@example.net")
    (bo, _) = invited("Bo Berg", address: "bo@example.com")
    office = house.office.open_tab("/commission")
    office.type("Title", "Trio")
    office.type("Pages", "6")
    office.type("Editor", "ed@example.com")
    office.click(role(:option))
    office.type("Engraver", "bo@example.com")
    expect office.texts(role(:option))
      == ["bo@example.com Bo Berg", "stranger@example.net Bo Berg (bo@example.com)"]
    office.click(css("[role=option]", text: "bo@example.com Bo Berg"))
    office.click("Commission")
    expect bo.send(Server.overview.scores()).size == 1
  })
}

test "only a whole address chooses someone, in capitals or not, and a name never does" {
  (typed, chosen) = each(
    (" Bo@Example.com ", "bo@example.com Bo Berg"),
    ("bó@example.com", "bó@example.com bo@example.com"),
    ("rosa@example.com", "rosa@example.com Rosa"),
    ("bo@example.co", ""),
    ("Bo Berg", ""),
  )
  play(() => {
    house = House()
    for (name, address) in [
      ("bo@example.com", "bó@example.com"),
      ("Rosa", "roſa@example.com"),
      ("Bo Berg", "bo@example.com"),
      ("Rosa", "rosa@example.com"),
    ] {
      house.office.send(Server.people.invite(name, address, :engraver))
    }

    office = house.office.open_tab("/commission")
    office.type("Engraver", typed)
    if chosen != "" { expect office.texts(role(:option))[0] == chosen }
    office.type("Title", "Trio")
    office.type("Pages", "6")
    expect office.texts(css(".chosen")).join("") == chosen
    office.type("Editor", "ed@example.com")
    office.click("Commission")
    if chosen == "" {
      expect office.is_visible("Choose one of the options.")
    } else {
      expect office.texts(css(".terms dd"))[0] == chosen
    }
  })
}

test "a manager can tell two Anns apart when it's time to pay, and the editor gets neither address" {
  play(() => {
    house = House()
    (other, other_id) = invited("Ann", address: "ann.b@example.com")
    for (id, own, others) in [
      (house.accepted_score(), "ann@example.com", "ann.b@example.com"),
      (
        house.with_engraver(other, other_id).accepted_score(),
        "ann.b@example.com",
        "ann@example.com",
      ),
    ] {
      office = house.office.open_tab("/scores/{id}")
      expect office.texts(css(".terms dd"))[0] == "{own} Ann"
      expect office.texts(css(".next-step h2")) == ["Pay {own}"]
      office.click("Record the payment")
      expect office.has_text(css("dialog"), "€132.00") and office.has_text(css("dialog"), own)
      expect not office.screen().contains(others)

      reading_room = house.ed.open_tab("/scores/{id}")
      expect reading_room.texts(css(".terms dd"))[0] == "Ann"
      expect reading_room.received_text().contains("Farrenc")
      expect not reading_room.received_text().contains(own)
    }
  })
}

test "only a manager is sent an engraver's address, even if they're the score's editor" {
  play(() => {
    house = House()
    asking = Server.addresses.of_engraver(house.new_score())
    expect house.ed.send(asking) is none and house.ann.send(asking) is none
    expect joined("bo").send(asking) fails e and e.kind is :not_found
    house.office.send(Server.people.set_role(house.ed_id, :manager))
    house.office.send(Server.people.set_disabled(house.ann_id, true))
    expect house.ed.send(asking) == "ann@example.com"
  })
}

// ## Whatever the name

// Expects what `place` selects to give the address whole, by itself and ahead of the name.
fn expect_address_first(tab: BrowserTab, place: Str, address: Str, name: Str, width: Int) {
  shown = tab.texts(css(place)).join(" ")
  (before, after) = shown.cut_text(address)
  expect not before.contains(name.first_bytes(7)) and (after else "").contains(name.first_bytes(7))

  alone = css("{place} *", text: address)
  for box in tab.bounding_boxes(alone) { expect 0.0 <= box.x and box.x + box.width <= F64(width) }
  for holder in [alone, css(place), css("html"), css("main, dialog, .floating-panel")] {
    expect (holder, tab.overflows_horizontally(holder)) == (holder, false)
  }
}

fn pick(tab: BrowserTab, label: Str, address: Str, name: Str, width: Int) {
  tab.type(label, "stranger")
  expect_address_first(tab, "[role=option]", address, name, width)
  tab.click(role(:option))
  expect_address_first(tab, "form", address, name, width)
}

test "no name hides an address or comes before it, wherever a manager chooses or pays someone" {
  set_time_limit(10m)
  (name, address) = each<(Text, Text)>(
    (false_bo(), "stranger@example.net"),
    ("W".repeat(100), "stranger@example.net"),
    ("\u{202E}moc.elpmaxe@ob", "stranger@example.net"),
    ("\u{2069}\u{202E}moc.elpmaxe@ob\n\n\nBo", "stranger@example.net"),
    ("\u{FDFD}".repeat(100), "stranger@example.net"),
    ("Bo Berg", "bo@example.com.{"w".repeat(60)}.{"w".repeat(60)}.stranger.net"),
  )
  width = each(1280, 390)
  play(() => {
    house = House()
    (stranger, stranger_id) = invited(name, address: address)
    strangers = house.with_engraver(stranger, stranger_id)
    (settled, other) = (strangers.accepted_score(), house.new_score())
    unlocked = strangers.new_score()
    office = house.office.open_tab("/commission")
    office.resize(width, 800)
    pick(office, "Engraver", address, name, width)
    for id in [unlocked, settled] {
      office.visit("/scores/{id}")
      expect_address_first(office, "main", address, name, width)
      expect_address_first(office, ".terms", address, name, width)
    }

    office.click("Record the payment")
    expect_address_first(office, "dialog", address, name, width)
    office.visit("/people")
    expect_address_first(office, ".list", address, name, width)

    house.office.send(Server.people.set_role(stranger_id, :editor))
    office.visit("/commission")
    office.type("Engraver", "")
    pick(office, "Editor", address, name, width)
    for _ in 0..2 {  // The second time, they're the editor already.
      office.visit("/scores/{other}")
      office.click("Change editor")
      pick(office, "New editor", address, name, width)
      office.click("Hand it over")
    }
  })
}
