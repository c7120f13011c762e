import test_tabs { css }
import server/scenarios
import ../share/rates { starting_rates }
import ./account { joined, signed_in }
import ./main { play }
import ./people { invited }

with scenarios

test "a manager changes the prices, and an engraver reads them" with test_tabs {
  play(() => {
    office = signed_in("admin").open_tab("/rates")
    office.click("Change prices")
    office.type("Currency", "gbp")
    office.type("E · Crowded", "41.5")
    office.click("Save prices")

    studio = joined("ann").open_tab("/rates")
    expect studio.texts(css(".price")) == ["£8.00", "£12.00", "£18.00", "£26.00", "£41.50"]
    expect not studio.is_visible("Change prices")
  })
}

test "a page can't be free, or pay no more than a simpler one" with test_tabs {
  play(() => {
    office = signed_in("admin").open_tab("/rates")
    office.click("Change prices")
    office.type("A · Open", "0")
    office.click("Save prices")
    expect office.is_visible("Enter a price from 0.01 to 10,000.")
    office.type("A · Open", "12")
    office.click("Save prices")
    expect office.has_text(css("dialog"), "Each grade has to pay more than the one before.")
    expect signed_in("admin").send(Server.rate_card.current()) == starting_rates
  })
}

test "only a manager changes the prices, and not from an old screen" {
  play(() => {
    raise =
      Server.rate_card.update(Edit.of(starting_rates, Rates { ..starting_rates, crowded: 50.00 }))
    expect invited("ed", each(:engraver, :editor)).0.send(raise) fails e and e.kind is :forbidden

    admin = signed_in("admin")
    _ = admin.send(Server.rate_card.update(Edit.of(starting_rates, Rates {
      ..starting_rates,
      open: 9.00,
    })))

    expect admin.send(raise) fails e and e.code == "changed_elsewhere"
  })
}
