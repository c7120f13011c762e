// README.md's example, press for press. Change the two together.
import test_tabs { BrowserTab, css, open_tab }
import server/scenarios { checkpoint }
import ./account { mailed_code, sign_in_by_form }
import ./main { play }

fn follow_invitation(tab: BrowserTab, name: Str, code: Str) {
  tab.visit("/reset#{code}")
  tab.type("Password", "a-long-password")
  tab.click("Set password")
  tab.click("Sign in with it")
  sign_in_by_form(tab, name, "a-long-password")
}

test "a newcomer takes a score from an empty server to a paid fee" with scenarios, test_tabs {
  play(() => {
    (tab, since) = (open_tab("/"), checkpoint())
    sign_in_by_form(tab, "admin", "a-password")
    tab.click("People")
    for (name, role) in [("Ann", "engraver"), ("Ed", "editor")] {
      tab.type("Their name", name)
      tab.type("Their email", "{name.lower_ascii()}@example.com")
      tab.type("Their role", role)
      tab.click("Invite")
    }

    (anns_code, eds_code) = (mailed_code("ann", since), mailed_code("ed", since))
    tab.click("Scores")
    tab.click("Commission a score")
    tab.type("Title", "Trio")
    tab.type("Pages", "6")
    tab.type("Pages to draw for checking", "2")
    tab.type("Engraver", "ann@example.com")
    tab.type("Editor", "ed@example.com")
    tab.click("Commission")

    follow_invitation(tab, "ann", anns_code)
    tab.click("Trio")
    tab.click("Open the desk")
    for _ in 0..6 { tab.press("d") }
    expect tab.is_visible("Worth €156.00")
    tab.click("Lock my grades")
    tab.click("Lock and draw")

    follow_invitation(tab, "ed", eds_code)
    tab.click("Trio")
    tab.click("Open the desk")
    for key in ["c", "d"] { tab.press(key) }
    tab.click("Finish the sample")
    tab.click("Hand in")

    tab.click("Sign out")
    sign_in_by_form(tab, "ann", "a-long-password")
    tab.click("Trio")
    expect tab.texts(css(".working b")) == ["€156.00", "€44.00", "€52.00", "€132.00"]
    tab.click("Accept €132.00")
    tab.click("Accept")

    tab.click("Sign out")
    sign_in_by_form(tab, "admin", "a-password")
    tab.click("Trio")
    tab.click("Record the payment")
    tab.click("Mark as paid")
    expect tab.texts(css(".next-step h2, .fee")) == ["The fee has been paid", "€132.00"]
  })
}
