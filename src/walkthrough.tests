// Follows the example in README.md, so change the two together. The admin is the one that `play`
// adds, and the links come by mail.
import test_tabs { BrowserTab, css, open_tab }
import server/scenarios { checkpoint }
import ./main { play }
import ./office { mailed_code, sign_in_by_form }

fn accept_invitation(tab: BrowserTab, name: Str, code: Str) {
  tab.visit("/reset#{code}")
  tab.type("Password", "{name}s-long-password")
  tab.click("Set password")
  tab.click("Sign in with it")
  sign_in_by_form(tab, name, "{name}s-long-password")
}

fn give_number(tab: BrowserTab, percent: Int) {
  tab.click("Snow by Friday?")
  expect tab.is_visible("This question has a blind start")
  tab.type("Your first number", "{percent}")
  tab.click("Give my number")
}

test "the README's example earns Bo's post 25 points" with scenarios, test_tabs {
  play(() => {
    (tab, since) = (open_tab("/"), checkpoint())
    sign_in_by_form(tab, "admin", "a-password")
    tab.click("People")
    for name in ["Ann", "Bo"] {
      tab.type("Their name", name)
      tab.type("Their email", "{name.lower_ascii()}@example.com")
      tab.click("Invite")
    }

    tab.click("Board")
    tab.click("Pose a question")
    tab.type("Question", "Snow by Friday?")
    tab.type("Cutoff", "2027-03-02T12:00")
    tab.click("Put it on the board")

    accept_invitation(tab, "bo", mailed_code("bo", since))
    give_number(tab, 70)
    tab.type("Make your case", "Cold air is pooling in the valley.")
    tab.click("Post")

    accept_invitation(tab, "ann", mailed_code("ann", since))
    give_number(tab, 30)
    tab.click("This moved me: #1")
    tab.type("Your new number", "55")
    tab.click("Move my number")

    tab.click("Account menu")
    tab.click("Sign out")
    sign_in_by_form(tab, "admin", "a-password")
    tab.click("Snow by Friday?")
    tab.click("Record the outcome")
    tab.click("It happened")
    tab.click("Record it")
    expect tab.texts(css(".ranking a > *, .ranking .points"))
      == ["Cold air is pooling in the valley.", "Bo · #1", "+25"]
  })
}
