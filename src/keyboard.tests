// Whatever a pointer can find out, a keyboard can too.
import test_tabs { BrowserTab, css, role }
import server/scenarios { wait }
import ./main { play }
import ./office { debated, hour, settle, staffed }

with scenarios, test_tabs

// The tooltips that someone sees as they press Tab through the screen.
fn tips_by_keyboard(tab: BrowserTab) -> List<Text> {
  var tips = List<Text>()
  for _ in 0..60 {
    tab.press("tab")
    wait(500ms)
    tips.append(tab.texts(role(:tooltip)))
  }

  tips
}

test "a keyboard finds a person's points each way, and when a number or a post was given" {
  play(() => {
    office = staffed()
    id = debated(office)
    settle(office.lee, id, :yes)
    expect tips_by_keyboard(office.ann.open_tab("/standings")).has("15 toward the truth, 10 away")
    tips = tips_by_keyboard(office.ann.open_tab("/questions/{id}"))
    expect tips.any(it => it.starts_with("Bo began at 70% on Mon, Mar 1, 9:00"))
    expect tips.any(it => it.starts_with("Written on Mon, Mar 1, 9:00"))
  })
}

test "on every screen, Tab reaches everything that has a tooltip" {
  play(() => {
    office = staffed()
    (settled, open) = (debated(office), debated(office, cutoff: hour(9)))
    settle(office.lee, settled, :yes)
    screens: List<Text> = ["/", "/standings", "/archive", "/people", "/ask", "/account"]
    tab = office.lee.open_tab(each(screens + ["/questions/{settled}", "/questions/{open}"]))
    expect tab.count(css("[data-tip]"))
      == tab.count(css("a[data-tip], button[data-tip], [data-tip][tabindex='0']"))
  })
}
