// What a question's screen says of people's moves and numbers. chart.tests has its chart.
import test_tabs { css }
import server/scenarios { wait }
import ./main { play }
import ./office { debated, revise, settle, staffed }

with scenarios, test_tabs

test "a post lists whom it moved, in the order that they moved" {
  play(() => {
    office = staffed()
    id = debated(office)
    wait(1m)
    revise(office.ann, id, 50, crediting: 2)
    expect office.bo.open_tab("/questions/{id}").texts(css("#post-2 .moves li"))
      == ["Ann 30% → 80%", "Cy 35% → 30%", "Ann 55% → 50%"]
  })
}

test "the side shows your own path, and where the office stands" {
  play(() => {
    office = staffed()
    id = debated(office)
    tab = office.ann.open_tab("/questions/{id}")
    expect tab.texts(css(".big-number")) == ["55%", "55%"]
    expect tab.texts(css(".my-number dt")) == ["You began at", "#2 Bo", "#3 Cy"]
    expect tab.texts(css(".my-number dd")) == ["30%", "→ 80%", "→ 55%"]
    expect tab.texts(css(".office-numbers dd")) == ["30%", "30–60%", "3", "5"]
    expect tab.name_of(css(".spread")) == "The numbers are 30%, 55%, 60%"

    settle(office.lee, id, :no)
    bo = office.bo.open_tab("/questions/{id}")
    expect bo.texts(css(".big-number")) == ["60%", "55%"]
    expect bo.texts(css(".my-number dd")) == ["70%", "→ 60%", "+10"]
    expect not bo.is_visible("Revise my number")
  })
}
