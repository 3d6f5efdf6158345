import test_tabs { css }
import server/scenarios { becomes_true, wait }
import ./main { play }
import ./office { ask, post, room_of, say, staffed }

with scenarios

test "a post and its reply appear for a colleague, with each author's number" with test_tabs {
  play(() => {
    office = staffed()
    id = ask(office.lee)
    say(office.ann, id, 30)
    say(office.bo, id, 70)
    (ann, bo) = (office.ann.open_tab("/questions/{id}"), office.bo.open_tab("/questions/{id}"))
    ann.type("Make your case", "The valley is too warm.")
    ann.click("Post")
    expect ann.value("Make your case") == ""
    expect becomes_true(5s, () => bo.is_visible("The valley is too warm."))
    bo.click("Reply to #1")
    bo.type("Make your case", "Not once it starts to fall.")
    bo.click("Post")
    expect bo.texts(css(".post strong")) == ["Ann", "Bo"]
    expect bo.texts(css(".post header .badge")) == ["at 30%", "at 70%"]
    expect bo.texts(css(".quote")) == ["#1 Ann: The valley is too warm."]
  })
}

test "a blank post is explained, and isn't saved" with test_tabs {
  play(() => {
    office = staffed()
    id = ask(office.lee)
    tab = office.lee.open_tab("/questions/{id}")
    tab.type("Make your case", "  ")
    tab.click("Post")
    expect tab.is_visible("Make your case in up to 4,000 characters.")
    expect room_of(office.lee, id).posts.is_empty()
  })
}

test "each thread numbers its own posts, and a reply has to name one of them" {
  play(() => {
    office = staffed()
    (snow, fog) = (ask(office.lee), ask(office.lee, title: "Fog at dawn?"))
    expect [snow, snow, fog].map(id => post(office.lee, id, "Thoughts?")) == [1, 2, 1]
    expect office.lee.send(Server.posts.add(fog, 2, "Yes.")) fails e
      and e.message == "There's no such post in this thread."
    expect post(office.lee, "nothing", "Hello?") fails e and e.kind is :not_found
  })
}

test "a post that's written after the cutoff is marked" with test_tabs {
  play(() => {
    office = staffed()
    id = ask(office.lee)
    _ = post(office.lee, id, "Thoughts?")
    wait(3h)
    _ = post(office.ann, id, "I was away.")
    tab = office.bo.open_tab("/questions/{id}")
    expect tab.texts(css(".post header .badge")) == ["After the cutoff"]
    expect tab.has_text(css("#post-2"), "After the cutoff")
  })
}
