import tasks
import test_tabs { css }
import server/scenarios { TestClient, becomes_true, kill, start, wait }
import ./board
import ./main { play }
import ./office { ask, hour, invited, post, revise, room_of, say, settle, staffed }
import ./standings

with scenarios

test "a post and its reply appear for a colleague, with each author's number" with test_tabs {
  play(() => {
    office = staffed()
    id = ask(office.lee)
    say(office.ann, id, 30)
    say(office.bo, id, 70)
    (ann, bo) = (office.ann.open_tab("/questions/{id}"), office.bo.open_tab("/questions/{id}"))
    ann.type("Make your case", "The valley is too warm.")
    ann.click("Post")
    expect ann.value("Make your case") == ""
    expect becomes_true(5s, () => bo.is_visible("The valley is too warm."))
    bo.click("Reply to #1")
    bo.type("Make your case", "Not once it starts to fall.")
    bo.click("Post")
    expect bo.texts(css(".post strong")) == ["Ann", "Bo"]
    expect bo.texts(css(".post header .badge")) == ["at 30%", "at 70%"]
    expect bo.texts(css(".quote")) == ["#1 Ann: The valley is too warm."]
  })
}

test "someone who takes back a reply keeps their text, and their post quotes nothing"
    with test_tabs {
  play(() => {
    office = staffed()
    id = ask(office.lee)
    _ = post(office.bo, id, "Plenty cold.")
    tab = office.ann.open_tab("/questions/{id}")
    tab.click("Reply to #1")
    tab.type("Make your case", "Too warm.")
    expect tab.texts(css(".quote")) == ["#1 Bo: Plenty cold."]
    tab.click("Don't reply")
    expect tab.value("Make your case") == "Too warm."
    tab.click("Post")
    expect tab.texts(css("#post-2 .prose")) == ["Too warm."] and tab.count(css(".quote")) == 0
  })
}

test "a long post is cut shortest in a dialog, less in a reply, and least in the ranking"
    with test_tabs {
  play(() => {
    office = staffed()
    id = ask(office.lee)
    say(office.ann, id, 30)
    _ = post(
      office.bo,
      id,
      "Cold air is pooling in the valley, and the wet-bulb zero has dropped to 300 m since the noon sounding, so expect snow by the evening rush and more of it overnight.",
    )

    (ann, lee) = (office.ann.open_tab("/questions/{id}"), office.lee.open_tab("/questions/{id}"))
    offered: List<Text> = ["Choose a post…", "#1 Bo: Cold air is pooling in the valley, and the…"]
    ann.click("This moved me: #1")
    lee.click("Record the outcome")
    expect ann.texts(css("dialog option")) == offered and lee.texts(css("dialog option")) == offered
    ann.type("Your new number", "55")
    ann.click("Move my number")

    ann.click("Reply to #1")
    ann.type("Make your case", "Agreed.")
    ann.click("Post")
    expect ann.texts(css("#post-2 .quote")) == [
      "#1 Bo: Cold air is pooling in the valley, and the wet-bulb zero has dropped to 300 m since the…",
    ]

    lee.click("It happened")
    lee.click("Record it")
    expect lee.texts(css(".ranking a > span")) == [
      "Cold air is pooling in the valley, and the wet-bulb zero has dropped to 300 m since the noon sounding, so expect snow by the evening rush…",
    ]
  })
}

test "a blank post is explained, and isn't saved" with test_tabs {
  play(() => {
    office = staffed()
    id = ask(office.lee)
    tab = office.lee.open_tab("/questions/{id}")
    tab.type("Make your case", "  ")
    tab.click("Post")
    expect tab.is_visible("Make your case in up to 4,000 characters.")
    expect room_of(office.lee, id).posts.is_empty()
  })
}

test "each thread numbers its own posts, and a reply has to name one of them" {
  play(() => {
    office = staffed()
    (snow, fog) = (ask(office.lee), ask(office.lee, title: "Fog at dawn?"))
    expect [snow, snow, fog].map(id => post(office.lee, id, "Thoughts?")) == [1, 2, 1]
    expect office.lee.send(Server.posts.add(fog, 2, "Yes.")) fails e
      and e.message == "There's no such post in this thread."
    expect post(office.lee, "nothing", "Hello?") fails e and e.kind is :not_found
  })
}

test "a post that's written after the cutoff is marked" with test_tabs {
  play(() => {
    office = staffed()
    id = ask(office.lee)
    _ = post(office.lee, id, "Thoughts?")
    wait(3h)
    _ = post(office.ann, id, "I was away.")
    tab = office.bo.open_tab("/questions/{id}")
    expect tab.texts(css(".post header .badge")) == ["After the cutoff"]
    expect tab.has_text(css("#post-2"), "After the cutoff")
  })
}

// ## The limits of a thread

const is_full = "This thread is full. The most for one thread is 2,000 posts."

const has_had_a_say =
  "You can't post here again. The most for one person in one thread is 500 posts."

fn post_often(author: TestClient, id: Str, count: Int) {
  for _ in 0..count { _ = post(author, id, "Colder.") }
}

test "someone's 501st post in a thread is explained, and what was typed stays" with test_tabs {
  set_time_limit(2m)
  play(() => {
    office = staffed()
    (first, second) = (ask(office.lee, cutoff: hour(168)), ask(office.lee, cutoff: hour(168)))
    say(office.bo, first, 40)
    post_often(office.bo, first, 499)
    wait(24h)
    expect post(office.bo, first, "Colder still.") == 500

    tab = office.bo.open_tab("/questions/{first}")
    tab.type("Make your case", "One more thing.")
    tab.click("Post")
    expect tab.is_visible(has_had_a_say) and tab.value("Make your case") == "One more thing."
    tab.close()

    expect post(office.bo, second, "One more thing.") == 1
    expect post(office.ann, first, "Enough.") == 501
    revise(office.bo, first, 60, crediting: 501)
  })
}

test "late posts count toward the limit, and of several that race for the last, one is saved" {
  play(() => {
    office = staffed()
    id = ask(office.lee)
    post_often(office.bo, id, 250)
    wait(24h)
    post_often(office.bo, id, 249)
    statuses = tasks.map_index(3, _ => office.bo.post_call(Server.posts.add(id, 1, "Me!")).status())
    expect statuses.sorted() == [200, 400, 400]
    expect post(office.bo, id, "Me!") fails e and e.message == has_had_a_say
  })
}

// test/flood.mjs fills a thread with the largest posts.
test "a full thread takes numbers and credit but no post, and a blind start hides that it's full" {
  set_time_limit(5m)
  play(() => {
    office = staffed()
    id = ask(office.lee, cutoff: hour(168), is_blind: true)
    say(office.ann, id, 30)
    authors = ["Di", "Ed", "Flo", "Gus"].map(name => invited(name).0)
    for author in authors {
      say(author, id, 50)
      post_often(author, id, 250)
    }

    wait(24h)
    for author in authors { post_often(author, id, 250) }
    expect post(office.ann, id, "May I?") fails e and e.message == is_full
    expect post(office.cy, id, "May I?") fails e
      and e.message == "Give your first number before you join the argument."

    say(office.bo, id, 50)
    revise(office.ann, id, 70, crediting: 2_000)
    settle(office.lee, id, :yes)
    expect post(office.cy, id, "Well done.") fails e and e.message == is_full

    for is_restarted in [false, true] {
      if is_restarted {
        kill()
        start([])
      }

      expect room_of(office.cy, id).ranking.map(it => (it.number, it.net)) == [(2_000, 40)]
      expect office.cy.send(Server.board.get()).settled[0].best_post?.net == 40
      expect office.cy.send(Server.board.archive())[0].best_post?.net == 40
      expect office.cy.send(Server.standings.get(:year)).best_posts.map(it => it.net) == [40]
    }
  })
}
