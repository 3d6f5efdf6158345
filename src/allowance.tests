import calls { Edit, Seen }
import tasks
import test_tabs
import server/scenarios { Reply, anonymous, checkpoint, kill, start, wait }
import ../share/terms { Percent }
import ./account
import ./forecasts
import ./main { play }
import ./office {
  Office, ask, hour, invited, mailed_code, post, room_of, say, signed_in, snow, staffed,
  still_invited,
}
import ./people
import ./posts
import ./questions
import ./reset

with scenarios

const is_used_up =
  "You've saved 500 changes today, which is the most for one day. You can go on after midnight UTC."

// Each call that someone could go on making, and that adds to what's saved.
type Repeatable = posting | revising | asking | correcting | inviting

// Has Lee make that call, which he has made `count` times before. He posts in both threads by
// turns, so as not to reach a thread's own limit.
fn repeat(office: Office, kind: Repeatable, count: Int, open: Text, settled: Text) -> Reply {
  lee = office.lee
  match kind {
    :posting =>
      lee.post_call(Server.posts.add(if count % 2 == 0 { open } else { settled }, none, "Colder."))
    :revising => lee.post_call(Server.forecasts.revise(open, Seen.of(count), 1, Percent(count % 2)))
    :asking => lee.post_call(Server.questions.ask(snow, hour(99), false))
    :correcting =>
      lee.post_call(Server.questions.settle(settled, Seen.of(count), :yes, "{count} mm"))
    :inviting =>
      lee.post_call(Server.people.invite("Guest {count}", "guest{count}@example.com", :forecaster))
  }
}

// The busiest shift that we can imagine has a save every minute and a half, for twelve hours.
test "one person can save 500 changes a day, of any mix of kinds, and no more" {
  set_time_limit(5m)
  play(() => {
    office = staffed()
    (open, settled) = (ask(office.lee, cutoff: hour(99)), ask(office.lee))
    say(office.lee, open, 50)
    _ = post(office.bo, open, "Wetter.")
    wait(24h)

    kinds = each(Repeatable.all.map(kind => List.filled(1, kind)) + [copy Repeatable.all])
    for turn in 0..500 {
      expect repeat(office, kinds[turn % kinds.size], turn / kinds.size, open, settled).status()
        == 200
    }

    kill()
    start([])
    for kind in kinds {
      expect repeat(office, kind, 500 / kinds.size, open, settled).contains("the most for one day")
    }

    // He can still sign in and read, nobody else is held up, and tomorrow is a new day.
    expect room_of(signed_in("Lee"), open).forecasters.size == 1
    _ = post(office.ann, open, "Slow down.")
    wait(15h)
    for kind in kinds {
      expect repeat(office, kind, 500 / kinds.size, open, settled).status() == 200
    }
  })
}

test "a post that's over the limit is explained, and what was typed stays" with test_tabs {
  play(() => {
    office = staffed()
    id = ask(office.lee)
    for _ in 0..500 { _ = post(office.bo, id, "Colder.") }
    other = ask(office.lee, title: "Fog?")
    tab = office.bo.open_tab("/questions/{other}")
    tab.type("Make your case", "One more thing.")
    tab.click("Post")
    expect tab.is_visible(is_used_up)
    expect tab.value("Make your case") == "One more thing."
      and tab.count(test_tabs.css(".post")) == 0
  })
}

test "of several posts that race for the last of a day's allowance, just one is saved" {
  play(() => {
    office = staffed()
    id = ask(office.lee)
    for _ in 0..499 { _ = post(office.bo, id, "Colder.") }
    other = ask(office.lee, title: "Fog?")
    statuses =
      tasks.map_index(3, _ => office.bo.post_call(Server.posts.add(other, none, "Me!")).status())
    expect statuses.sorted() == [200, 409, 409]
  })
}

test "repeating an invitation counts, and one that's refused sends no mail and ends no link" {
  set_time_limit(5m)
  play(() => {
    lee = staffed().lee
    (inviting, began) = (Server.people.invite("Eve", "eve@example.com", :forecaster), checkpoint())
    var code = ""
    for _ in 0..500 {
      since = checkpoint()
      lee.send(inviting)
      code = mailed_code("eve", since)
    }

    expect lee.send(inviting) fails e and e.message.contains("the most for one day")
    expect ask(lee) fails e and e.message.contains("the most for one day")
    wait(1h)
    expect began.outgoing_calls("MAIL eve@example.com").size == 500
    anonymous().send(Server.reset.set_password(code, "a-password"))
    expect signed_in("eve").send(Server.account.me()).name == "Eve"

    wait(14h)
    lee.send(Server.people.invite("Flo", "flo@example.com", :forecaster))
  })
}

test "a first invitation counts once, and what changes no name is free at the limit" {
  play(() => {
    ((lee, _), (_, cy_id)) = (invited("Lee", :lead), invited("Cy"))
    (id, (eve_id, _)) = (ask(lee), still_invited("Eve"))
    wait(24h)
    for _ in 0..499 { _ = post(lee, id, "Colder.") }
    lee.send(Server.people.invite("Flo", "flo@example.com", :forecaster))

    expect lee.send(Server.people.withdraw(eve_id)) fails e and e.message == is_used_up
    expect lee.send(Server.account.rename(Edit.of("Lee", "Leena"))) fails e
      and e.message == is_used_up
    expect lee.send(Server.account.rename(Edit.of("Lee", "Lee"))) == "Lee"
    lee.send(Server.people.set_disabled(cy_id, true))
    lee.send(Server.people.set_disabled(cy_id, false))
    expect lee.send(Server.people.list()).map(it => it.name).sorted()
      == ["Admin", "Cy", "Eve", "Flo", "Lee"]
  })
}
