// The dialog in which a lead says when the answer became known, and what the outcome then says.
import test_tabs { BrowserTab, css }
import time
import server/scenarios { wait }
import ./main { play }
import ./office {
  Story, has_evening_scores, invited, morning_after, ranking_of, room_of, settle, signed_in,
  tuesday,
}
import ./room

with scenarios, test_tabs

const time_field = "When the answer became known"
const post_field = "Or when this post was written"

fn open_dialog(story: Story, zone: Str = "UTC") -> BrowserTab {
  test_tabs.open_blank_tab(browser: "desk").set_time_zone(zone)
  tab = story.office.lee.open_tab("/questions/{story.id}", browser: "desk")
  tab.click(css(".question-heading button", showing: "the outcome"))
  tab
}

fn known_times(story: Story) -> List<Moment?> {
  story.office.ann.send(Server.room.get(story.id)).verdicts.map(it => it.known_at)
}

// Browsers differ in the space that they put before AM.
fn words(tab: BrowserTab, selector: Str) -> List<Text> {
  tab.texts(css(selector)).map(text => text.replace("\u{202f}", " "))
}

test "picking a post records its exact moment, which corrections keep until it's cleared" {
  play(() => {
    story = morning_after()
    (ann, id) = (copy story.office.ann, copy story.id)
    posted_at = some(room_of(ann, id).posts[1].at)
    lee = open_dialog(story)
    expect words(lee, ".chosen-time p") == ["With no time, every number counts."]
    lee.click("It happened")
    lee.type("What was observed", "2 cm at the guage.")
    lee.type(post_field, "#2 Cy: It's snowing")
    shown = "Tue, Mar 2, 3:00:40 AM (Tue, Mar 2, 03:00:40 UTC)"
    expect words(lee, ".chosen-time p") == [copy shown]
    lee.click("Record it")
    expect words(lee, ".verdict .known")
      == ["The answer became known on {shown}. That sets 5 numbers aside as hindsight."]
    expect has_evening_scores(ann, id)

    lee.click("Correct the outcome")
    expect lee.is_checked("It happened") and lee.value("What was observed") == "2 cm at the guage."
    expect lee.value(time_field) == "2027-03-02T03:00" and lee.value(post_field) == "2"
    lee.type("What was observed", "2 cm.")
    lee.click("Record it")
    lee.click("Correct the outcome")
    lee.click("It didn't happen")
    lee.click("Record it")
    expect ranking_of(room_of(ann, id)) == [(1, -30)]
    lee.click("Correct the outcome")
    lee.click("Clear the time")
    lee.click("Record it")
    expect ranking_of(room_of(ann, id)) == [(1, -80), (2, -100)]

    lee.click("Correct the outcome")
    lee.click("Record it")
    expect lee.is_visible("That's already what the record says.")
    expect known_times(story) == [posted_at, posted_at, posted_at, none]
    expect lee.count(css(".verdict .known")) == 0
    expect words(lee, ".verdict del") == [
      "It happened. Known on {shown}. 2 cm at the guage.",
      "It happened. Known on {shown}. 2 cm.",
      "It didn't happen. Known on {shown}. 2 cm.",
    ]
  })
}

test "a typed time is corrected, and the outcome counts what each sets aside" {
  play(() => {
    lee = open_dialog(morning_after())
    lee.click("It happened")
    for (typed, count) in [
      ("03:10", "5 numbers"), ("03:11", "4 numbers"), ("03:35", "1 number"), ("05:00", "no number"),
    ] {
      lee.type(time_field, "2027-03-02T{typed}")
      lee.click("Record it")
      expect lee.has_text(css(".verdict .known"), "{typed} UTC). That sets {count} aside")
      lee.click("Correct the outcome")
    }
  })
}

test "a time can be moved within its minute, to a post and back" {
  play(() => {
    story = morning_after()
    settle(story.office.lee, story.id, :yes, known_at: tuesday(3h))
    lee = open_dialog(story)
    lee.type(post_field, "#2 Cy: It's snowing")
    lee.click("Record it")
    lee.click("Correct the outcome")
    lee.click("Clear the time")
    lee.type(time_field, "2027-03-02T03:00")
    lee.click("Record it")
    posted_at = room_of(story.di, story.id).posts[1].at
    expect known_times(story) == [some(tuesday(3h)), some(posted_at), some(tuesday(3h))]
  })
}

test "a refusal says why and keeps what was typed, and the minute of the posing is accepted" {
  play(() => {
    story = morning_after()
    lee = open_dialog(story)
    lee.type("What was observed", "2 cm.")
    for (outcome, typed, reason) in [
      (
        "It happened",
        "2027-03-01T08:59",
        "That's before the question was posed. Choose a later time.",
      ),
      ("It happened", "2027-03-02T08:01", "That's in the future. Choose an earlier time."),
      (
        "Called off",
        "2027-03-02T03:00",
        "A question that's called off has no answer. Clear the time.",
      ),
    ] {
      lee.click(outcome)
      lee.type(time_field, typed)
      lee.click("Record it")
      expect lee.is_visible(reason) and lee.is_checked(outcome)
      expect lee.value(time_field) == typed and lee.value("What was observed") == "2 cm."
      expect story.di.send(Server.room.get(story.id)).phase is :open
    }

    lee.click("It happened")
    lee.type(time_field, "2027-03-01T09:00")
    lee.click("Record it")
    expect lee.has_text(css(".verdict .known"), "That sets 10 numbers aside")
  })
}

test "a lead whom a blind start keeps out types a time in their own zone, and is offered no post" {
  play(() => {
    story = morning_after(is_blind: true)
    lee = open_dialog(story, zone: "America/Denver")
    lee.click("It happened")
    lee.type(time_field, "2027-03-01T20:00")
    shown = "Mon, Mar 1, 8:00 PM (Tue, Mar 2, 03:00 UTC)"
    expect words(lee, ".chosen-time p") == [copy shown]
    expect lee.count(css("dialog select")) == 0 and not lee.has_text(css("dialog"), "%")
    expect not lee.received_text().contains("snowing")
    lee.click("Record it")
    expect words(lee, ".verdict .known")[0].contains(shown)
    expect has_evening_scores(story.office.ann, story.id)
  })
}

test "mending a typo keeps a time from the hour that the clocks repeat" {
  play(() => {
    story = morning_after()

    // That's the second 01:30 of the night in Denver.
    repeated = time.parse("2027-11-07T08:30:00Z") else panic("it's a time")
    scenarios.move_clock(repeated + 1h - Clock.now())
    later = Story {
      ..story,
      office: office.Office { ..story.office, lee: signed_in("Lee"), ann: signed_in("Ann") },
    }

    settle(later.office.lee, story.id, :yes, known_at: repeated)
    lee = open_dialog(later, zone: "America/Denver")
    lee.type("What was observed", "2 cm.")
    lee.click("Record it")
    expect known_times(later) == [some(repeated), some(repeated)]
  })
}

test "mending a typo keeps the time that another lead has added meanwhile" {
  play(() => {
    story = morning_after()
    settle(story.office.lee, story.id, :yes)
    lee = open_dialog(story)
    lee.type("What was observed", "2 cm.")
    settle(invited("Eve", :lead).0, story.id, :yes, known_at: tuesday(3h))
    wait(5s)
    lee.click("Record it")
    expect known_times(story).size == 2
    lee.click("Record it")
    expect known_times(story) == [none, some(tuesday(3h)), some(tuesday(3h))]
  })
}

test "a lead who disagrees with a record that came in meanwhile is asked which to keep" {
  play(() => {
    story = morning_after()
    lee = open_dialog(story)
    lee.click("It happened")
    settle(invited("Eve", :lead).0, story.id, :no)
    wait(5s)
    lee.click("Record it")
    expect known_times(story).size == 1
    lee.click("Keep mine")
    lee.click("Record it")
    expect story.di.send(Server.room.get(story.id)).verdicts.map(it => it.outcome) == [:no, :yes]
  })
}

test "a correction that was canceled leaves nothing in the next one" {
  play(() => {
    story = morning_after()
    settle(story.office.lee, story.id, :yes, known_at: tuesday(3h))
    lee = open_dialog(story)
    lee.type(time_field, "2027-03-02T04:00")
    lee.click("Cancel")
    lee.click("Correct the outcome")
    expect lee.value(time_field) == "2027-03-02T03:00"
  })
}
