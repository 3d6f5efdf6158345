import test_tabs { css, open_tab }
import server/scenarios { anonymous, becomes_true, checkpoint, wait }
import ./main { play }
import ./office { ask, invited, post, room_of, sign_in_by_form, signed_in }
import ./people

test "a visitor can only sign in, and is told how to get an account" with scenarios, test_tabs {
  play(() => {
    tab = open_tab("/")
    expect tab.texts(css("button")) == ["Sign in"]
    expect tab.is_visible("New here? Ask your shift lead for an invitation.")
  })
}

test "someone whose session ends signs in on the same screen, and posts what they had typed"
    with scenarios, test_tabs {
  play(() => {
    ((lee, _), (ann, ann_id)) = (invited("Lee", :lead), invited("Ann"))
    tab = ann.open_tab("/questions/{ask(lee)}")
    tab.type("Make your case", "Too warm.")
    lee.send(Server.people.set_disabled(ann_id, true))
    lee.send(Server.people.set_disabled(ann_id, false))
    expect becomes_true(1m, () => tab.is_visible("Your session has ended."))
    expect tab.texts(css("dialog button")) == ["Sign in", "Continue as a visitor", "Dismiss"]

    sign_in_by_form(tab, "Ann", "a-password")
    expect tab.value("Make your case") == "Too warm."
    tab.click("Post")
    expect tab.texts(css(".post strong, .post .prose")) == ["Ann", "Too warm."]
  })
}

test "signing in takes the right password, which its owner can change" with scenarios, test_tabs {
  play(() => {
    (_, tab) = (invited("ann"), open_tab("/"))
    sign_in_by_form(tab, "ann", "a-wrong-one")
    expect tab.is_visible("Those details don't match an account.")
    sign_in_by_form(tab, "ann", "a-password")
    tab.visit("/account")
    tab.type("Current password", "a-password")
    tab.type("New password", "another-password")
    tab.click("Change password")
    expect tab.is_visible("Your password has been changed.")
  })
}

test "a stranger who tries to join is refused, and gets no mail and no account" with scenarios {
  play(() => {
    (code, since) = (each(none, some("123456")), checkpoint())
    joining = Server.account.join("Bo", "bo@example.com", "a-password", code)
    expect anonymous().send(joining) fails e
      and e.kind is :forbidden
      and e.message == "You need an invitation to join."
    wait(1m)
    expect since.outgoing_calls("MAIL bo@example.com").is_empty()
    expect anonymous().send(Server.account.sign_in("bo@example.com", "a-password")) fails _
  })
}

test "someone changes their name, and their posts follow" with scenarios, test_tabs {
  play(() => {
    admin = signed_in("admin")
    id = ask(admin)
    _ = post(admin, id, "Thoughts?")
    tab = admin.open_tab("/account")
    tab.type("Your name", "Leena")
    tab.click("Change name")
    expect room_of(admin, id).posts[0].author == "Leena"
  })
}
