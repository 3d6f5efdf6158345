import test_tabs { BrowserTab, css, open_tab }
import server/scenarios {
  Checkpoint, Reply, TestClient, anonymous, as_user, becomes_true, checkpoint, last_as_reply,
}
import ./main { play }
import ./office { ask, invited, mailed_code, post, room_of, sign_in_by_form, signed_in }
import ./people

pub fn joined(name: Str) -> TestClient {
  if not anyone_may_join { return invited(name).0 }
  since = checkpoint()
  _ = post_join(name, none)
  as_user(name).with_login(post_join(name, mailed_code(name, since)))
}

fn post_join(name: Str, code: Text?) -> Reply {
  anonymous().post_call(Server.account.join(name, "{name}@example.com", "a-password", code))
}

pub fn join_by_form(tab: BrowserTab, name: Str) {
  if not anyone_may_join {
    _ = invited(name)
    return sign_in_by_form(tab, name, "a-password")
  }

  tab.click("Create an account")
  tab.type("Email", "{name}@example.com")
  tab.type("Name", name)
  tab.type("Password", "a-password")
  since = checkpoint()
  tab.click("Join")
  tab.type("Code", mailed_code(name, since))
  tab.click("Join")
}

test "a visitor can only sign in, and is told how to get an account" with scenarios, test_tabs {
  play(() => {
    tab = open_tab("/")
    expect tab.texts(css("button")) == ["Sign in"]
    expect tab.is_visible("New here? Ask your shift lead for an invitation.")
  })
}

test "someone whose session ends signs in on the same screen, and posts what they had typed"
    with scenarios, test_tabs {
  play(() => {
    ((lee, _), (ann, ann_id)) = (invited("Lee", :lead), invited("Ann"))
    tab = ann.open_tab("/questions/{ask(lee)}")
    tab.type("Make your case", "Too warm.")
    lee.send(Server.people.set_disabled(ann_id, true))
    lee.send(Server.people.set_disabled(ann_id, false))
    expect becomes_true(1m, () => tab.is_visible("Your session has ended."))
    expect tab.texts(css("dialog button")) == ["Sign in", "Continue as a visitor", "Dismiss"]

    sign_in_by_form(tab, "Ann", "a-password")
    expect tab.value("Make your case") == "Too warm."
    tab.click("Post")
    expect tab.texts(css(".post strong, .post .prose")) == ["Ann", "Too warm."]
  })
}

test "signing in takes the right password, which its owner can change" with scenarios, test_tabs {
  play(() => {
    (_, tab) = (joined("ann"), open_tab("/"))
    sign_in_by_form(tab, "ann", "a-wrong-one")
    expect tab.is_visible("Those details don't match an account.")
    sign_in_by_form(tab, "ann", "a-password")
    tab.visit("/account")
    tab.type("Current password", "a-password")
    tab.type("New password", "another-password")
    tab.click("Change password")
    expect tab.is_visible("Your password has been changed.")
  })
}

test "nobody joins without the code that was mailed to their address" with scenarios {
  play(() => {
    since = checkpoint()
    _ = post_join("ann", none)
    code = if anyone_may_join { mailed_code("ann", since) } else { "" }
    refusal = if anyone_may_join { "That code is wrong" } else { "You need an invitation" }
    expect post_join("bo", code).contains(refusal)
    expect anonymous().send(Server.account.sign_in("bo@example.com", "a-password")) fails _
  })
}

test "someone changes their name, and their posts follow" with scenarios, test_tabs {
  play(() => {
    admin = signed_in("admin")
    id = ask(admin)
    _ = post(admin, id, "Thoughts?")
    tab = admin.open_tab("/account")
    tab.type("Your name", "Leena")
    tab.click("Change name")
    expect room_of(admin, id).posts[0].author == "Leena"
  })
}
