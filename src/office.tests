// The people and the steps that the scenes share.
//
// `Server.FILE.NAME(…)` makes the call that the page would. A client's `send` sends it and returns
// the result, or fails as it would on the page. `post_call` returns the whole reply.
import calls { Edit, Seen }
import test_tabs { BrowserTab }
import server/scenarios {
  Checkpoint, TestClient, anonymous, as_user, becomes_true, checkpoint, last_as_reply, wait,
}
import ../share/terms { Outcome, Percent, Period, PostText, Title, Wording }
import ./account { UserName }
import ./forecasts
import ./people
import ./posts
import ./questions
import ./reset
import ./roles { Role }
import ./room { Room }
import ./standings

// ## People

// Lee is the shift lead, and the others are forecasters.
pub data Office { lee: TestClient, ann: TestClient, bo: TestClient, cy: TestClient }

pub fn staffed() -> Office {
  Office {
    lee: invited("Lee", :lead).0,
    ann: invited("Ann").0,
    bo: invited("Bo").0,
    cy: invited("Cy").0,
  }
}

// Returns someone whom the admin has invited, and their account's id.
pub fn invited(name: Str, role: Role = :forecaster) -> (TestClient, Text) {
  (id, code) = still_invited(name, role: role)
  anonymous().send(Server.reset.set_password(code, "a-password"))
  (signed_in(name), id)
}

// Returns the id of someone who hasn't accepted yet, and the code in the link that they were sent.
pub fn still_invited(name: Str, role: Role = :forecaster) -> (Text, Text) {
  (admin, since) = (signed_in("admin"), checkpoint())
  admin.send(Server.people.invite(name, "{name}@example.com", role))
  (id_of(admin, name), mailed_code(name, since))
}

pub fn id_of(staff: TestClient, name: Str) -> Text {
  everyone = staff.send(Server.people.list())
  copy (everyone.first_where(it => it.email == "{name}@example.com") else panic("not listed")).id
}

// Returns the code from the newest mail to them, which starts with a link that ends in it.
pub fn mailed_code(name: Str, since: Checkpoint) -> Text {
  to_them: Text = "MAIL {name}@example.com"
  expect becomes_true(20s, () => not since.outgoing_calls(to_them).is_empty())
  line = copy last_as_reply(since.outgoing_calls(to_them)).body.lines()[0]
  Text(line.cut('#').1 else panic("it has a link"))
}

// The settings in `play` add an admin, who is `signed_in("admin")`.
pub fn signed_in(name: Str) -> TestClient {
  signing_in = Server.account.sign_in("{name}@example.com", "a-password")
  as_user(name).with_login(anonymous().post_call(signing_in))
}

pub fn sign_in_by_form(tab: BrowserTab, name: Str, password: Str) {
  tab.type("Email", "{name}@example.com")
  tab.type("Password", password)
  tab.click("Sign in")
}

pub fn rename(person: TestClient, name: UserName) {
  _ = person.send(Server.account.rename(Edit.of(person.send(Server.account.me()).name, name)))
}

// ## Time

// A scene starts on a Monday, just after 09:00 UTC. This is that many hours after 09:00.
pub fn hour(count: Int) -> Moment { Moment.from_seconds(1_803_891_600) + 1h * count }

// These are in UTC.
pub fn monday(time: Duration) -> Moment { hour(-9) + time }
pub fn tuesday(time: Duration) -> Moment { hour(15) + time }

pub fn wait_until(time: Moment) { wait(time - Clock.now()) }

// ## Steps on a question

pub const snow = Wording { title: "Snow by Friday?", criteria: "Any cover at the valley gauge." }

// Returns the question's id.
pub fn ask(
  lead: TestClient,
  title: Title = snow.title,
  cutoff: Moment = hour(3),
  is_blind: Bool = false,
) -> Text {
  lead.send(Server.questions.ask(Wording { ..snow, title }, cutoff, is_blind))
}

pub fn say(forecaster: TestClient, id: Str, percent: Percent) {
  wording = forecaster.send(Server.room.get(id)).wording
  forecaster.send(Server.forecasts.begin(id, Seen.of(wording), percent))
}

// Returns the post's number.
pub fn post(author: TestClient, id: Str, text: PostText) -> Int {
  author.send(Server.posts.add(id, none, text))
}

pub fn revise(
  forecaster: TestClient,
  id: Str,
  percent: Percent,
  crediting: Int,
  second: Int? = none,
) {
  mine = room_of(forecaster, id).forecasters.first_where(it => it.is_me)
  seen = Seen.of(mine?.revisions().size else 0)
  forecaster.send(Server.forecasts.revise(id, seen, crediting, percent, second_post_number: second))
}

pub fn settle(lead: TestClient, id: Str, outcome: Outcome, known_at: Moment? = none) {
  seen = Seen.of(Int(lead.send(Server.room.get(id)).verdicts.size))
  lead.send(Server.questions.settle(id, seen, outcome, "", known_at))
}

// ## Reading the scores

pub fn room_of(reader: TestClient, id: Str) -> Room {
  reader.send(Server.room.get(id)).room else panic("they may read it")
}

// Each ranked post's number and points.
pub fn ranking_of(room: Room) -> List<(Int, Int)> { room.ranking.map(it => (it.number, it.net)) }

// Each post's number, and where it moved someone from and to.
pub fn credits(office: Office, id: Str) -> List<(Int, Int, Int)> {
  moves = room_of(office.lee, id).posts.flat_map(it => it.moves)
  moves.map(move => (move.post_number, Int(move.from), Int(move.to)))
}

// Each person's place, points, count of questions, and first and last Brier scores.
pub fn standings_of(reader: TestClient, period: Period = :year) -> List<Text> {
  reader.send(Server.standings.get(period)).people.map(it => {
    briers = [it.first_brier, it.last_brier].map(score => score?.to_fixed(3) else "-")
    "{it.place} {it.name} {it.net} {it.question_count} {briers.join(" ")}"
  })
}

// ## Questions that have been argued

// A question that has been argued for two hours, and is still open. It has these paths:
//
//   Ann  30 → 80 (post 2, by Bo) → 55 (post 3, by Cy)
//   Bo   70 → 60 (post 1, by Ann)
//   Cy   20 → 35 (post 1, by Ann) → 30 (post 2, by Bo)
//
// Lee gives no number, and writes post 4, which moves nobody.
pub fn debated(office: Office, title: Title = snow.title, cutoff: Moment = hour(3)) -> Text {
  id = ask(office.lee, title: title, cutoff: cutoff)
  say(office.ann, id, 30)
  say(office.bo, id, 70)
  say(office.cy, id, 20)
  _ = post(office.ann, id, "The valley is too warm.")
  _ = post(office.bo, id, "Not once it starts to fall.")
  _ = post(office.cy, id, "The front is drying out.")
  _ = post(office.lee, id, "Good points all round.")
  wait(1h)
  revise(office.ann, id, 80, crediting: 2)
  revise(office.bo, id, 60, crediting: 1)
  revise(office.cy, id, 35, crediting: 1)
  wait(1h)
  revise(office.ann, id, 55, crediting: 3)
  revise(office.cy, id, 30, crediting: 2)
  id
}

pub data Story { office: Office, di: TestClient, id: Text }

// Snow starts at three on Tuesday morning. The question is still open at 03:40, with these paths:
//
//   Ann  30 → 50 (post 1) → 100 (post 2, at 03:10)
//   Bo   60 → 100 (post 2, at 03:20)
//   Cy   20 → 30 (post 1) → 80 (post 1, at 03:20)
//   Di   90 (at 03:30) → 100 (post 2, at 03:40)
pub fn snowy_night(is_blind: Bool = false) -> Story {
  (office, di) = (staffed(), invited("Di").0)
  id = ask(office.lee, cutoff: hour(48), is_blind: is_blind)
  wait_until(monday(10h))
  say(office.ann, id, 30)
  say(office.bo, id, 60)
  say(office.cy, id, 20)
  wait_until(monday(11h))
  _ = post(office.bo, id, "Cold air is pooling.")
  wait_until(monday(12h))
  revise(office.ann, id, 50, crediting: 1)
  revise(office.cy, id, 30, crediting: 1)
  wait_until(tuesday(3h + 40s))
  _ = post(office.cy, id, "It's snowing")
  wait_until(tuesday(3h + 10m))
  revise(office.ann, id, 100, crediting: 2)
  wait_until(tuesday(3h + 20m))
  revise(office.bo, id, 100, crediting: 2)
  revise(office.cy, id, 80, crediting: 1)
  wait_until(tuesday(3h + 30m))
  say(di, id, 90)
  wait_until(tuesday(3h + 40m))
  revise(di, id, 100, crediting: 2)
  Story { office, di, id }
}

// The same, once Lee is on shift.
pub fn morning_after(is_blind: Bool = false) -> Story {
  story = snowy_night(is_blind: is_blind)
  wait_until(tuesday(8h))
  story
}

// Whether the scores are those of the numbers from before the snow.
pub fn has_evening_scores(reader: TestClient, id: Str) -> Bool {
  room = room_of(reader, id)
  expect ranking_of(room) == [(1, 30)] and room.median == 50 and room.first_median == 30
  expect room.forecasters.map(it => (it.net, it.hindsight_net else 0))
    == [(some(20), 50), (some(0), 40), (some(10), 50), (none, 10)]
  standings_of(reader) == ["1 Bo 30 1 0.160 0.160", "2 Ann 0 1 0.490 0.250", "2 Cy 0 1 0.640 0.490"]
}

// Ann has given 30, Bo 60 and Cy 20. Bo has written post 1.
pub fn one_post(office: Office) -> Text {
  id = ask(office.lee, cutoff: hour(9))
  say(office.ann, id, 30)
  say(office.bo, id, 60)
  say(office.cy, id, 20)
  _ = post(office.bo, id, "The new run is colder.")
  id
}

// The same, with post 2 by Cy and post 3 by Bo.
pub fn three_posts(office: Office) -> Text {
  id = one_post(office)
  _ = post(office.cy, id, "That means snow in the valley.")
  _ = post(office.bo, id, "The next run agrees.")
  id
}

// Ann shares a move at 12:00 and another at 14:00, and the yes became known between them.
pub fn shared_twice(office: Office) -> Text {
  id = three_posts(office)
  wait_until(monday(12h))
  revise(office.ann, id, 60, crediting: 1, second: 2)
  wait_until(monday(14h))
  revise(office.ann, id, 100, crediting: 2, second: 3)
  settle(office.lee, id, :yes, known_at: monday(13h))
  id
}
