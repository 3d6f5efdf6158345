// The people and the steps that the scenes share.
import calls { Seen }
import server/scenarios { TestClient }
import ../share/terms { Outcome, Percent, PostText, Title, Wording }
import ./forecasts
import ./people { invited }
import ./posts
import ./questions
import ./room { Room }

// Lee is the shift lead, and the others are forecasters.
pub data Office { lee: TestClient, ann: TestClient, bo: TestClient, cy: TestClient }

pub fn staffed() -> Office {
  Office {
    lee: invited("Lee", :lead).0,
    ann: invited("Ann").0,
    bo: invited("Bo").0,
    cy: invited("Cy").0,
  }
}

pub const snow = Wording { title: "Snow by Friday?", criteria: "Any cover at the valley gauge." }

// A scene starts on a Monday, just after 09:00 UTC. This is that many hours after 09:00.
pub fn hour(count: Int) -> Moment { Moment.from_seconds(1_803_891_600) + 1h * count }

// Returns the question's id.
pub fn ask(
  lead: TestClient,
  title: Title = snow.title,
  cutoff: Moment = hour(3),
  is_blind: Bool = false,
) -> Text {
  lead.send(Server.questions.ask(Wording { ..snow, title }, cutoff, is_blind))
}

pub fn say(forecaster: TestClient, id: Str, percent: Percent) {
  wording = forecaster.send(Server.room.get(id)).wording
  forecaster.send(Server.forecasts.begin(id, Seen.of(wording), percent))
}

// Returns the post's number.
pub fn post(author: TestClient, id: Str, text: PostText) -> Int {
  author.send(Server.posts.add(id, none, text))
}

pub fn revise(
  forecaster: TestClient,
  id: Str,
  percent: Percent,
  crediting: Int,
  second: Int? = none,
) {
  mine = room_of(forecaster, id).forecasters.first_where(it => it.is_me)
  seen = Seen.of(mine?.moves.count(it => not it.ends_halfway) else 0)
  forecaster.send(Server.forecasts.revise(id, seen, crediting, percent, second_post_number: second))
}

pub fn settle(lead: TestClient, id: Str, outcome: Outcome, known_at: Moment? = none) {
  seen = Seen.of(Int(lead.send(Server.room.get(id)).verdicts.size))
  lead.send(Server.questions.settle(id, seen, outcome, "", known_at))
}

pub fn room_of(reader: TestClient, id: Str) -> Room {
  reader.send(Server.room.get(id)).room else panic("they may read it")
}

// A question that has been argued for two hours, and is still open. It has these paths:
//
//   Ann  30 → 80 (post 2, by Bo) → 55 (post 3, by Cy)
//   Bo   70 → 60 (post 1, by Ann)
//   Cy   20 → 35 (post 1, by Ann) → 30 (post 2, by Bo)
//
// Lee gives no number, and writes post 4, which moves nobody.
pub fn debated(office: Office, title: Title = snow.title, cutoff: Moment = hour(3)) -> Text {
  id = ask(office.lee, title: title, cutoff: cutoff)
  say(office.ann, id, 30)
  say(office.bo, id, 70)
  say(office.cy, id, 20)
  _ = post(office.ann, id, "The valley is too warm.")
  _ = post(office.bo, id, "Not once it starts to fall.")
  _ = post(office.cy, id, "The front is drying out.")
  _ = post(office.lee, id, "Good points all round.")
  scenarios.wait(1h)
  revise(office.ann, id, 80, crediting: 2)
  revise(office.bo, id, 60, crediting: 1)
  revise(office.cy, id, 35, crediting: 1)
  scenarios.wait(1h)
  revise(office.ann, id, 55, crediting: 3)
  revise(office.cy, id, 30, crediting: 2)
  id
}
