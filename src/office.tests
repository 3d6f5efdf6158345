// The people and the steps that the scenes share.
import calls { Seen }
import server/scenarios { TestClient }
import ../share/terms { Outcome, Percent, PostText, Title, Wording }
import ./forecasts
import ./people { invited }
import ./posts
import ./questions
import ./room { Room }

// Lee is the shift lead, and the others are forecasters.
pub data Office { lee: TestClient, ann: TestClient, bo: TestClient, cy: TestClient }

pub fn staffed() -> Office {
  Office {
    lee: invited("Lee", :lead).0,
    ann: invited("Ann").0,
    bo: invited("Bo").0,
    cy: invited("Cy").0,
  }
}

pub const snow = Wording { title: "Snow by Friday?", criteria: "Any cover at the valley gauge." }

// A scene starts on a Monday, just after 09:00 UTC. This is that many hours after 09:00.
pub fn hour(count: Int) -> Moment { Moment.from_seconds(1_803_891_600) + 1h * count }

// Returns the question's id.
pub fn ask(
  lead: TestClient,
  title: Title = snow.title,
  cutoff: Moment = hour(3),
  is_blind: Bool = false,
) -> Text {
  lead.send(Server.questions.ask(Wording { ..snow, title }, cutoff, is_blind))
}

pub fn say(forecaster: TestClient, id: Str, percent: Percent) {
  wording = forecaster.send(Server.room.get(id)).wording
  forecaster.send(Server.forecasts.begin(id, Seen.of(wording), percent))
}

// Returns the post's number.
pub fn post(author: TestClient, id: Str, text: PostText) -> Int {
  author.send(Server.posts.add(id, none, text))
}

pub fn revise(forecaster: TestClient, id: Str, percent: Percent, crediting: Int) {
  mine = room_of(forecaster, id).forecasters.first_where(it => it.is_me)
  forecaster.send(Server.forecasts.revise(id, Seen.of(mine?.moves.size else 0), crediting, percent))
}

pub fn settle(lead: TestClient, id: Str, outcome: Outcome) {
  seen = Seen.of(Int(lead.send(Server.room.get(id)).verdicts.size))
  lead.send(Server.questions.settle(id, seen, outcome, ""))
}

pub fn room_of(reader: TestClient, id: Str) -> Room {
  reader.send(Server.room.get(id)).room else panic("they may read it")
}
