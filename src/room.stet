// All that a question's screen shows.
import server/backend { Now, User }
import ../share/terms { Percent, Wording }
import ./access { Viewer }
import ./account
import ./path { Path }
import ./state { State }

pub data QuestionPage {
  key id: Text,
  wording: Wording,
  asker: Text,
  asked_at: Moment,
  cutoff: Moment,
  is_open: Bool,
  room: Room,
}

// The numbers and the argument.
pub data Room { forecasters: List<Forecaster>, median: Int? }

pub data Forecaster {
  key id: Text,
  name: Text,
  is_me: Bool,
  began_at: Moment,
  first: Percent,
  last: Percent,
}

export query get(user: User, now: Now, db: State, id: Text) -> QuestionPage {
  question = access.question(db, id)
  QuestionPage {
    id,
    wording: question.wording,
    asker: account.name_of(db, question.asker_id),
    asked_at: question.asked_at,
    cutoff: question.cutoff,
    is_open: question.is_open(now),
    room: show_room(db, access.viewer_for(user.id, id)),
  }
}

fn show_room(db: State, viewer: Viewer) -> Room {
  paths = viewer.paths(db)
  Room {
    forecasters: paths.map(it => show_path(db, viewer, it)),
    median: path.median(paths.map(it => it.last())),
  }
}

fn show_path(db: State, viewer: Viewer, saved: Path) -> Forecaster {
  Forecaster {
    id: saved.forecaster_id,
    name: account.name_of(db, saved.forecaster_id),
    is_me: saved.forecaster_id == viewer.user_id,
    began_at: saved.began_at,
    first: saved.first,
    last: saved.last(),
  }
}
