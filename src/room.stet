// All that a question's screen shows.
import server/backend { Now, User }
import ../share/terms { Percent, Wording }
import ./access { Viewer }
import ./account
import ./path { Path }
import ./question { Question }
import ./state { Post, State }

pub data QuestionPage {
  key id: Text,
  wording: Wording,
  asker: Text,
  asked_at: Moment,
  cutoff: Moment,
  is_open: Bool,
  room: Room,
}

// The numbers and the argument.
pub data Room { forecasters: List<Forecaster>, median: Int?, posts: List<ShownPost> }

pub data Forecaster {
  key id: Text,
  name: Text,
  is_me: Bool,
  began_at: Moment,
  first: Percent,
  last: Percent,
}

pub data ShownPost {
  key number: Int,
  author_id: Text,
  author: Text,
  author_percent: Percent?,  // their number when they wrote it
  text: Text,
  reply_to: Int?,
  at: Moment,
  is_late: Bool,  // written after the cutoff
}

export query get(user: User, now: Now, db: State, id: Text) -> QuestionPage {
  question = access.question(db, id)
  QuestionPage {
    id,
    wording: question.wording,
    asker: account.name_of(db, question.asker_id),
    asked_at: question.asked_at,
    cutoff: question.cutoff,
    is_open: question.is_open(now),
    room: show_room(db, question, access.viewer_for(user.id, id)),
  }
}

fn show_room(db: State, question: Question, viewer: Viewer) -> Room {
  paths = viewer.paths(db)
  Room {
    forecasters: paths.map(it => show_path(db, viewer, it)),
    median: path.median(paths.map(it => it.last())),
    posts: viewer.posts(db).map(it => show_post(db, question, paths, it)),
  }
}

fn show_path(db: State, viewer: Viewer, saved: Path) -> Forecaster {
  Forecaster {
    id: saved.forecaster_id,
    name: account.name_of(db, saved.forecaster_id),
    is_me: saved.forecaster_id == viewer.user_id,
    began_at: saved.began_at,
    first: saved.first,
    last: saved.last(),
  }
}

fn show_post(db: State, question: Question, paths: [Path], saved: Post) -> ShownPost {
  authors_path = paths.first_where(it => it.forecaster_id == saved.author_id)
  ShownPost {
    number: saved.number,
    author_id: saved.author_id,
    author: account.name_of(db, saved.author_id),
    author_percent: authors_path?.percent_at(saved.at),
    text: saved.text,
    reply_to: saved.reply_to,
    at: saved.at,
    is_late: saved.at >= question.cutoff,
  }
}
