// All that a question's screen shows.
import server/backend { Now, User }
import ../share/terms { Observation, Outcome, Percent, Phase, Wording }
import ./access { Viewer }
import ./account
import ./path { Move, Path }
import ./question { Question, Verdict }
import ./state { Post, State }

pub data QuestionPage {
  key id: Text,
  wording: Wording,
  asker: Text,
  asked_at: Moment,
  cutoff: Moment,
  phase: Phase,
  verdicts: List<ShownVerdict>,  // The last one stands.
  headcount: Int,
  room: Room?,  // none until the user has given their blind first number
}

pub data ShownVerdict { outcome: Outcome, observation: Observation, lead: Text, at: Moment }

// The numbers and the argument.
pub data Room { forecasters: List<Forecaster>, median: Int?, posts: List<ShownPost> }

pub data Forecaster {
  key id: Text,
  name: Text,
  is_me: Bool,
  began_at: Moment,
  first: Percent,
  last: Percent,
  moves: List<ShownMove>,
}

pub data ShownMove { forecaster: Text, post_number: Int, from: Percent, to: Percent, at: Moment }

pub data ShownPost {
  key number: Int,
  author_id: Text,
  author: Text,
  author_percent: Percent?,  // their number when they wrote it
  text: Text,
  reply_to: Int?,
  at: Moment,
  is_late: Bool,  // written after the cutoff
  may_credit: Bool,
  moves: List<ShownMove>,  // those that were credited to it, oldest first
}

export query get(user: User, now: Now, db: State, id: Text) -> QuestionPage {
  question = access.question(db, id)
  QuestionPage {
    id,
    wording: question.wording,
    asker: account.name_of(db, question.asker_id),
    asked_at: question.asked_at,
    cutoff: question.cutoff,
    phase: question.phase(now),
    verdicts: question.verdicts.map(it => show_verdict(db, it)),
    headcount: access.headcount(db, id),
    room: access.viewer_for(db, user.id, now, id).map(viewer => show_room(db, question, viewer)),
  }
}

fn show_verdict(db: State, saved: Verdict) -> ShownVerdict {
  Verdict { outcome, observation, lead_id, at } = saved
  ShownVerdict { outcome, observation, lead: account.name_of(db, lead_id), at }
}

fn show_room(db: State, question: Question, viewer: Viewer) -> Room {
  paths = viewer.paths(db)
  Room {
    forecasters: paths.map(it => show_path(db, viewer, it)),
    median: path.median(paths.map(it => it.last())),
    posts: viewer.posts(db).map(it => show_post(db, viewer, question, paths, it)),
  }
}

fn show_path(db: State, viewer: Viewer, saved: Path) -> Forecaster {
  Forecaster {
    id: saved.forecaster_id,
    name: account.name_of(db, saved.forecaster_id),
    is_me: saved.forecaster_id == viewer.user_id,
    began_at: saved.began_at,
    first: saved.first,
    last: saved.last(),
    moves: saved.moves().map(move => show_move(db, move)),
  }
}

fn show_move(db: State, move: Move) -> ShownMove {
  Move { forecaster_id, post_number, from, to, at } = move
  ShownMove { forecaster: account.name_of(db, forecaster_id), post_number, from, to, at }
}

fn show_post(
  db: State,
  viewer: Viewer,
  question: Question,
  paths: [Path],
  saved: Post,
) -> ShownPost {
  authors_path = paths.first_where(it => it.forecaster_id == saved.author_id)
  credited = paths.flat_map(it => it.moves()).filter(move => move.post_number == saved.number)
  ShownPost {
    number: saved.number,
    author_id: saved.author_id,
    author: account.name_of(db, saved.author_id),
    author_percent: authors_path?.percent_at(saved.at),
    text: saved.text,
    reply_to: saved.reply_to,
    at: saved.at,
    is_late: saved.at >= question.cutoff,
    may_credit: viewer.may_credit(saved),
    moves: credited.sorted_by(move => move.at).map(move => show_move(db, move)),
  }
}
