// All that a question's screen shows.
part proofs/room

import server/backend { Now, User }
import ../share/terms { Observation, Outcome, Percent, Phase, Wording }
import ./access
import ./account
import ./credit
import ./debate { Debate }
import ./path { Move, Path }
import ./question { Verdict }
import ./ranking { RankedPost }
import ./state { Post, State }

pub data QuestionPage {
  key id: Text,
  wording: Wording,
  asker: Text,
  asked_at: Moment,
  cutoff: Moment,
  phase: Phase,
  verdicts: List<ShownVerdict>,  // The last one stands.
  headcount: Int,
  room: Room?,  // none until the user has given their blind first number
}

pub data ShownVerdict { outcome: Outcome, observation: Observation, lead: Text, at: Moment, known_at: Moment? }

// The numbers and the argument.
pub data Room {
  forecasters: List<Forecaster>,
  median: Int?,
  first_median: Int?,
  posts: List<ShownPost>,
  truth: Percent?,  // Nothing has points while this is none.
  ranking: List<RankedPost>,
}

pub data Forecaster {
  key id: Text,
  name: Text,
  is_me: Bool,
  began_at: Moment,
  first: Percent,
  last: Percent,
  moves: List<ShownMove>,
  net: Int?,  // how much closer to the truth they ended than they began
}

pub data ShownMove {
  forecaster: Text,
  post_number: Int,
  post_author: Text,
  from: Percent,
  to: Percent,
  at: Moment,
  points: Int?,
}

pub data ShownPost {
  key number: Int,
  author_id: Text,
  author: Text,
  author_percent: Percent?,  // their number when they wrote it
  text: Text,
  reply_to: Int?,
  at: Moment,
  is_late: Bool,  // written after the cutoff
  may_credit: Bool,
  moves: List<ShownMove>,  // those that were credited to it, oldest first
}

export query get(user: User, now: Now, db: State, id: Text) -> QuestionPage {
  claim succeeds == (db.questions.row(id) is not none)
  claim if succeeds {
    (result.room is none) == access.is_hidden(db, user.id, now, id)
  }

  claim if succeeds and result.room is some(room) {
    access.read_debate(db, user, now, id) is some(debate) and shows_debate(room, debate)
  }

  claim if succeeds and result.room is some(room) { has_medians(room) }

  question = access.question(db, id)
  QuestionPage {
    id,
    wording: question.wording,
    asker: account.name_of(db, question.asker_id),
    asked_at: question.asked_at,
    cutoff: question.cutoff,
    phase: question.phase(now),
    verdicts: question.verdicts.map(it => show_verdict(db, it)),
    headcount: access.headcount(db, id),
    room: access.read_debate(db, user, now, id).map(debate => show_room(db, user, debate)),
  }
}

fn show_verdict(db: State, saved: Verdict) -> ShownVerdict {
  Verdict { outcome, observation, lead_id, at, known_at } = saved
  ShownVerdict { outcome, observation, lead: account.name_of(db, lead_id), at, known_at }
}

fn show_room(db: State, user: User, debate: Debate) -> Room {
  claim shows_debate(result, debate)
  claim has_medians(result)

  in_order = debate.moves()
  moves = in_order.map(move => show_move(db, debate, move))
  prove every post in debate.posts {
    are_moves_of(moves.filter(it => it.post_number == post.number), post.number, debate)
  } by {
    filtering_finds_moves(moves, in_order, post.number, debate)
  }

  forecasters = debate.paths.map(it => show_path(db, user, debate, it))
  prove identical(forecasters.map(it => it.last), debate.paths.map(it => it.last()))
  prove identical(forecasters.map(it => it.first), debate.paths.map(it => it.first))
  Room {
    forecasters,
    median: debate.median(),
    first_median: debate.first_median(),
    posts: debate.posts.map(post => show_post(db, user, debate, moves, post)),
    truth: debate.question.truth(),
    ranking: ranking.of_posts(db, debate),
  }
}

fn show_path(db: State, user: User, debate: Debate, saved: Path) -> Forecaster {
  claim shows_path(result, saved, credit.truth_of(debate.question))

  // The brief's promise, in the very figures that the page is sent.
  claim if result.net is some(net) { result.moves.sum(it => it.points else 0) == net }

  Forecaster {
    id: saved.forecaster_id,
    name: account.name_of(db, saved.forecaster_id),
    is_me: saved.forecaster_id == user.id,
    began_at: saved.began_at,
    first: saved.first,
    last: saved.last(),
    moves: saved.moves().map(move => show_move(db, debate, move)),
    net: debate.question.truth().map(truth => saved.net(truth)),
  }
}

fn show_move(db: State, debate: Debate, move: Move) -> ShownMove {
  claim shows_move(result, move, credit.truth_of(debate.question))

  ShownMove {
    forecaster: account.name_of(db, move.forecaster_id),
    post_number: move.post_number,
    post_author: account.name_of(db, debate.post(move.post_number).author_id),
    from: move.from,
    to: move.to,
    at: move.at,
    points: debate.question.truth().map(truth => move.points(truth)),
  }
}

fn show_post(db: State, user: User, debate: Debate, moves: [ShownMove], saved: Post) -> ShownPost {
  is_late = saved.is_late(debate.question)
  ShownPost {
    number: saved.number,
    author_id: saved.author_id,
    author: account.name_of(db, saved.author_id),
    author_percent: debate.path_of(saved.author_id)?.percent_at(saved.at),
    text: saved.text,
    reply_to: saved.reply_to,
    at: saved.at,
    is_late,
    may_credit: not is_late and access.may_credit(user.id, saved),
    moves: moves.filter(move => move.post_number == saved.number),
  }
}
