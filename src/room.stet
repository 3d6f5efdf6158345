// All that a question's screen shows.
part proofs/room

import server/backend { Now, User }
import ../share/forecaster { Forecaster, ShownMove }
import ../share/terms { Observation, Outcome, Percent, Phase, Wording }
import ./access
import ./account
import ./credit
import ./debate { Debate }
import ./path { Move, Path }
import ./question { Question, Verdict }
import ./ranking { RankedPost }
import ./state { Post, State }

pub data QuestionPage {
  key id: Text,
  wording: Wording,
  asker: Text,
  asked_at: Moment,
  cutoff: Moment,
  phase: Phase,
  verdicts: List<ShownVerdict>,  // The last one stands.
  headcount: Int,
  room: Room?,  // none until the user has given their blind first number
}

pub data ShownVerdict {
  outcome: Outcome,
  observation: Observation,
  lead: Text,
  at: Moment,
  known_at: Moment?,
}

// The numbers and the argument.
pub data Room {
  forecasters: List<Forecaster>,
  median: Int?,
  first_median: Int?,
  posts: List<ShownPost>,
  truth: Percent?,  // Nothing has points while this is none.
  ranking: List<RankedPost>,
  known_at: Moment?,  // Nothing is hindsight while this is none.
  set_aside: Int,     // how many numbers are hindsight
}

pub data ShownPost {
  key number: Int,
  author_id: Text,
  author: Text,
  author_percent: Percent?,  // their number when they wrote it
  is_author_percent_hindsight: Bool,
  text: Text,
  reply_to: Int?,
  at: Moment,
  is_late: Bool,       // written after the cutoff
  is_hindsight: Bool,  // written once the answer was known, and not late
  may_credit: Bool,
  moves: List<ShownMove>,  // those that were credited to it, oldest first
}

export query get(user: User, now: Now, db: State, id: Text) -> QuestionPage {
  claim succeeds == (db.questions.row(id) is not none)
  claim if succeeds {
    (result.room is none) == access.is_hidden(db, user.id, now, id)
  }

  claim if succeeds and result.room is some(room) {
    access.read_debate(db, user, now, id) is some(debate) and shows_debate(room, debate)
  }

  claim if succeeds and result.room is some(room) { has_medians(room) }

  question = access.question(db, id)
  QuestionPage {
    id,
    wording: question.wording,
    asker: account.name_of(db, question.asker_id),
    asked_at: question.asked_at,
    cutoff: question.cutoff,
    phase: question.phase(now),
    verdicts: question.verdicts.map(it => show_verdict(db, it)),
    headcount: access.headcount(db, id),
    room: access.read_debate(db, user, now, id).map(debate => show_room(db, user, debate)),
  }
}

fn show_verdict(db: State, saved: Verdict) -> ShownVerdict {
  Verdict { outcome, observation, lead_id, at, known_at } = saved
  ShownVerdict { outcome, observation, lead: account.name_of(db, lead_id), at, known_at }
}

fn show_room(db: State, user: User, debate: Debate) -> Room {
  claim shows_debate(result, debate)
  claim has_medians(result)

  forecasters = debate.paths.map(it => show_path(db, user, debate, it))
  moves = forecasters.flat_map(it => it.moves).sorted_by(move => move.at)
  prove shows_paths(forecasters, debate.paths, debate.question)
  prove every post in debate.posts {
    own = moves.filter(it => it.post_number == post.number)
    are_moves_of(own, post.number, debate) and are_copies(own, post.number, forecasters)
  } by {
    filtering_finds_moves(moves, forecasters, post.number, debate)
  }

  proof counted_numbers_agree(forecasters, debate.paths, debate.question)
  known_at = debate.question.known_at()
  Room {
    forecasters,
    median: debate.median(),
    first_median: debate.first_median(),
    posts: debate.posts.map(post => show_post(db, user, debate, moves, post)),
    truth: debate.question.truth(),
    ranking: ranking.of_posts(db, debate),
    known_at,
    set_aside: debate.paths.sum(it => it.revisions.size + 1 - it.counted_size(known_at)),
  }
}

fn show_path(db: State, user: User, debate: Debate, saved: Path) -> Forecaster {
  claim shows_path(result, saved, debate.question)

  (truth, known_at) = (debate.question.truth(), debate.question.known_at())
  counted = saved.counted(known_at)
  (moves, counted_move_count) = (saved.moves(), saved.counted_moves(known_at).size)
  shown = List.filled_by(moves.size, i => show_move(db, debate, moves[i], i >= counted_move_count))
  proof {
    if truth is some(known) { both_parts_add_up(shown, saved, known_at, known) }
  }

  Forecaster {
    id: saved.forecaster_id,
    name: account.name_of(db, saved.forecaster_id),
    is_me: saved.forecaster_id == user.id,
    began_at: saved.began_at,
    first: saved.first,
    last: saved.last(),
    last_counted: counted?.last(),
    moves: shown,
    net: if truth is some(known) { counted?.net(known) } else { none },
    hindsight_net: truth.map(
      known => path.points(counted?.last() else saved.first, saved.last(), known)
    ),
  }
}

fn show_move(db: State, debate: Debate, move: Move, is_hindsight: Bool) -> ShownMove {
  claim shows_move(result, move, credit.truth_of(debate.question))
  claim result.is_hindsight == is_hindsight

  ShownMove {
    forecaster: account.name_of(db, move.forecaster_id),
    post_number: move.post_number,
    post_author: account.name_of(db, debate.post(move.post_number).author_id),
    from: move.from,
    to: move.to,
    at: move.at,
    ends_halfway: move.ends_halfway,
    points: debate.question.truth().map(truth => move.points(truth)),
    is_hindsight,
  }
}

fn show_post(db: State, user: User, debate: Debate, moves: [ShownMove], saved: Post) -> ShownPost {
  (is_late, known_at) = (saved.is_late(debate.question), debate.question.known_at())
  authors_path = debate.path_of(saved.author_id)
  ShownPost {
    number: saved.number,
    author_id: saved.author_id,
    author: account.name_of(db, saved.author_id),
    author_percent: authors_path?.percent_at(saved.at),
    is_author_percent_hindsight: authors_path?.is_hindsight_at(saved.at, known_at) else false,
    text: saved.text,
    reply_to: saved.reply_to,
    at: saved.at,
    is_late,
    is_hindsight: not is_late and known_at is some(known) and saved.at >= known,
    may_credit: not is_late and access.may_credit(user.id, saved),
    moves: moves.filter(move => move.post_number == saved.number),
  }
}
