// Who has moved the office toward the truth, over all the questions that were settled in a period.
part proofs/standings

import fields
import server/backend { Now, User }
import ../share/terms { Percent, Period }
import ./access
import ./account
import ./credit
import ./debate { Debate }
import ./path { Path }
import ./ranking { RankedPost }
import ./scoring { Tally }
import ./state { State }

pub data Standings {
  question_count: Int,
  people: List<Standing>,
  best_posts: List<RankedPost>,
  moved_me: List<Influence>,     // the authors whose posts the user credited
  moved_by_me: List<Influence>,  // those who credited the user's posts
}

pub data Standing {
  key id: Text,
  name: Text,
  place: Int,

  // What their posts did to other people's numbers.
  toward: Int,
  away: Int,
  net: Int,

  // How their own numbers did. The Brier scores are none if they gave no number.
  question_count: Int,
  gained: Int,
  first_brier: F64?,
  last_brier: F64?,
}

pub Standing is fields.Fields

pub data Influence { key id: Text, name: Text, toward: Int, away: Int, net: Int }

// The points that one revision gave to a post's author.
data Credit { author_id: Text, forecaster_id: Text, points: Int }

// What counts of one forecaster's path on one question, and the truth that it's judged by.
data Attempt { path: Path, truth: Percent }

// What's kept of each debate once it has been read, which leaves out the text of its posts.
data Totals {
  question_count: Int = 0,
  credits: List<Credit> = [],
  attempts: List<Attempt> = [],
  best_posts: List<RankedPost> = [],
}

const best_post_count = 5

export query get(user: User, now: Now, db: State, period: Period) -> Standings {
  spec start = if period.length is some(length) { now - length } else { Moment.epoch() }
  spec debates = debates_of(db, user, now, access.settled_ids(db, since: start))
  claim succeeds and are_standings_of(result, debates, user.id)
  claim succeeds and add_up(result, user.id)

  since = period.length.map(length => now - length) else Moment.epoch()
  work_out(db, user, now, access.settled_ids(db, since: since))
}

fn work_out(db: State, user: User, now: Moment, ids: [Text]) -> Standings {
  spec debates = debates_of(db, user, now, ids)
  claim are_standings_of(result, debates, user.id)
  claim add_up(result, user.id)

  Totals { question_count, credits, attempts, best_posts } = gather(db, user, now, ids)
  proof credits_add_up(debates, user.id)
  Standings {
    question_count,
    people: rank_people(db, credits, attempts),
    best_posts,
    moved_me: influences(db, credits.filter(it => it.forecaster_id == user.id), it => it.author_id),
    moved_by_me: influences(
      db,
      credits.filter(it => it.author_id == user.id),
      it => it.forecaster_id,
    ),
  }
}

// A question that was called off adds nothing.
fn gather(db: State, user: User, now: Moment, ids: [Text]) -> Totals {
  claim are_totals_of(result, debates_of(db, user, now, ids))

  var totals = Totals {}
  for done, id in ids {
    invariant are_totals_of(totals, debates_of(db, user, now, ids[..done]))

    debate = access.settled_debate(db, user, now, id) else panic("it's settled")
    if debate.question.truth() is not none { totals.question_count += 1 }
    totals.credits.append(credits_in(debate))
    totals.attempts.append(attempts_in(debate))
    totals.best_posts = best_of(totals.best_posts + ranking.of_posts(db, debate))
  }

  totals
}

fn credits_in(debate: Debate) -> List<Credit> {
  claim is_permutation(result, credits_of(debate))

  truth = debate.question.truth() else return []
  moves = debate.counted_moves()
  credits = moves.map(move => Credit {
    author_id: debate.post(move.post_number).author_id,
    forecaster_id: move.forecaster_id,
    points: move.points(truth),
  })

  prove identical(credits, moves.map(it => credit_of(debate, it, truth)))
  proof permutation_map(
    moves,
    credit.all_moves(credit.counted_paths(debate)),
    it => credit_of(debate, it, truth),
  )
  credits
}

fn attempts_in(debate: Debate) -> List<Attempt> {
  claim identical(result, attempts_of(debate))

  truth = debate.question.truth() else return []
  known_at = debate.question.known_at()
  debate.paths.filter_map(it => Attempt { path: try it.counted(known_at), truth })
}

// Adds up the credits under the person whom `whose` picks.
fn tally_by(credits: [Credit], whose: fn(Credit) -> Text) -> Map<Text, Tally> {
  claim every id: Text {
    tally = result.get(id) else Tally {}
    is_tally_of(tally.toward, tally.away, id, credits, whose)
  }

  claim every given in credits { result.has(whose(given)) }
  claim every id, _ in result { credits.any(it => whose(it) == id) }
  claim result.values().sum(it => it.toward - it.away) == credits.sum(it => it.points)

  var tallies = Map<Text, Tally>()
  for done, given in credits {
    invariant every id: Text {
      tally = tallies.get(id) else Tally {}
      is_tally_of(tally.toward, tally.away, id, credits[..done], whose)
    }

    invariant every id, _ in tallies {
      any i in 0..done { whose(credits[i]) == id }
    }

    invariant tallies.values().sum(it => it.toward - it.away)
      == credits[..done].sum(it => it.points)

    tallies.get_or_insert(whose(given), Tally {}).add(given.points)
  }

  tallies
}

// Everyone who gave a number or was credited, with the points of their posts.
fn tally_people(credits: [Credit], attempts: [Attempt]) -> Map<Text, Tally> {
  claim are_tallies_of(result, credits, attempts)

  var tallies = tally_by(credits, it => it.author_id)
  for done, attempt in attempts {
    invariant are_tallies_of(tallies, credits, attempts[..done])

    _ = tallies.get_or_insert(attempt.path.forecaster_id, Tally {})
  }

  tallies
}

// By the net points of their posts.
fn rank_people(db: State, credits: [Credit], attempts: [Attempt]) -> List<Standing> {
  claim are_people_of(result, credits, attempts)

  tallies = tally_people(credits, attempts)
  nets = tallies.map((_, tally) => tally.net())
  people = tallies.map((id, tally) => show_standing(db, id, tally, nets, attempts))

  // Each part of the claim is shown before the sort, which keeps them all.
  prove identical(nets, people.map(it => it.net))
  prove every person in people { is_standing_of(person, credits, attempts) }
  prove every person in people { person.place == 1 + people.count(it => it.net > person.net) }
  prove people.sum(it => it.net) == credits.sum(it => it.points)
  prove people.all_distinct(it => it.id)
  prove every given in credits {
    any person in people { person.id == given.author_id }
  }

  prove every attempt in attempts {
    any person in people { person.id == attempt.path.forecaster_id }
  }

  prove every person in people {
    credits.any(it => it.author_id == person.id)
      or attempts.any(it => it.path.forecaster_id == person.id)
  }

  proof gains_add_up(people, attempts)
  people.sorted_by(person => (person.place, person.name[..]))
}

fn show_standing(db: State, id: Str, tally: Tally, nets: [Int], attempts: [Attempt]) -> Standing {
  claim result.id == id and result.toward == tally.toward and result.away == tally.away
  claim result.net == tally.toward - tally.away
  claim result.place == 1 + nets.count(it => it > result.net)
  claim has_own_record(result, attempts)

  own = attempts.filter(it => it.path.forecaster_id == id)
  Standing {
    id,
    name: account.name_of(db, id),
    place: scoring.place(tally.net(), nets),
    toward: tally.toward,
    away: tally.away,
    net: tally.net(),
    question_count: own.size,
    gained: own.sum(it => it.path.net(it.truth)),
    first_brier: scoring.brier(own.map(it => it.path.first - it.truth)),
    last_brier: scoring.brier(own.map(it => it.path.last() - it.truth)),
  }
}

// Only posts that helped, with their places among these. Those that tie keep their order.
fn best_of(ranked: [RankedPost]) -> List<RankedPost> {
  var posts = ranked.filter(post => post.net > 0)
  posts.sort_by(post => -post.net)
  posts.truncate(best_post_count)
  nets = posts.map(post => post.net)
  posts.map(post => RankedPost { ..post, place: scoring.place(post.net, nets) })
}

fn influences(db: State, credits: [Credit], whose: fn(Credit) -> Text) -> List<Influence> {
  claim are_influences_of(result, credits, whose)

  tallies = tally_by(credits, whose)
  found = tallies.map((id, tally) => Influence {
    id,
    name: account.name_of(db, id),
    toward: tally.toward,
    away: tally.away,
    net: tally.net(),
  })

  // As for the people, each part is shown before the sort.
  prove found.sum(it => it.net) == tallies.values().sum(it => it.toward - it.away)
  prove every given in credits {
    any person in found { person.id == whose(given) }
  }

  prove are_influences_of(found, credits, whose)
  found.sorted_by(it => (-it.net, it.name[..]))
}
