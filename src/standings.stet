// Who has moved the office toward the truth, over all the questions that were settled in a period.
import fields
import server/backend { Now, User }
import ../share/terms { Percent, Period }
import ./access
import ./account
import ./debate { Debate }
import ./path { Path }
import ./ranking { RankedPost }
import ./scoring { Tally }
import ./state { State }

pub data Standings {
  question_count: Int,
  people: List<Standing>,
  best_posts: List<RankedPost>,
  moved_me: List<Influence>,     // the authors whose posts the user credited
  moved_by_me: List<Influence>,  // those who credited the user's posts
}

pub data Standing {
  key id: Text,
  name: Text,
  place: Int,

  // What their posts did to other people's numbers.
  toward: Int,
  away: Int,
  net: Int,

  // How their own numbers did. The Brier scores are none if they gave no number.
  question_count: Int,
  gained: Int,
  first_brier: F64?,
  last_brier: F64?,
}

pub Standing is fields.Fields

pub data Influence { key id: Text, name: Text, toward: Int, away: Int, net: Int }

// The points that one revision gave to a post's author.
data Credit { author_id: Text, forecaster_id: Text, points: Int }

// One forecaster's path on one question, and the truth that it's judged by.
data Attempt { path: Path, truth: Percent }

const best_post_count = 5

export query get(user: User, now: Now, db: State, period: Period) -> Standings {
  since = period.length.map(length => now - length) else Moment.epoch()
  debates = access.settled_debates(db, user, now, since: since)
    .filter(it => it.question.truth() is not none)
  credits = debates.flat_map(credits_in)
  Standings {
    question_count: debates.size,
    people: rank_people(db, credits, debates.flat_map(attempts_in)),
    best_posts: best_posts(db, debates),
    moved_me: influences(db, credits.filter(it => it.forecaster_id == user.id), it => it.author_id),
    moved_by_me: influences(
      db,
      credits.filter(it => it.author_id == user.id),
      it => it.forecaster_id,
    ),
  }
}

fn credits_in(debate: Debate) -> List<Credit> {
  truth = debate.question.truth() else return []
  debate.moves().map(move => Credit {
    author_id: debate.post(move.post_number).author_id,
    forecaster_id: move.forecaster_id,
    points: move.points(truth),
  })
}

fn attempts_in(debate: Debate) -> List<Attempt> {
  truth = debate.question.truth() else return []
  debate.paths.map(path => Attempt { path, truth })
}

// Adds up the credits under the person whom `whose` picks.
fn tally_by(credits: [Credit], whose: fn(Credit) -> Text) -> Map<Text, Tally> {
  var tallies = Map<Text, Tally>()
  for credit in credits {
    tallies.get_or_insert(whose(credit), Tally {}).add(credit.points)
  }

  tallies
}

// Everyone who gave a number or was credited, by the net points of their posts.
fn rank_people(db: State, credits: [Credit], attempts: [Attempt]) -> List<Standing> {
  var tallies = tally_by(credits, it => it.author_id)
  for attempt in attempts {
    _ = tallies.get_or_insert(attempt.path.forecaster_id, Tally {})
  }

  nets = tallies.map((_, tally) => tally.net())
  people = tallies.map((id, tally) => {
    own = attempts.filter(it => it.path.forecaster_id == id)
    Standing {
      id,
      name: account.name_of(db, id),
      place: scoring.place(tally.net(), nets),
      toward: tally.toward,
      away: tally.away,
      net: tally.net(),
      question_count: own.size,
      gained: own.sum(it => it.path.net(it.truth)),
      first_brier: scoring.brier(own.map(it => it.path.first - it.truth)),
      last_brier: scoring.brier(own.map(it => it.path.last() - it.truth)),
    }
  })

  people.sorted_by(person => (person.place, person.name[..]))
}

// Only posts that helped. Their places are among the whole period's.
fn best_posts(db: State, debates: [Debate]) -> List<RankedPost> {
  var posts = debates.flat_map(it => ranking.of_posts(db, it)).filter(post => post.net > 0)
  posts.sort_by(post => -post.net)
  posts.truncate(best_post_count)
  nets = posts.map(post => post.net)
  posts.map(post => RankedPost { ..post, place: scoring.place(post.net, nets) })
}

fn influences(db: State, credits: [Credit], whose: fn(Credit) -> Text) -> List<Influence> {
  found = tally_by(credits, whose).map((id, tally) => Influence {
    id,
    name: account.name_of(db, id),
    toward: tally.toward,
    away: tally.away,
    net: tally.net(),
  })

  found.sorted_by(it => (-it.net, it.name[..]))
}
