// What the standings have to be, which standings.stet claims that they are.
part of standings

spec fn debates_of(db: State, user: User, now: Moment, ids: [Text]) -> [Debate] {
  claim every debate in result { access.is_as_saved(debate, db) and ids.has(debate.id) }

  ids.filter_map(id => access.settled_debate(db, user, now, id))
}

spec fn are_totals_of(totals: Totals, debates: [Debate]) -> Bool {
  totals.question_count == debates.count(it => credit.truth_of(it.question) is not none)
    and is_permutation(totals.credits, debates.flat_map(it => credits_of(it)))
    and identical(totals.attempts, debates.flat_map(it => attempts_of(it)))
}

spec fn are_standings_of(shown: Standings, debates: [Debate], user_id: Str) -> Bool {
  credits = debates.flat_map(it => credits_of(it))
  attempts = debates.flat_map(it => attempts_of(it))
  shown.question_count == debates.count(it => credit.truth_of(it.question) is not none)
    and are_people_of(shown.people, credits, attempts)
    and are_influences_of(
      shown.moved_me,
      credits.filter(it => it.forecaster_id == user_id),
      it => it.author_id,
    )
    and are_influences_of(
      shown.moved_by_me,
      credits.filter(it => it.author_id == user_id),
      it => it.forecaster_id,
    )
}

// The brief's promise, in the very figures that the page is sent: the authors have between them all
// that the forecasters gained, and those who moved the user have just what the user gained.
spec fn add_up(shown: Standings, user_id: Str) -> Bool {
  shown.people.sum(it => it.net) == shown.people.sum(it => it.gained)
    and every person in shown.people {
      if person.id == user_id { shown.moved_me.sum(it => it.net) == person.gained }
    }
}

spec fn credits_of(debate: Debate) -> [Credit] {
  truth = credit.truth_of(debate.question) else return []
  credit.all_moves(credit.counted_paths(debate)).map(it => credit_of(debate, it, truth))
}

// A revision's points go to whoever wrote the post that it named.
spec fn credit_of(debate: Debate, move: path.Move, truth: Int) -> Credit {
  Credit {
    author_id: debate.posts.first_where(it => it.number == move.post_number)?.author_id else "",
    forecaster_id: move.forecaster_id,
    points: credit.points(move, truth),
  }
}

spec fn attempts_of(debate: Debate) -> [Attempt] {
  truth = credit.truth_of(debate.question) else return []
  credit.counted_paths(debate).map(path => Attempt { path, truth })
}

spec fn gained_in(attempt: Attempt) -> Int { credit.net_gain(attempt.path, attempt.truth) }

spec fn are_people_of(people: [Standing], credits: [Credit], attempts: [Attempt]) -> Bool {
  // Just those who gave a number or were credited are listed, once each.
  are_listed = people.all_distinct(it => it.id)
    and (every given in credits {
      any person in people { person.id == given.author_id }
    })
    and (every attempt in attempts {
      any person in people { person.id == attempt.path.forecaster_id }
    })
    and every person in people {
      credits.any(it => it.author_id == person.id)
        or attempts.any(it => it.path.forecaster_id == person.id)
    }

  have_their_figures = every person in people { is_standing_of(person, credits, attempts) }
  lose_nothing = people.sum(it => it.net) == credits.sum(it => it.points)
    and people.sum(it => it.gained) == attempts.sum(gained_in)
  have_their_places = every person in people {
    person.place == 1 + people.count(it => it.net > person.net)
  }

  are_in_order = every i in 1..people.size { people[i - 1].place <= people[i].place }

  are_listed and have_their_figures and lose_nothing and have_their_places and are_in_order
}

spec fn is_standing_of(person: Standing, credits: [Credit], attempts: [Attempt]) -> Bool {
  is_tally_of(person.toward, person.away, person.id, credits, it => it.author_id)
    and person.net == person.toward - person.away
    and has_own_record(person, attempts)
}

spec fn has_own_record(person: Standing, attempts: [Attempt]) -> Bool {
  own = attempts.filter(it => it.path.forecaster_id == person.id)
  person.question_count == own.size and person.gained == own.sum(gained_in)
}

spec fn are_tallies_of(tallies: Map<Text, Tally>, credits: [Credit], attempts: [Attempt]) -> Bool {
  (every id: Text {
    tally = tallies.get(id) else Tally {}
    is_tally_of(tally.toward, tally.away, id, credits, it => it.author_id)
  })
    and (every given in credits { tallies.has(given.author_id) })
    and (every attempt in attempts { tallies.has(attempt.path.forecaster_id) })
    and (every id, _ in tallies {
      credits.any(it => it.author_id == id) or attempts.any(it => it.path.forecaster_id == id)
    })
    and tallies.values().sum(it => it.toward - it.away) == credits.sum(it => it.points)
}

spec fn are_influences_of(
  shown: [Influence],
  credits: [Credit],
  whose: fn(Credit) -> Text,
) -> Bool {
  shown.sum(it => it.net) == credits.sum(it => it.points)
    and shown.all_distinct(it => it.id)
    and (every given in credits {
      any person in shown { person.id == whose(given) }
    })
    and every person in shown {
      is_tally_of(person.toward, person.away, person.id, credits, whose)
        and person.net == person.toward - person.away
    }
}

spec fn is_tally_of(
  toward: Int,
  away: Int,
  id: Str,
  credits: [Credit],
  whose: fn(Credit) -> Text,
) -> Bool {
  toward == credits.sum(it => if whose(it) == id { max(0, it.points) } else { 0 })
    and away == credits.sum(it => if whose(it) == id { max(0, -it.points) } else { 0 })
}

// ## Lemmas

proof fn credits_add_up(debates: [Debate], id: Str) {
  spec credits = debates.flat_map(it => credits_of(it))
  spec attempts = debates.flat_map(it => attempts_of(it))
  claim credits.sum(it => it.points) == attempts.sum(gained_in)
  claim credits.filter(it => it.forecaster_id == id).sum(it => it.points)
    == attempts.filter(it => it.path.forecaster_id == id).sum(gained_in)

  if debates.last() is some(last) {
    credits_add_up(debates[..debates.size - 1], id)
    one_debate_adds_up(last, id)
  }
}

proof fn one_debate_adds_up(debate: Debate, id: Str) {
  claim credits_of(debate).sum(it => it.points) == attempts_of(debate).sum(gained_in)
  claim credits_of(debate).filter(it => it.forecaster_id == id).sum(it => it.points)
    == attempts_of(debate).filter(it => it.path.forecaster_id == id).sum(gained_in)

  if credit.truth_of(debate.question) is some(truth) {
    paths = credit.counted_paths(debate)
    credit.all_add_up(paths, truth)
    credit.own_add_up(paths, id, truth)
    moves = credit.all_moves(paths)
    prove credits_of(debate).sum(it => it.points) == moves.sum(it => credit.points(it, truth))
    prove attempts_of(debate).sum(gained_in) == paths.sum(it => credit.net_gain(it, truth))
    prove credits_of(debate).filter(it => it.forecaster_id == id).sum(it => it.points)
      == moves.filter(it => it.forecaster_id == id).sum(it => credit.points(it, truth))
    prove attempts_of(debate).filter(it => it.path.forecaster_id == id).sum(gained_in)
      == paths.filter(it => it.forecaster_id == id).sum(it => credit.net_gain(it, truth))
  }
}

// Each attempt is counted for just one person.
proof fn gains_add_up(people: [Standing], attempts: [Attempt]) {
  require people.all_distinct(it => it.id),
    every person in people { has_own_record(person, attempts) }
  require every attempt in attempts {
    any person in people { person.id == attempt.path.forecaster_id }
  }

  claim people.sum(it => it.gained) == attempts.sum(gained_in)

  sum_by_rows_or_columns(
    people,
    attempts,
    (person, attempt) => if attempt.path.forecaster_id == person.id {
      gained_in(attempt)
    } else {
      0
    },
    it => it.gained,
    gained_in,
  )
}
