// What a question's screen has to be sent, which room.stet claims that it is.
part of room

spec fn shows_debate(room: Room, debate: Debate) -> Bool {
  room.truth == credit.truth_of(debate.question)
    and room.known_at == credit.known_at_of(debate.question)
    and room.forecasters.size == debate.paths.size
    and (every i, forecaster in room.forecasters {
      shows_path(forecaster, debate.paths[i], debate.question)
    })
    and room.posts.size == debate.posts.size
    and (every i, post in room.posts { shows_post(post, debate.posts[i], debate) })
    and ranking.is_ranking_of(room.ranking, debate)
}

spec fn has_medians(room: Room) -> Bool {
  room.median == path.median(room.forecasters.filter_map(it => it.last_counted))
    and room.first_median
      == path.median(room.forecasters.filter(it => it.last_counted is not none).map(it => it.first))
}

spec fn shows_post(shown: ShownPost, saved: Post, debate: Debate) -> Bool {
  (shown.number, shown.author_id, shown.text) == (saved.number, saved.author_id, saved.text)
    and shown.is_late == credit.is_late(saved, debate.question)
    and shown.is_hindsight
      == (not shown.is_late
        and credit.known_at_of(debate.question) is some(known)
        and saved.at >= known)
    and are_moves_of(shown.moves, saved.number, debate)
}

// A post has as many moves as named it, and their points.
spec fn are_moves_of(shown: [ShownMove], post_number: Int, debate: Debate) -> Bool {
  moves = credit.all_moves(debate.paths)
  shown.all(it => it.post_number == post_number)
    and shown.size == moves.count(it => it.post_number == post_number)
    and if credit.truth_of(debate.question) is some(truth) {
      shown.sum(it => it.points else 0)
        == moves.sum(it => credit.points_for(post_number, it, truth))
    }
}

spec fn shows_path(shown: Forecaster, saved: Path, question: Question) -> Bool {
  (truth, known_at) = (credit.truth_of(question), credit.known_at_of(question))
  (moves, counted) = (credit.moves_of(saved), credit.counted(saved, known_at))
  shown.id == saved.forecaster_id
    and shown.first == saved.first
    and shown.last == credit.last_number(saved)
    and shown.moves.size == moves.size
    and (every i, move in shown.moves { shows_move(move, moves[i], truth) })
    and (every i, move in shown.moves {
      move.is_hindsight == credit.is_hindsight(saved, i + 1, known_at)
    })
    and shown.last_counted == counted.map(it => credit.last_number(it))
    and if truth is some(known) {
      shown.net == counted.map(it => credit.net_gain(it, known)) and credits_add_up(shown, known)
    } else {
      shown.net is none and shown.hindsight_net is none
    }
}

// The brief's promise, in the very figures that the page is sent. The points that count reach the
// last number that counts, and with the hindsight points they reach the very last.
spec fn credits_add_up(shown: Forecaster, truth: Int) -> Bool {
  counted = shown.moves.sum(it => if it.is_hindsight { 0 } else { it.points else 0 })
  hindsight = shown.moves.sum(it => if it.is_hindsight { it.points else 0 } else { 0 })
  (shown.net else 0) == counted
    and shown.hindsight_net == hindsight
    and counted == credit.gain(shown.first, shown.last_counted else shown.first, truth)
    and counted + hindsight == credit.gain(shown.first, shown.last, truth)
}

spec fn shows_move(shown: ShownMove, move: Move, truth: Int?) -> Bool {
  (shown.post_number, shown.from, shown.to, shown.at)
      == (move.post_number, move.from, move.to, move.at)
    and if truth is some(known) {
      shown.points == credit.points(move, known)
    } else {
      shown.points is none
    }
}

proof fn filtering_finds_moves(
  shown: [ShownMove],
  moves: [Move],
  post_number: Int,
  debate: Debate,
) {
  require is_permutation(moves, credit.all_moves(debate.paths)), shown.size == moves.size
  require every i, move in shown { shows_move(move, moves[i], credit.truth_of(debate.question)) }

  claim are_moves_of(shown.filter(it => it.post_number == post_number), post_number, debate)

  prove shown.count(it => it.post_number == post_number)
    == moves.count(it => it.post_number == post_number)

  if credit.truth_of(debate.question) is some(truth) {
    prove shown.sum(it => if it.post_number == post_number { it.points else 0 } else { 0 })
      == moves.sum(it => credit.points_for(post_number, it, truth))
    filter_sum(shown, it => it.post_number == post_number, it => it.points else 0)
  }
}
