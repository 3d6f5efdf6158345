// What a question's screen has to be sent, which room.stet claims that it is.
part of room

spec fn shows_debate(room: Room, debate: Debate) -> Bool {
  truth = credit.truth_of(debate.question)
  room.truth == truth
    and room.forecasters.size == debate.paths.size
    and (every i, forecaster in room.forecasters { shows_path(forecaster, debate.paths[i], truth) })
    and room.posts.size == debate.posts.size
    and (every i, post in room.posts { shows_post(post, debate.posts[i], debate) })
    and ranking.is_ranking_of(room.ranking, debate)
}

spec fn has_medians(room: Room) -> Bool {
  room.median == path.median(room.forecasters.map(it => it.last))
    and room.first_median == path.median(room.forecasters.map(it => it.first))
}

spec fn shows_post(shown: ShownPost, saved: Post, debate: Debate) -> Bool {
  (shown.number, shown.author_id, shown.text) == (saved.number, saved.author_id, saved.text)
    and shown.is_late == credit.is_late(saved, debate.question)
    and are_moves_of(shown.moves, saved.number, debate)
}

// A post has as many moves as named it, and their points.
spec fn are_moves_of(shown: [ShownMove], post_number: Int, debate: Debate) -> Bool {
  moves = credit.all_moves(debate.paths)
  shown.all(it => it.post_number == post_number)
    and shown.size == moves.count(it => it.post_number == post_number)
    and if credit.truth_of(debate.question) is some(truth) {
      shown.sum(it => it.points else 0)
        == moves.sum(it => credit.points_for(post_number, it, truth))
    }
}

spec fn shows_path(shown: Forecaster, saved: Path, truth: Int?) -> Bool {
  moves = credit.moves_of(saved)
  shown.id == saved.forecaster_id
    and shown.first == saved.first
    and shown.last == credit.last_number(saved)
    and shown.moves.size == moves.size
    and (every i, move in shown.moves { shows_move(move, moves[i], truth) })
    and if truth is some(known) {
      shown.net == credit.net_gain(saved, known)
    } else {
      shown.net is none
    }
}

spec fn shows_move(shown: ShownMove, move: Move, truth: Int?) -> Bool {
  (shown.post_number, shown.from, shown.to, shown.at)
      == (move.post_number, move.from, move.to, move.at)
    and if truth is some(known) {
      shown.points == credit.points(move, known)
    } else {
      shown.points is none
    }
}

proof fn filtering_finds_moves(
  shown: [ShownMove],
  moves: [Move],
  post_number: Int,
  debate: Debate,
) {
  require is_permutation(moves, credit.all_moves(debate.paths)), shown.size == moves.size
  require every i, move in shown { shows_move(move, moves[i], credit.truth_of(debate.question)) }

  claim are_moves_of(shown.filter(it => it.post_number == post_number), post_number, debate)

  prove shown.count(it => it.post_number == post_number)
    == moves.count(it => it.post_number == post_number)

  if credit.truth_of(debate.question) is some(truth) {
    prove shown.sum(it => if it.post_number == post_number { it.points else 0 } else { 0 })
      == moves.sum(it => credit.points_for(post_number, it, truth))
    filter_sum(shown, it => it.post_number == post_number, it => it.points else 0)
  }
}
