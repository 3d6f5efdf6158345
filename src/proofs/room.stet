// What a question's screen has to be sent, which room.stet claims that it is.
part of room

spec fn shows_debate(room: Room, debate: Debate) -> Bool {
  room.truth == credit.truth_of(debate.question)
    and room.known_at == credit.known_at_of(debate.question)
    and room.set_aside == debate.paths.sum(it => credit.hindsight_count(it, room.known_at))
    and shows_paths(room.forecasters, debate.paths, debate.question)
    and room.posts.size == debate.posts.size
    and (every i, post in room.posts { shows_post(post, debate.posts[i], debate) })
    and (every post in room.posts { are_copies(post.moves, post.number, room.forecasters) })
    and ranking.is_ranking_of(room.ranking, debate)
}

// A post's moves are the forecasters' own, so they have the same marks of hindsight.
spec fn are_copies(shown: [ShownMove], post_number: Int, forecasters: [Forecaster]) -> Bool {
  is_permutation(
    shown,
    forecasters.flat_map(it => it.moves).filter(it => it.post_number == post_number),
  )
}

spec fn has_medians(room: Room) -> Bool {
  room.median == path.median(room.forecasters.filter_map(it => it.last_counted))
    and room.first_median
      == path.median(room.forecasters.filter(it => it.last_counted is not none).map(it => it.first))
}

spec fn shows_post(shown: ShownPost, saved: Post, debate: Debate) -> Bool {
  (shown.number, shown.author_id, shown.text) == (saved.number, saved.author_id, saved.text)
    and shown.is_late == credit.is_late(saved, debate.question)
    and shown.is_hindsight
      == (not shown.is_late
        and credit.known_at_of(debate.question) is some(known)
        and saved.at >= known)
    and are_moves_of(shown.moves, saved.number, debate)
}

// A post has as many moves as named it, and their points.
spec fn are_moves_of(shown: [ShownMove], post_number: Int, debate: Debate) -> Bool {
  moves = credit.all_moves(debate.paths)
  shown.all(it => it.post_number == post_number)
    and shown.size == moves.count(it => it.post_number == post_number)
    and if credit.truth_of(debate.question) is some(truth) {
      shown.sum(it => it.points else 0)
        == moves.sum(it => credit.points_for(post_number, it, truth))
    }
}

spec fn shows_paths(shown: [Forecaster], saved: [Path], question: Question) -> Bool {
  shown.size == saved.size
    and every i, forecaster in shown { shows_path(forecaster, saved[i], question) }
}

spec fn shows_path(shown: Forecaster, saved: Path, question: Question) -> Bool {
  (truth, known_at) = (credit.truth_of(question), credit.known_at_of(question))
  (moves, counted) = (credit.moves_of(saved), credit.counted(saved, known_at))
  shown.id == saved.forecaster_id
    and shown.first == saved.first
    and shown.last == credit.last_number(saved)
    and shown.moves.size == moves.size
    and (every i, move in shown.moves { shows_move(move, moves[i], truth) })
    and (every i, move in shown.moves {
      move.is_hindsight == (i >= credit.counted_moves_of(saved, known_at).size)
    })
    and shown.last_counted == counted.map(it => credit.last_number(it))
    and if truth is some(known) {
      shown.net == counted.map(it => credit.net_gain(it, known)) and credits_add_up(shown, known)
    } else {
      shown.net is none and shown.hindsight_net is none
    }
}

// The brief's promise, in the very figures that the page is sent. The points that count reach the
// last number that counts, and with the hindsight points they reach the very last.
spec fn credits_add_up(shown: Forecaster, truth: Int) -> Bool {
  (counted, hindsight) = (shown.moves.sum(counted_points), shown.moves.sum(hindsight_points))
  (shown.net else 0) == counted
    and shown.hindsight_net == hindsight
    and counted == credit.gain(shown.first, shown.last_counted else shown.first, truth)
    and counted + hindsight == credit.gain(shown.first, shown.last, truth)
}

spec fn counted_points(move: ShownMove) -> Int {
  if move.is_hindsight { 0 } else { move.points else 0 }
}

spec fn hindsight_points(move: ShownMove) -> Int {
  if move.is_hindsight { move.points else 0 } else { 0 }
}

spec fn shows_move(shown: ShownMove, move: Move, truth: Int?) -> Bool {
  (shown.post_number, shown.from, shown.to, shown.at, shown.ends_halfway)
      == (move.post_number, move.from, move.to, move.at, move.ends_halfway)
    and if truth is some(known) {
      shown.points == credit.points(move, known)
    } else {
      shown.points is none
    }
}

// ## Lemmas

// The moves that count lead to the last number that counts, and the rest to the very last.
proof fn both_parts_add_up(shown: [ShownMove], saved: Path, known_at: Moment?, truth: Percent) {
  spec moves = credit.moves_of(saved)
  spec size = credit.counted_moves_of(saved, known_at).size

  require shown.size == moves.size
  require every i, move in shown {
    shows_move(move, moves[i], truth) and move.is_hindsight == (i >= size)
  }

  spec count = credit.counted_revisions(saved, known_at)
  spec turning = credit.number_after(saved, count)
  claim shown.sum(counted_points) == credit.gain(saved.first, turning, truth)
  claim shown.sum(hindsight_points) == credit.gain(turning, credit.last_number(saved), truth)

  credit.counted_moves_come_first(saved, known_at)
  credit.add_up_so_far(saved, truth, count)
  credit.add_up(saved, truth)
  parts_add_up_so_far(shown, moves, size, truth, shown.size)
}

proof fn parts_add_up_so_far(
  shown: [ShownMove],
  moves: [Move],
  size: Int,
  truth: Percent,
  count: Int,
) {
  require shown.size == moves.size, 0 <= size <= shown.size, 0 <= count <= shown.size
  require every i, move in shown {
    shows_move(move, moves[i], truth) and move.is_hindsight == (i >= size)
  }

  spec counted = moves[..min(size, count)].sum(it => credit.points(it, truth))
  claim shown[..count].sum(counted_points) == counted
  claim shown[..count].sum(hindsight_points)
    == moves[..count].sum(it => credit.points(it, truth)) - counted

  if count > 0 { parts_add_up_so_far(shown, moves, size, truth, count - 1) }
}

proof fn filtering_finds_moves(
  shown: [ShownMove],
  forecasters: [Forecaster],
  post_number: Int,
  debate: Debate,
) {
  require is_permutation(shown, forecasters.flat_map(it => it.moves))
  require shows_paths(forecasters, debate.paths, debate.question)

  claim are_moves_of(shown.filter(it => it.post_number == post_number), post_number, debate)
  claim are_copies(shown.filter(it => it.post_number == post_number), post_number, forecasters)

  moves_are_gathered(forecasters, debate.paths, debate.question, post_number)
  filter_sum(shown, it => it.post_number == post_number, it => it.points else 0)
}

proof fn moves_are_gathered(
  forecasters: [Forecaster],
  paths: [Path],
  question: Question,
  post_number: Int,
) {
  require shows_paths(forecasters, paths, question)

  spec shown = forecasters.flat_map(it => it.moves)
  spec moves = credit.all_moves(paths)
  claim shown.count(it => it.post_number == post_number)
    == moves.count(it => it.post_number == post_number)
  claim if credit.truth_of(question) is some(truth) {
    shown.sum(it => if it.post_number == post_number { it.points else 0 } else { 0 })
      == moves.sum(it => credit.points_for(post_number, it, truth))
  }

  if paths.size > 0 {
    last = paths.size - 1
    moves_are_gathered(forecasters[..last], paths[..last], question, post_number)
    (own, saved) = (forecasters[last].moves, credit.moves_of(paths[last]))
    prove own.count(it => it.post_number == post_number)
      == saved.count(it => it.post_number == post_number)
    if credit.truth_of(question) is some(truth) {
      prove own.sum(it => if it.post_number == post_number { it.points else 0 } else { 0 })
        == saved.sum(it => credit.points_for(post_number, it, truth))
    }
  }
}

// So the medians of the reply's own figures are those of the paths that count.
proof fn counted_numbers_agree(forecasters: [Forecaster], paths: [Path], question: Question) {
  require shows_paths(forecasters, paths, question)

  spec counted = paths.filter_map(it => credit.counted(it, credit.known_at_of(question)))
  claim identical(forecasters.filter_map(it => it.last_counted), counted.map(it => it.last()))
  claim identical(
    forecasters.filter(it => it.last_counted is not none).map(it => it.first),
    counted.map(it => it.first),
  )

  if paths.size > 0 {
    counted_numbers_agree(forecasters[..paths.size - 1], paths[..paths.size - 1], question)
  }
}
