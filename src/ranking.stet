// Posts in order of merit, as the page shows them.
import ../share/excerpts { excerpt }
import ./account
import ./credit
import ./debate { Debate }
import ./scoring
import ./state { State }

// `net` is `toward` less `away`, and decides its place.
pub data RankedPost {
  question_id: Text,
  question: Text,
  number: Int,
  author_id: Text,
  author: Text,
  excerpt: Text,
  place: Int,
  toward: Int,
  away: Int,
  net: Int,
}

// The posts that have a credit that counts on this question, best first.
pub fn of_posts(db: State, debate: Debate) -> List<RankedPost> {
  claim is_ranking_of(result, debate)

  scores = debate.ranking()
  nets = scores.map(score => score.tally.net())
  scores.map(score => {
    post = debate.post(score.post_number)
    RankedPost {
      question_id: debate.id,
      question: debate.question.wording.title,
      number: post.number,
      author_id: post.author_id,
      author: account.name_of(db, post.author_id),
      excerpt: excerpt(post.text, 140),
      place: scoring.place(score.tally.net(), nets),
      toward: score.tally.toward,
      away: score.tally.away,
      net: score.tally.net(),
    }
  })
}

pub spec fn is_ranking_of(ranked: [RankedPost], debate: Debate) -> Bool {
  truth = credit.truth_of(debate.question) else return ranked.is_empty()
  counted = credit.counted_paths(debate)
  moves = credit.all_moves(counted)

  // Just the posts that were credited are listed, once each.
  are_listed = (every move in moves {
    any post in ranked { post.number == move.post_number }
  })
    and (every post in ranked {
      any move in moves { post.number == move.post_number }
    })
    and ranked.all_distinct(post => post.number)

  // Each has the points of the moves that named it, and goes to whoever wrote it.
  have_their_points = every post in ranked {
    post.toward == credit.toward(moves, post.number, truth)
      and post.away == credit.away(moves, post.number, truth)
      and post.net == post.toward - post.away
      and post.question_id == debate.id
      and any saved in debate.posts {
        saved.number == post.number and saved.author_id == post.author_id
      }
  }

  // The posts have all the points that the forecasters gained or lost, and no others.
  add_up = ranked.sum(post => post.net) == counted.sum(it => credit.net_gain(it, truth))

  are_in_order = every i in 1..ranked.size {
    ranked[i - 1].net > ranked[i].net
      or (ranked[i - 1].net == ranked[i].net and ranked[i - 1].number < ranked[i].number)
  }

  have_their_places = every post in ranked {
    post.place == 1 + ranked.count(it => it.net > post.net)
  }

  are_listed and have_their_points and add_up and are_in_order and have_their_places
}
