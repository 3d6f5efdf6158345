// Posts in order of merit, as the page shows them.
import ../share/excerpts { excerpt }
import ./account
import ./debate { Debate }
import ./scoring
import ./state { State }

// `net` is `toward` less `away`, and decides its place.
pub data RankedPost {
  question_id: Text,
  question: Text,
  number: Int,
  author_id: Text,
  author: Text,
  excerpt: Text,
  place: Int,
  toward: Int,
  away: Int,
  net: Int,
}

// The posts that moved someone on this question, best first.
pub fn of_posts(db: State, debate: Debate) -> List<RankedPost> {
  scores = debate.ranking()
  nets = scores.map(score => score.tally.net())
  scores.map(score => {
    post = debate.post(score.post_number)
    RankedPost {
      question_id: debate.id,
      question: debate.question.wording.title,
      number: post.number,
      author_id: post.author_id,
      author: account.name_of(db, post.author_id),
      excerpt: excerpt(post.text, 140),
      place: scoring.place(score.tally.net(), nets),
      toward: score.tally.toward,
      away: score.tally.away,
      net: score.tally.net(),
    }
  })
}
