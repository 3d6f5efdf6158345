// The office's first screen, and its archive of settled questions.
import server/backend { Now, User }
import ../share/terms { Outcome, Percent, Phase, Title }
import ./access
import ./debate { Debate }
import ./ranking { RankedPost }
import ./state { State }

// `unsettled` has the nearest cutoff first, and `settled` the newest outcome.
pub data Board { unsettled: List<Card>, settled: List<SettledQuestion> }

pub data Card {
  key id: Text,
  title: Title,
  phase: Phase,
  cutoff: Moment,
  headcount: Int,
  glimpse: Glimpse?,  // none until the user has given their blind first number
}

pub data Glimpse {
  numbers: List<Percent>,
  median: Int?,
  mine: Percent?,
  post_count: Int,
  posts_to_weigh: Int,  // colleagues' posts since the user last gave a number
}

pub data SettledQuestion {
  key id: Text,
  title: Title,
  outcome: Outcome,
  settled_at: Moment,
  median: Int?,
  mine: Percent?,
  best_post: RankedPost?,  // none if no post helped
}

const settled_on_board = 5

export query get(user: User, now: Now, db: State) -> Board {
  Board {
    unsettled: access.unsettled_ids(db).map(id => show_card(db, user, now, id)),
    settled: access.settled_ids(db, limit: settled_on_board)
      .map(id => show_settled(db, user, now, id)),
  }
}

export query archive(user: User, now: Now, db: State) -> List<SettledQuestion> {
  access.settled_ids(db).map(id => show_settled(db, user, now, id))
}

pub fn show_card(db: State, user: User, now: Moment, id: Str) -> Card {
  question = access.question(db, id)
  Card {
    id,
    title: question.wording.title,
    phase: question.phase(now),
    cutoff: question.cutoff,
    headcount: access.headcount(db, id),
    glimpse: access.read_debate(db, user, now, id).map(debate => show_glimpse(user, debate)),
  }
}

fn show_glimpse(user: User, debate: Debate) -> Glimpse {
  mine = debate.path_of(user.id)
  Glimpse {
    numbers: debate.paths.map(it => it.last()),
    median: debate.median(),
    mine: mine?.last(),
    post_count: debate.posts.size,
    posts_to_weigh: debate.posts.count(post => {
      mine is some(path) and post.at > path.changed_at() and access.may_credit(user.id, post)
    }),
  }
}

fn show_settled(db: State, user: User, now: Moment, id: Str) -> SettledQuestion {
  debate = access.settled_debate(db, user, now, id) else panic("it's settled")
  SettledQuestion {
    id: debate.id,
    title: debate.question.wording.title,
    outcome: debate.question.outcome() else panic("it's settled"),
    settled_at: debate.question.settled_at() else panic("it's settled"),
    median: debate.median(),
    mine: debate.path_of(user.id)?.counted(debate.question.known_at())?.last(),
    best_post: ranking.of_posts(db, debate).first_where(post => post.net > 0),
  }
}
