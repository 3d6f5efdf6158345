// Who may see and do what. Queries and mutations get their rows from these functions, and don't
// test the user themselves. Only leads can call an export that takes `Staff`.
import calls
import system
import server/backend { User }
import server/private_rows { Reader }
import ./debate { Debate }
import ./path { Path }
import ./question { Question }
import ./roles { Role }
import ./state { Post, State }

pub fn is_lead(user: User) -> Bool { user.role >= Role.lead.rank() }
pub fn is_admin(user: User) -> Bool { user.role >= Role.admin.rank() }

// Everyone in the office sees every question. The nearest cutoff comes first.
pub fn unsettled_ids(db: State) -> List<Text> { db.questions.all_by(it => it.unsettled).keys() }

pub fn question(db: State, id: Str) -> Question {
  db.questions.get(id) else fail calls.not_found("There's no such question.")
}

// How many people have given a number, which a blind start doesn't hide.
pub fn headcount(db: State, question_id: Str) -> Int { db.paths.count_under(question_id) }

// Someone who may read one question's numbers and posts.
pub check Viewer { reader: Reader, user_id: Text }

// Returns none for someone who still has to give their blind first number.
pub fn viewer_for(db: State, user_id: Str, now: Moment, question_id: Str) -> Viewer? {
  claim if succeeds and result is some(viewer) {
    viewer.reader.owner == question_id and viewer.user_id == user_id
  }

  claim if succeeds and db.questions.row(question_id) is some(asked) {
    (result is none)
      == (asked.is_blind
        and asked.is_open(now)
        and asked.asker_id != user_id
        and db.paths.row((question_id, user_id)) is none)
  }

  saved = question(db, question_id)
  has_begun = db.paths.has((question_id, user_id))
  if saved.is_blind and saved.is_open(now) and saved.asker_id != user_id and not has_begun {
    return none
  }

  Viewer { reader: private_rows.read_as(question_id), user_id }
}

// Returns none, as `viewer_for` does, for someone who still has to give their blind first number.
pub fn read_debate(db: State, user: User, now: Moment, id: Str) -> Debate? {
  reader = (try viewer_for(db, user.id, now, id)).reader
  paths = db.paths.all().under(id).values().filter_map(row => copy row.read(reader))
  posts = db.posts.all().under(id).values().filter_map(row => copy row.read(reader))
  Debate { id, question: question(db, id), paths: paths.sorted_by(path => path.began_at), posts }
}

// The most recently settled comes first. Nothing about them is hidden.
pub fn settled_debates(
  db: State,
  user: User,
  now: Moment,
  since: Moment = Moment.epoch(),
  limit: Int = system.no_limit,
) -> List<Debate> {
  ids = db.questions.all_by(it => it.settled).from(since).reversed().limit(limit).keys()
  ids.filter_map(id => read_debate(db, user, now, id))
}

pub fn Viewer.own_path(self, db: State) -> Path? {
  row = try db.paths.get((@reader.owner, @user_id))
  path = try row.read(@reader)
  if path.forecaster_id != @user_id { panic("a path is saved under its own forecaster's id") }
  copy path
}

pub fn Viewer.post(self, db: State, number: Int) -> Post {
  row = db.posts.get((@reader.owner, number)) else fail no_such_post()
  copy (row.read(@reader) else fail no_such_post())
}

pub fn may_credit(user_id: Str, saved: Post) -> Bool { saved.author_id != user_id }

fn no_such_post() -> calls.CallError { calls.not_found("There's no such post in this thread.") }
