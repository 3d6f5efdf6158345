// Who may see and do what. Queries and mutations get their rows from these functions, and don't
// test the user themselves. Only leads can call an export that takes `Staff`.
import calls
import system
import server/backend { Tx, User }
import server/private_rows { Private, Reader }
import server/store
import ./debate { Debate }
import ./path { Path }
import ./question { Question }
import ./roles { Role }
import ./rows
import ./state { Post, State }

pub fn is_lead(user: User) -> Bool { user.role >= Role.lead.rank() }
pub fn is_admin(user: User) -> Bool { user.role >= Role.admin.rank() }

// Everyone in the office sees every question. The nearest cutoff comes first.
pub fn unsettled_ids(db: State) -> List<Text> { db.questions.all_by(it => it.unsettled).keys() }

pub fn question(db: State, id: Str) -> Question {
  db.questions.get(id) else fail calls.not_found("There's no such question.")
}

// How many people have given a number, which a blind start doesn't hide.
pub fn headcount(db: State, question_id: Str) -> Int { db.paths.count_under(question_id) }

// Someone who may read one question's numbers and posts.
pub check Viewer { reader: Reader, user_id: Text }

// Whether a blind start still keeps this person from that question's numbers and posts.
pub spec fn is_hidden(db: State, user_id: Str, now: Moment, question_id: Str) -> Bool {
  db.questions.row(question_id) is some(asked)
    and asked.is_blind
    and rows.is_open(db, question_id, now)
    and db.paths.row((question_id, user_id)) is none
}

// Returns none for someone who still has to give their blind first number. Only the sign-in can
// make a User, so a query can't ask on behalf of anyone but its caller.
pub fn viewer_for(db: State, user: User, now: Moment, question_id: Str) -> Viewer? {
  claim if succeeds { is_access_of(result, db, user.id, now, question_id) }

  admit(db, user.id, now, question_id)
}

// The same for a mutation, whose Tx says who is calling.
pub fn writer_for(db: State, tx: Tx, question_id: Str) -> Viewer? {
  claim if succeeds { is_access_of(result, db, tx.user_id, tx.now, question_id) }

  admit(db, tx.user_id, tx.now, question_id)
}

spec fn is_access_of(given: Viewer?, db: State, user_id: Str, now: Moment, id: Str) -> Bool {
  (given is none) == is_hidden(db, user_id, now, id)
    and if given is some(viewer) { viewer.reader.owner == id and viewer.user_id == user_id }
}

// This takes anyone's id, so main.stet lets only the two functions above reach it.
fn admit(db: State, user_id: Str, now: Moment, question_id: Str) -> Viewer? {
  saved = question(db, question_id)
  has_begun = db.paths.has((question_id, user_id))
  if saved.is_blind and saved.is_open(now) and not has_begun { return none }

  Viewer { reader: private_rows.read_as(question_id), user_id }
}

// Returns none, as `viewer_for` does, for someone who still has to give their blind first number.
pub fn read_debate(db: State, user: User, now: Moment, id: Str) -> Debate? {
  claim succeeds == (db.questions.row(id) is not none)
  claim if succeeds { (result is none) == is_hidden(db, user.id, now, id) }
  claim if succeeds and result is some(debate) { debate.id == id and is_as_saved(debate, db) }

  reader = (try viewer_for(db, user, now, id)).reader
  paths = rows_of(db.paths, reader).sorted_by(path => path.began_at)
  Debate { id, question: question(db, id), paths, posts: rows_of(db.posts, reader) }
}

// It has the saved question, with all of that question's paths and posts, and no others.
pub spec fn is_as_saved(debate: Debate, db: State) -> Bool {
  opaque

  reader = private_rows.read_as(debate.id)
  identical(db.questions.row(debate.id), some(debate.question))
    and are_rows_of(debate.paths, db.paths, reader)
    and are_rows_of(debate.posts, db.posts, reader)
}

type ByQuestion<K: store.SavedKey, T: Copy + Owned> = store.Table<(Text, K), Private<T>>

fn rows_of<K: store.SavedKey, T: Copy + Owned + Equal>(
  table: ByQuestion<K, T>,
  reader: Reader,
) -> List<T> {
  claim are_rows_of(result, table, reader)

  rows = table.all().under(reader.owner).values()
  prove every row in rows {
    any key: (Text, K) { key.0 == reader.owner and table.row(key) == row }
  }

  rows.filter_map(row => copy row.read(reader))
}

spec fn are_rows_of<K: store.SavedKey, T: Copy + Owned + Equal>(
  items: [T],
  table: ByQuestion<K, T>,
  reader: Reader,
) -> Bool {
  items.size <= table.count_in(:under(reader.owner))
    and (every key: (Text, K) {
      if key.0 == reader.owner and table.row(key)?.read(reader) is some(item) { items.has(item) }
    })
    and every item in items {
      any key: (Text, K) {
        key.0 == reader.owner and table.row(key)?.read(reader) == item
      }
    }
}

// The most recently settled comes first. Read their debates one at a time, since together they may
// not fit in a request's memory.
pub fn settled_ids(
  db: State,
  since: Moment = Moment.epoch(),
  limit: Int = system.no_limit,
) -> List<Text> {
  claim every id in result { is_settled_since(db, id, since) }
  claim if result.size < limit {
    every id: Text {
      if is_settled_since(db, id, since) { result.has(id) }
    }
  }

  db.questions.all_by(it => it.settled).from(since).reversed().limit(limit).keys()
}

// Returns none unless that question has been settled, and then nothing about it is hidden.
pub fn settled_debate(db: State, user: User, now: Moment, id: Str) -> Debate? {
  claim (result is none) == (db.questions.row(id)?.verdicts.first() is none)
  claim if result is some(debate) { debate.id == id and is_as_saved(debate, db) }

  _ = try db.questions.get(id)?.settled_at()
  read_debate(db, user, now, id) catch _ { panic("the question was just found") }
}

// A question counts from when its outcome was first recorded.
spec fn is_settled_since(db: State, id: Str, since: Moment) -> Bool {
  db.questions.row(id)?.verdicts.first() is some(first) and first.at >= since
}

pub fn Viewer.own_path(self, db: State) -> Path? {
  row = try db.paths.get((@reader.owner, @user_id))
  path = try row.read(@reader)
  if path.forecaster_id != @user_id { panic("a path is saved under its own forecaster's id") }
  copy path
}

pub fn Viewer.post(self, db: State, number: Int) -> Post {
  row = db.posts.get((@reader.owner, number)) else fail no_such_post()
  copy (row.read(@reader) else fail no_such_post())
}

// This looks at each post where it lies, since copying a whole thread would hold up other changes.
pub fn Viewer.own_post_count(self, db: State) -> Int {
  db.posts.keys_in(:under(@reader.owner)).count(key => {
    db.posts.read(key, row => row.read(@reader)?.author_id == @user_id) == true
  })
}

pub fn may_credit(user_id: Str, saved: Post) -> Bool { saved.author_id != user_id }

fn no_such_post() -> calls.CallError { calls.not_found("There's no such post in this thread.") }
