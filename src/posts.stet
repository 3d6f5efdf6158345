// Arguing a case.
import calls
import server/backend { Tx, User }
import server/private_rows { Private }
import ../share/terms { PostText }
import ./access
import ./rows
import ./state { Post, State }

// Posts are never removed, and a request has to hold a whole thread in memory. The second limit
// keeps one person from filling it.
const max_posts = 2_000
const max_posts_each = 500

// Returns the new post's number. A thread stays open after the cutoff, for looking back.
export mutation add(
  _: User,
  edit db: State,
  edit tx: Tx,
  question_id: Text,
  reply_to: Int?,
  text: PostText,
) -> Int {
  claim succeeds
    == ((old db).questions.row(question_id) is not none
      and not access.is_hidden(old db, tx.user_id, tx.now, question_id)
      and (old db).posts.count_in(:under(question_id)) < 2_000
      and rows.post_count_by(old db, question_id, tx.user_id) < 500
      and if reply_to is some(earlier) { rows.post(old db, question_id, earlier) is not none })
  claim if succeeds {
    rows.post(db, question_id, result) is some(saved)
      and saved.text == text
      and saved.reply_to == reply_to
  }

  // It goes at the end of the thread, in the caller's name, and no other post changes.
  claim if succeeds {
    result == (old db).posts.count_in(:under(question_id)) + 1
      and rows.post(db, question_id, result)?.author_id == tx.user_id
      and db.posts.differs_only_at(old db.posts, (question_id, result))
  }

  viewer = access.writer_for(db, tx, question_id)
    else fail calls.forbidden("Give your first number before you join the argument.")
  if reply_to is some(earlier) { _ = viewer.post(db, earlier) }

  number = db.posts.count_under(question_id) + 1
  if number > max_posts {
    fail calls.invalid(
      "This thread is full. The most for one thread is {max_posts.with_commas()} posts."
    )
  }

  if viewer.own_post_count(db) >= max_posts_each {
    fail calls.invalid(
      "You can't post here again. The most for one person in one thread is {max_posts_each} posts."
    )
  }

  was_in_time = access.question(db, question_id).is_open(tx.now)
  post = Post { number, author_id: tx.user_id, text, reply_to, at: tx.now, was_in_time }
  db.posts.insert((question_id, number), Private(question_id, post))
  number
}
