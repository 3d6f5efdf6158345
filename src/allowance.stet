// Limits how much one person can save in a day. Nothing is ever removed, so without this, one
// account could make a question too large to open, or fill the server, in seconds.
import time
import ./rows
import ./state { State }

const changes_per_day = 500

// A rule's message has to be a literal, so it can't take the number from the constant.
pub const refusal: Literal =
  "You've saved 500 changes today, which is the most for one day. You can go on after midnight UTC."

expect refusal.contains(" {changes_per_day} changes ")

// How many changes someone saved on the last day that they saved any, in UTC.
pub data Usage { day: time.Date, count: Int }

// Takes one of that person's changes for today. This is the only code that counts.
pub fn spend(edit db: State, user_id: Str, now: Moment) {
  claim rows.changes_today(db, user_id, now) == rows.changes_today(old db, user_id, now) + 1

  day = time.date(now)
  so_far = if db.usage.get(user_id) is some(last) and last.day == day { last.count } else { 0 }
  db.usage.put(user_id, Usage { day, count: so_far + 1 })
}

// This follows every change, so only one that costs even when it edits nothing, as an invitation
// does, has to call `spend` itself.
pub fn spend_if_due(before: State, edit after: State, user_id: Str, now: Moment) {
  // A change that has been counted isn't counted again.
  claim if rows.changes_today(old after, user_id, now) != rows.changes_today(before, user_id, now) {
    identical(after.usage, old after.usage)
  }

  has_spent = after.usage.get(user_id) != before.usage.get(user_id)
  if not has_spent and not is_free(before, after) { spend(edit after, user_id, now) }
}

// Signing in, and giving a role or disabling someone, touch none of these tables.
fn is_free(before: State, after: State) -> Bool {
  after.names.all_changes(before.names, (_, _, _) => false)
    and after.questions.all_changes(before.questions, (_, _, _) => false)
    and after.paths.all_changes(before.paths, (_, _, _) => false)
    and after.posts.all_changes(before.posts, (_, _, _) => false)
}

pub fn is_kept(before: State, after: State) -> Bool {
  after.usage.all_new_values(before.usage, it => it.count, count => count <= changes_per_day)
}
