// Limits how much one person can save in a day. Nothing is ever removed, so without this, one
// account could make a question too large to open, or fill the server, in seconds.
import time
import ./state { State }

const changes_per_day = 500

// How many changes someone saved on the last day that they saved any, in UTC.
pub data Usage { day: time.Date, count: Int }

// Signing in, and giving a role or disabling someone, touch none of these tables and are free.
pub fn count_change(before: State, edit after: State, user_id: Str, now: Moment) {
  is_free = after.names.all_changes(before.names, (_, _, _) => false)
    and after.questions.all_changes(before.questions, (_, _, _) => false)
    and after.paths.all_changes(before.paths, (_, _, _) => false)
    and after.posts.all_changes(before.posts, (_, _, _) => false)
  if not is_free { after.usage.put(user_id, one_more(before, user_id, now)) }
}

// For a change that may touch none of those tables, as a repeated invitation does. If it does
// touch one, it still counts once, since `count_change` starts from the count before it.
pub fn count_anyway(edit db: State, user_id: Str, now: Moment) {
  db.usage.put(user_id, one_more(db, user_id, now))
}

fn one_more(db: State, user_id: Str, now: Moment) -> Usage {
  day = time.date(now)
  so_far = if db.usage.get(user_id) is some(last) and last.day == day { last.count } else { 0 }
  Usage { day, count: so_far + 1 }
}

pub fn is_kept(before: State, after: State) -> Bool {
  after.usage.all_new_values(before.usage, it => it.count, count => count <= changes_per_day)
}
