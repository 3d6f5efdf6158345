// The rules that every change to the saved data has to follow, which `State.rules` enforces. They
// look only at the rows that changed.
import server/members { Members }
import server/private_rows { Private }
import ./names
import ./path { Revision }
import ./question { Question }
import ./roles { Role }
import ./state { State }

pub data Change { before: read State, after: read State, user_id: Text, role: Int, now: Moment }

fn Change.is_by_lead(self) -> Bool { @role >= Role.lead.rank() }

// This doesn't call `Question.is_open`, so that a slip there can't change the rules too.
fn Change.is_open(self, question: Question?) -> Bool {
  asked = question else return false
  @now < asked.cutoff and not asked.is_closed_by_lead and asked.verdicts.is_empty()
}

// The rules may read every row, since they show none of it.
fn inside<T: Copy + Owned>(row: Private<T>?) -> T? {
  stored = try row
  copy stored.read(private_rows.read_as(stored.owner))
}

pub fn Change.names_are_own(self) -> Bool {
  @is_by_lead() or @after.names.all_changes(@before.names, (id, _, _) => id == @user_id)
}

// A lead names the people whom they invite. `members` is the accounts as the change leaves them.
pub fn Change.members_keep_names(self, members: Members) -> Bool {
  @after.names.all_changes(@before.names, (id, _, name) => {
    member = members.get(id) else return true
    name is not none and (id == @user_id or member.invited)
  })
}

// A new name has a letter or a digit, doesn't force the direction of text, and doesn't read like a
// colleague's. One that's already saved stays, even if it would be refused now.
pub fn Change.new_names_identify_people(self) -> Bool {
  @after.names.all_changes(@before.names, (id, was, new) => {
    name = new else return true
    was == name
      or (names.has_letter_or_digit(name)
        and not names.forces_direction(name)
        and not names.is_taken(@after, id, name))
  })
}

// ## Questions

// Not even a lead can remove one.
pub fn Change.questions_are_leads(self) -> Bool {
  @after.questions.all_changes(@before.questions, (_, _, new) => @is_by_lead() and new is not none)
}

pub fn Change.askers_are_own(self) -> Bool {
  @after.questions.all_new_values(@before.questions, it => it.asker_id, id => id == @user_id)
}

// A lead who could lift a blind start could read the hidden numbers.
pub fn Change.blind_starts_hold(self) -> Bool {
  @after.questions.all_changes(@before.questions, (_, was, new) => match (was, new) {
    (some(earlier), some(question)) =>
      question.is_blind == earlier.is_blind and question.asker_id == earlier.asker_id
    else => true
  })
}

// Nor is one set in the past, where it would make late numbers of those that were in time.
pub fn Change.cutoffs_hold(self) -> Bool {
  @after.questions.all_changes(
    @before.questions,
    (_, was, new) => match (was?.cutoff, new?.cutoff) {
      (_, none) => true
      (none, some(cutoff)) => @now <= cutoff
      (some(earlier), some(cutoff)) => cutoff == earlier or (@now < earlier and @now <= cutoff)
    },
  )
}

pub fn Change.closed_questions_hold(self) -> Bool {
  @after.questions.all_changes(@before.questions, (_, was, new) => match (was, new) {
    (some(earlier), some(question)) if not @is_open(was) => question.cutoff == earlier.cutoff
      and question.wording == earlier.wording
      and question.is_closed_by_lead == earlier.is_closed_by_lead
    else => true
  })
}

pub fn Change.wordings_hold(self) -> Bool {
  @after.questions.all_changes(@before.questions, (id, was, new) => {
    was is none or was?.wording == new?.wording or @before.paths.count_under(id) == 0
  })
}

// A correction is a further verdict, which has the lead's name and the time of the change.
pub fn Change.verdicts_only_grow(self) -> Bool {
  @after.questions.all_changes(@before.questions, (_, was, new) => {
    question = new else return true
    earlier = was else return question.verdicts.is_empty()
    question.verdicts == earlier.verdicts
      or (question.verdicts.last() is some(newest)
        and newest.lead_id == @user_id
        and newest.at == @now
        and question.verdicts == earlier.verdicts + [copy newest])
  })
}

// Only a new record needs looking at, since the earlier ones can't change.
pub fn Change.known_times_are_possible(self) -> Bool {
  @after.questions.all_changes(@before.questions, (_, was, new) => {
    question = new else return true
    newest = question.verdicts.last() else return true
    time = newest.known_at else return true
    was?.verdicts.size == question.verdicts.size
      or (newest.outcome != :called_off and question.asked_at <= time <= @now)
  })
}

// ## Posts

// A post also has the time of the change, and is filed under its own question and number.
pub fn Change.posts_are_own(self) -> Bool {
  @after.posts.all_changes(@before.posts, ((question_id, number), _, row) => {
    post = inside(row) else return true
    post.author_id == @user_id
      and post.at == @now
      and post.number == number
      and row?.owner == question_id
  })
}

pub fn Change.posts_are_marked(self) -> Bool {
  @after.posts.all_changes(@before.posts, ((question_id, _), _, row) => {
    post = inside(row) else return true
    post.was_in_time == @is_open(@after.questions.get(question_id))
  })
}

pub fn Change.posts_are_fixed(self) -> Bool { @after.posts.all_old_rows(@before.posts, _ => false) }

// A request holds a whole thread in memory. A thread gains one post at a time, and one that was
// saved past a limit only stops growing.
pub fn Change.threads_are_limited(self) -> Bool {
  @after.posts.all_changes(@before.posts, ((question_id, number), _, row) => {
    post = inside(row) else return true
    reader = private_rows.read_as(question_id)
    own = @before.posts.keys_in(:under(question_id)).count(key => {
      @before.posts.read(key, earlier => earlier.read(reader)?.author_id == post.author_id) == true
    })

    number == @before.posts.count_under(question_id) + 1 and number <= 2_000 and own < 500
  })
}

// ## Numbers

pub fn Change.paths_are_own(self) -> Bool {
  @after.paths.all_changes(@before.paths, ((question_id, forecaster_id), _, row) => {
    forecaster_id == @user_id
      and (row is none or (row?.owner == question_id and inside(row)?.forecaster_id == @user_id))
  })
}

pub fn Change.paths_are_in_time(self) -> Bool {
  @after.paths.all_changes(@before.paths, ((question_id, _), _, _) => {
    @is_open(@after.questions.get(question_id))
  })
}

// A path begins with one number and gains one revision at a time, each with the time of its change.
pub fn Change.paths_only_grow(self) -> Bool {
  @after.paths.all_changes(@before.paths, (_, was, new) => match (inside(was), inside(new)) {
    (none, some(path)) => path.began_at == @now and path.revisions.is_empty()
    (some(earlier), some(path)) => path.first == earlier.first
      and path.began_at == earlier.began_at
      and path.revisions.last() is some(newest)
      and newest.at == @now
      and path.revisions == earlier.revisions + [copy newest]
    (_, none) => false
  })
}

fn holds_for_each_post(revision: Revision, holds: fn(Int) -> Bool) -> Bool {
  second = revision.second_post_number else return holds(revision.post_number)
  holds(revision.post_number) and holds(second)
}

// Only the newest revision needs looking at, since the earlier ones can't change.
pub fn Change.revisions_credit_colleagues(self) -> Bool {
  @after.paths.all_changes(@before.paths, ((question_id, forecaster_id), _, row) => {
    path = inside(row) else return true
    newest = path.revisions.last() else return true
    holds_for_each_post(newest, number => {
      post = inside(@before.posts.get((question_id, number))) else return false
      post.author_id != forecaster_id
    })
  })
}

pub fn Change.revisions_credit_timely_posts(self) -> Bool {
  @after.paths.all_changes(@before.paths, ((question_id, _), _, row) => {
    path = inside(row) else return true
    newest = path.revisions.last() else return true
    question = @after.questions.get(question_id) else return false
    holds_for_each_post(newest, number => {
      post = inside(@before.posts.get((question_id, number))) else return false
      post.was_in_time else (post.at < question.cutoff)
    })
  })
}

pub fn Change.revisions_name_different_posts(self) -> Bool {
  @after.paths.all_changes(@before.paths, (_, _, row) => {
    newest = copy inside(row)?.revisions.last() else return true
    newest.second_post_number != newest.post_number
  })
}

// Otherwise a post could be ranked as having moved someone who stood still. This doesn't call
// `Path.last`, as `revise` does, so that a slip there can't change the rule too.
pub fn Change.revisions_change_numbers(self) -> Bool {
  @after.paths.all_changes(@before.paths, (_, _, row) => {
    path = inside(row) else return true
    newest = path.revisions.last() else return true
    count = path.revisions.size
    from = if count == 1 { path.first } else { path.revisions[count - 2].percent }
    (newest.percent - from).abs() >= (if newest.second_post_number is none { 1 } else { 2 })
  })
}

// A total that was saved before there was a limit may be past it, and can then only come back.
pub fn Change.totals_are_limited(self) -> Bool {
  @after.paths.all_changes(@before.paths, (_, was, new) => {
    (some(earlier), some(path)) = (inside(was), inside(new)) else return true
    newest = path.revisions.last() else return true
    holds_for_each_post(
      newest,
      named => path.total_for(named).abs() <= max(100, earlier.total_for(named).abs()),
    )
  })
}
