// What the server saves, and the rules that it follows. Rows are held in memory, and each change is
// synced to a log on disk before the reply is sent.
import server/members
import server/private_rows { Private }
import server/saved_state
import server/store
import ../share/terms { PostText }
import ./allowance { Usage }
import ./credit
import ./path { Path }
import ./question { Question }
import ./roles { Role }
import ./rules

// A form shows the message that follows each `where`.
pub type UserName = Text
  where not it.is_blank() and it.char_count() <= 100, "Enter a name of up to 100 characters."

// A thread's posts are numbered from 1. `reply_to` is the number of an earlier one.
pub data Post {
  number: Int,
  author_id: Text,
  text: PostText,
  reply_to: Int?,
  at: Moment,

  // Whether its question was open then. Its time can't say, since the clock may be set back and the
  // cutoff then moved. It's none in posts from the first release, which go by their time.
  was_in_time: Bool? = none,
}

pub fn Post.is_late(self, question: Question) -> Bool {
  claim result == credit.is_late(self, question)

  not (@was_in_time else (@at < question.cutoff))
}

// A question is in one of these: by its cutoff until it's settled, and then by when that was.
pub data QuestionIndexes { unsettled: store.Index<Moment>, settled: store.Index<Moment> }

pub QuestionIndexes is store.Indexes<Text, Question> {
  fn add_keys(edit self, _id: Text, question: Question) {
    if question.settled_at() is some(at) {
      @settled.add(at)
    } else {
      @unsettled.add(question.cutoff)
    }
  }
}

pub type State {
  // By user id. Show these to others, and not email addresses.
  pub names: store.Table<Text, UserName> = store.Table(),
  // by id
  pub questions: store.Table<Text, Question, store.InMemory, QuestionIndexes> = store.Table(),

  // By question and forecaster. A row's owner is its question, and access.stet says who may read
  // it.
  pub paths: store.Table<(Text, Text), Private<Path>> = store.Table(),

  // By question and number, and private in the same way.
  pub posts: store.Table<(Text, Int), Private<Post>> = store.Table(),

  // by user id
  pub usage: store.Table<Text, Usage> = store.Table(),
}

pub State is store.Tables

pub const database = saved_state.Database<State>.new()

// Users sign in with an email address that they've shown is theirs. Their session is in a cookie.
pub const store_options: saved_state.Options = saved_state.Options {
  members: members.Options {
    token_transport: :cookie,
    names: :confirmed_emails,
    // So that an admin who leaves can be removed by another. Any admin can then demote or disable
    // the rest.
    top_role: Role.admin.rank(),
  },
}

pub State is saved_state.Stored {
  keeps_members = true
  keeps_jobs = true
  staff_role = Role.lead.rank()  // The lowest rank for an export that takes `Staff`.

  fn add_to_change(before: State, edit after: State, edit tx: saved_state.Tx) {
    allowance.spend_if_due(before, edit after, tx.user_id, tx.now)
  }

  // This runs after every change, whichever mutation, job or sign-up made it. If a rule is broken,
  // nothing is saved, and `stet prove` shows that no mutation ever breaks a `keeps_rule`.
  // rules.stet spells each out, and state.tests breaks each on purpose.
  fn rules(before: State, after: State, edit tx: saved_state.Tx) {
    // A new table won't compile until it's listed here, which is a reminder to give it a rule,
    // and to have `allowance.is_free` look at it.
    State { names: _, questions: _, paths: _, posts: _, usage: _ } = after
    change = rules.Change { before, after, user_id: tx.user_id, role: tx.role, now: tx.now }

    // This one has a message, since it does the refusing for every mutation.
    tx.guard_rule(
      "nobody saves more than a day's allowance",
      allowance.is_kept(before, after),
      message: allowance.refusal,
    )

    own_names = tx.keeps_rule("only a lead can set someone else's name", change.names_are_own())
    proved require own_names

    // This one is only checked, since a proof can't follow what the library does to the accounts.
    tx.guard_rule("only a member changes their name", change.members_keep_names(tx.members))

    clear_names = tx.keeps_rule("a name says who someone is", change.new_names_identify_people())
    proved require clear_names

    only_leads =
      tx.keeps_rule("only a lead poses or changes a question", change.questions_are_leads())
    proved require only_leads

    own_questions =
      tx.keeps_rule("nobody poses a question in someone else's name", change.askers_are_own())
    proved require own_questions

    fixed_starts = tx.keeps_rule(
      "a question keeps its blind start, and whoever posed it",
      change.blind_starts_hold(),
    )
    proved require fixed_starts

    fixed_cutoffs = tx.keeps_rule("a cutoff never moves once it has passed", change.cutoffs_hold())
    proved require fixed_cutoffs

    fixed_when_closed = tx.keeps_rule(
      "a closed question stays closed, and keeps its cutoff and wording",
      change.closed_questions_hold(),
    )
    proved require fixed_when_closed

    fixed_wordings =
      tx.keeps_rule("a question isn't reworded once it has a number", change.wordings_hold())
    proved require fixed_wordings

    kept_verdicts = tx.keeps_rule("an outcome stays on the record", change.verdicts_only_grow())
    proved require kept_verdicts

    possible_times = tx.keeps_rule(
      "only a yes or a no became known, between the posing and now",
      change.known_times_are_possible(),
    )
    proved require possible_times

    own_posts = tx.keeps_rule("nobody posts in someone else's name", change.posts_are_own())
    proved require own_posts

    true_marks = tx.keeps_rule("a post says whether it was in time", change.posts_are_marked())
    proved require true_marks

    fixed_posts = tx.keeps_rule("a post is never edited or removed", change.posts_are_fixed())
    proved require fixed_posts

    limited_threads = tx.keeps_rule(
      "a thread takes 2,000 posts, and 500 from one person",
      change.threads_are_limited(),
    )
    proved require limited_threads

    own_numbers =
      tx.keeps_rule("nobody gives or changes a number for someone else", change.paths_are_own())
    proved require own_numbers

    in_time =
      tx.keeps_rule("nobody gives or changes a number after the cutoff", change.paths_are_in_time())
    proved require in_time

    kept_numbers = tx.keeps_rule("a number stays on the record", change.paths_only_grow())
    proved require kept_numbers

    no_self_credit =
      tx.keeps_rule("a revision credits a colleague's post", change.revisions_credit_colleagues())
    proved require no_self_credit

    no_late_credit = tx.keeps_rule(
      "a post from after the cutoff earns no credit",
      change.revisions_credit_timely_posts(),
    )
    proved require no_late_credit

    different_posts = tx.keeps_rule(
      "a revision doesn't name one post twice",
      change.revisions_name_different_posts(),
    )
    proved require different_posts

    real_revisions = tx.keeps_rule(
      "a revision changes the number, by a point or more for each post",
      change.revisions_change_numbers(),
    )
    proved require real_revisions

    limited_totals = tx.keeps_rule(
      "nobody credits one post with over 100 points either way",
      change.totals_are_limited(),
    )
    proved require limited_totals
  }
}
