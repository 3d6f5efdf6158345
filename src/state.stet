// What the server saves, and the rules that it follows. Rows are held in memory, and each change is
// synced to a log on disk before the reply is sent.
import server/members
import server/saved_state
import server/store
import ./question { Question }
import ./roles { Role }

// A form shows the message that follows each `where`.
pub type UserName = Text
  where not it.is_blank() and it.char_count() <= 100, "Enter a name of up to 100 characters."

pub type State {
  // By user id. Show these to others, and not email addresses.
  pub names: store.Table<Text, UserName> = store.Table(),
  pub questions: store.Table<Text, Question> = store.Table(),  // by id
}

pub State is store.Tables

pub const database = saved_state.Database<State>.new()

// Users sign in with an email address that they've shown is theirs. Their session is in a cookie.
pub const store_options: saved_state.Options = saved_state.Options {
  members: members.Options {
    token_transport: :cookie,
    names: :confirmed_emails,
    // So that an admin who leaves can be removed by another. Any admin can then demote or disable
    // the rest.
    top_role: Role.admin.rank(),
  },
}

pub State is saved_state.Stored {
  keeps_members = true
  keeps_jobs = true
  staff_role = Role.lead.rank()  // The lowest rank for an export that takes `Staff`.

  // This runs after every change, whichever mutation, job or sign-up made it. If a rule is broken,
  // nothing is saved. state.tests breaks each rule on purpose.
  fn rules(before: State, after: State, edit tx: saved_state.Tx) {
    // A new table won't compile until it's listed here. Give it a rule, or write `name: _`.
    State { names, questions } = after

    only_own_name = names.all_changes(before.names, (member_id, _, _) => member_id == tx.user_id)
    tx.guard_rule(
      "only a lead can set someone else's name",
      only_own_name or tx.role >= Role.lead.rank(),
    )

    is_lead = tx.role >= Role.lead.rank()
    only_leads = questions.all_changes(before.questions, (_, _, question) => {
      is_lead and question is not none
    })

    tx.guard_rule("only a lead poses or changes a question, and none is removed", only_leads)

    in_own_name = questions.all_new_values(
      before.questions,
      question => question.asker_id,
      id => id == tx.user_id,
    )
    tx.guard_rule("nobody poses a question in someone else's name", in_own_name)

    cutoffs_hold = questions.all_changes(before.questions, (_, was, question) => {
      cutoff = question?.cutoff else return true
      was?.cutoff == cutoff
        or (cutoff >= tx.now
          and (was is none or (was is some(old_one) and old_one.is_open(tx.now))))
    })

    tx.guard_rule("a cutoff that has passed never moves, and none is set in the past", cutoffs_hold)
  }
}
