// The dialog in which a lead records what happened, and when the answer became known.
import calls { Edit, Seen }
import editing { Draft }
import form_state
import widgets/dialog
import ../../share/terms { Observation, Outcome }
import ../../src/questions
import ../../src/room { QuestionPage, ShownVerdict }
import ./clock { local_and_utc }
import ./direction { isolated }
import ./layout { Field }
import ./post_labels { PostOption }

data Finding { outcome: Outcome, observation: Observation, known_at: Moment? }

fn Finding.new(verdict: ShownVerdict) -> Finding {
  Finding { outcome: verdict.outcome, observation: verdict.observation, known_at: verdict.known_at }
}

pub view SettleDialog(question: QuestionPage, on.close) {
  var draft = Draft.of(question.verdicts.last().map(it => Finding(it)))

  fn record(change: Edit<Finding?>) {
    Finding { outcome, observation, known_at: typed } =
      form_state.typed(change) else panic("an outcome is required")
    known_at = typed.map(time => as_meant(time, question))

    // allow(unchecked-edit): the draft has already stopped them to show any record that has come in.
    seen = Seen.of(Int(question.verdicts.size))
    await Server.questions.settle(question.id, seen, outcome, observation, known_at)
  }

  <dialog.Dialog aria-label="Record the outcome" class="settling" on.close={on.close()}>
    <form
      edits={edit @draft}
      key={question.id}
      on.submit={
        await record(form)
        await on.close()
      }
    >
      <h2>{question.wording.title}</h2>
      if question.phase is :open {
        <p class="alert warning">
          "The cutoff hasn't come yet. This ends the forecasting now, and it can't be reopened."
        </p>
      }
      if question.verdicts.last() is some(last) {
        <p class="alert">
          "{isolated(last.lead)} recorded “{last.outcome.label}”. That will stay on show."
        </p>
      }
      <fieldset name="outcome">
        <legend>"What happened?"</legend>
        for outcome in Outcome.all {
          <label>
            <input
              type="radio"
              name="outcome"
              value={outcome.name}
              checked={edit @draft.outcome}
              required
            />
            {outcome.label}
          </label>
        }
      </fieldset>
      <label>
        "What was observed" <textarea value={edit @draft.observation} rows="2"></textarea>
      </label>
      <KnownAtFields question={question} known_at={edit @draft.known_at}/>
      <footer>
        <button type="button" on.click={on.close()}>"Cancel"</button>
        <button class="primary">"Record it"</button>
      </footer>
    </form>
  </dialog.Dialog>
}

// The field shows whole minutes, but the draft keeps the exact moment until another is typed.
view KnownAtFields(question: QuestionPage, edit known_at: Draft<Moment?>) {
  // There are none for a lead whom a blind start keeps out.
  live posts = question.room?.posts else []
  live chosen = @known_at.value().map(time => as_meant(time, question))

  <Field
    label="When the answer became known"
    type="datetime-local"
    value={edit @known_at}
    hint="Optional, and in your own time zone. Numbers from then on aren't scored."
  />
  if not @posts.is_empty() {
    <label>
      "Or when this post was written"
      <select
        value={@posts.first_where(it => it.at == @chosen)?.number}
        on.change={@known_at.set(@posts.first_where(it => it.number == value)?.at)}
      >
        <option value="">"Choose a post…"</option>
        for post in @posts { <PostOption post={post}/> }
      </select>
    </label>
  }
  <div class="chosen-time">
    <p role="status">
      if @chosen is some(time) {
        "{local_and_utc(time)}"
      } else {
        "With no time, every number counts."
      }
    </p>
    if @chosen is not none {
      <button type="button" class="small" on.click={@known_at.set(none)}>"Clear the time"</button>
    }
  </div>
}

// The screen says that it was posed at 9:00, so typing 9:00 mustn't be some seconds too early.
fn as_meant(time: Moment, question: QuestionPage) -> Moment {
  if time == question.asked_at.round_down(1m) { question.asked_at } else { time }
}
