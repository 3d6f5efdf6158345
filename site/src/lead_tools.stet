// What a shift lead can do on a question's screen.
import editing { Draft }
import icons { Icon }
import widgets/dialog
import ../../src/questions { Terms }
import ../../src/room { QuestionPage }
import ./layout { Field }
import ./settling { SettleDialog }

pub view LeadTools(question: QuestionPage) {
  var is_amending = false
  var is_settling = false

  <div class="row">
    if question.phase is :open {
      <button class="ghost" on.click={@is_amending = true}>
        <Icon name={icons.pencil}/>"Edit"
      </button>
      <button class="ghost" on.click={await close_now(question.id)}>
        <Icon name={icons.lock}/>"Close now"
      </button>
    }
    <button class.primary={question.phase is :waiting} on.click={@is_settling = true}>
      <Icon name={icons.clipboard_check}/>
      if question.verdicts.is_empty() { "Record the outcome" } else { "Correct the outcome" }
    </button>
  </div>
  if @is_amending {
    <AmendDialog key={question.id} question={question} on.close={@is_amending = false}/>
  }
  if @is_settling {
    <SettleDialog question={question} on.close={@is_settling = false}/>
  }
}

fn close_now(id: Text) {
  detail = "Everyone's numbers become final, and the question can't be reopened."
  if await dialog.confirm("End the forecasting now?", detail: detail, accept: "End it") {
    await Server.questions.close(id)
  }
}

view AmendDialog(question: QuestionPage, on.close) {
  var draft = Draft.of(Terms { wording: question.wording, cutoff: question.cutoff })
  live is_answered = question.headcount > 0
  var has_lost_rewording = false

  // Locking the fields doesn't take back what was typed in them, which every Save would then send.
  task restore_wording {
    run while @is_answered
    restart on @draft.wording.value()

    // Another lead's rewording may have come with the number, and reaches the draft after the draw.
    await next_draw()
    if @draft.wording.value() != question.wording {
      @draft.wording.set(question.wording)
      @has_lost_rewording = true
    }
  }

  <dialog.Dialog aria-label="Edit the question" on.close={on.close()}>
    <form
      edits={edit @draft}
      key={question.id}
      on.submit={
        await Server.questions.amend(question.id, form)
        await on.close()
      }
    >
      <h2>"Edit the question"</h2>
      if @is_answered {
        <p class="muted">"The wording is fixed, since someone has given a number."</p>
      }
      if @has_lost_rewording {
        <p class="alert warning" role="alert">"Your rewording wasn't saved."</p>
      }
      <Field label="Question" value={edit @draft.wording.title} disabled={@is_answered} required/>
      <label>
        "What counts as a yes"
        <textarea value={edit @draft.wording.criteria} disabled={@is_answered}></textarea>
      </label>
      <Field label="Cutoff" type="datetime-local" value={edit @draft.cutoff} required/>
      <footer>
        <button type="button" on.click={on.close()}>"Cancel"</button>
        <button class="primary">"Save"</button>
      </footer>
    </form>
  </dialog.Dialog>
}
