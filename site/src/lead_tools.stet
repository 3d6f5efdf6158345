// What a shift lead can do on a question's screen.
import calls
import icons { Icon }
import widgets/dialog
import ../../share/terms { Outcome }
import ../../src/questions
import ../../src/room { QuestionPage }

pub view LeadTools(question: QuestionPage) {
  var is_settling = false

  <div class="row">
    <button class.primary={question.phase is :waiting} on.click={@is_settling = true}>
      <Icon name={icons.clipboard_check}/>
      if question.verdicts.is_empty() { "Record the outcome" } else { "Correct the outcome" }
    </button>
  </div>
  if @is_settling {
    <SettleDialog question={question} on.close={@is_settling = false}/>
  }
}

view SettleDialog(question: QuestionPage, on.close) {
  live decision = calls.deciding_on(Int(question.verdicts.size))

  <dialog.Dialog aria-label="Record the outcome" on.close={on.close()}>
    <form
      on.submit={
        await Server.questions.settle(question.id, @decision.seen, form)
        await on.close()
      }
    >
      <h2>{question.wording.title}</h2>
      if question.phase is :open {
        <p class="alert warning">
          "The cutoff hasn't come yet. This ends the forecasting now, and it can't be reopened."
        </p>
      }
      if question.verdicts.last() is some(last) {
        <p class="alert">"{last.lead} recorded “{last.outcome.label}”. That will stay on show."</p>
      }
      <fieldset name="outcome">
        <legend>"What happened?"</legend>
        for outcome in Outcome.all {
          <label>
            <input type="radio" name="outcome" value={outcome.name} required/>
            {outcome.label}
          </label>
        }
      </fieldset>
      <label>"What was observed" <textarea name="observation" rows="2"></textarea></label>
      <footer>
        <button type="button" on.click={on.close()}>"Cancel"</button>
        <button class="primary">"Record it"</button>
      </footer>
    </form>
  </dialog.Dialog>
}
