// Where a shift lead poses a question.
import router
import ../../src/account
import ../../src/questions
import ./layout { Field, Office }
import ./welcome { HowItWorks }

view AskScreen() at "/ask" in Office {
  live me = await Server.account.me()

  <title>"Pose a question"</title>
  <h1>"Pose a question"</h1>
  if @me.is_lead {
    <div class="asking"><AskForm/><HowItWorks/></div>
  } else {
    <p class="empty">"Only a shift lead can pose a question."</p>
  }
}

view AskForm() {
  <form
    class="card"
    on.submit={
      id = await Server.questions.ask(form)
      router.push("/questions/{id}")
    }
  >
    <Field
      label="Question"
      name="title"
      placeholder="Will snow reach the valley floor by Friday?"
      required
      autofocus
    />
    <label>
      "What counts as a yes"
      <textarea name="criteria"></textarea>
      <small>
        "Name the gauge and the threshold. The wording is fixed once someone gives a number."
      </small>
    </label>
    <Field
      label="Cutoff"
      name="cutoff"
      type="datetime-local"
      required
      hint="No number can change after this, so set it before the weather could show its hand."
    />
    <label>
      <input name="is_blind" type="checkbox" checked/>
      "Blind start"
      <small>
        "People give their first number before they see anyone else's, or the thread. Then every post that sways them gets its credit. It binds you too: you can't read or post until you've given yours."
      </small>
    </label>
    <footer><button class="primary">"Put it on the board"</button></footer>
  </form>
}
