// Where a forecaster gives their number.
import calls
import ../../share/terms { Percent }
import ../../src/forecasts
import ../../src/room { QuestionPage }

pub view FirstNumberForm(question: QuestionPage) {
  live decision = calls.deciding_on(question.wording)

  // It starts blank, since any number that we suggested would anchor theirs.
  var percent: Percent? = none

  <form class="card" on.submit={await Server.forecasts.begin(question.id, @decision.seen, form)}>
    <h2>"What are your odds?"</h2>
    <PercentField label="Your first number" percent={edit @percent}/>
    <p class="muted">"After this, your number only changes when you name a post that moved you."</p>
    <button class="primary">"Give my number"</button>
  </form>
}

// A box for an exact number, and a slider that follows it. A form reads the box as `percent`.
pub view PercentField(label: Str, edit percent: Percent?, autofocus: Bool = false) {
  <fieldset name="percent" class="percent-field">
    <div class="input">
      <input
        name="percent"
        aria-label={label}
        inputmode="numeric"
        autocomplete="off"
        required
        autofocus={autofocus}
        value={edit @percent}
      />
      <span>"%"</span>
    </div>
    <input
      type="range"
      aria-label="{label}, on a slider"
      min="0"
      max="100"
      value={@percent else 50}
      on.input={@percent = Percent.of(value)}
    />
  </fieldset>
}
