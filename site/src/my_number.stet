// Where a forecaster gives their number.
import ../../share/terms { Percent }
import ../../src/forecasts

pub view FirstNumberForm(question_id: Text) {
  // It starts blank, since any number that we suggested would anchor theirs.
  var percent: Percent? = none

  <form class="card" on.submit={await Server.forecasts.begin(question_id, form)}>
    <h2>"What are your odds?"</h2>
    <PercentField label="Your first number" percent={edit @percent}/>
    <p class="muted">"After this, your number only changes when you name a post that moved you."</p>
    <button class="primary">"Give my number"</button>
  </form>
}

// A box for an exact number, and a slider that follows it. A form reads the box as `percent`.
pub view PercentField(label: Str, edit percent: Percent?, autofocus: Bool = false) {
  <fieldset name="percent" class="percent-field">
    <div class="input">
      <input
        name="percent"
        aria-label={label}
        inputmode="numeric"
        autocomplete="off"
        required
        autofocus={autofocus}
        value={edit @percent}
      />
      <span>"%"</span>
    </div>
    <input
      type="range"
      aria-label="{label}, on a slider"
      min="0"
      max="100"
      value={@percent else 50}
      on.input={@percent = Percent.of(value)}
    />
  </fieldset>
}
