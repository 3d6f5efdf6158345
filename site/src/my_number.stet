// Where a forecaster gives their number, and sees how it has changed.
import calls
import ../../share/forecaster { Forecaster }
import ../../share/terms { Percent }
import ../../src/forecasts
import ../../src/room { QuestionPage, Room }
import ./figures { Hindsight, Points }
import ./post_labels { post_label }

pub view FirstNumberForm(question: QuestionPage) {
  live decision = calls.deciding_on(question.wording)

  // It starts blank, since any number that we suggested would anchor theirs.
  var percent: Percent? = none

  <form class="card" on.submit={await Server.forecasts.begin(question.id, @decision.seen, form)}>
    <h2>"What are your odds?"</h2>
    <PercentField label="Your first number" percent={edit @percent}/>
    <p class="muted">"After this, your number only changes when you name a post that moved you."</p>
    <button class="primary">"Give my number"</button>
  </form>
}

pub view MyNumber(room: Room, mine: Forecaster, is_open: Bool, on.revise) {
  <div class="card my-number">
    <h2>
      if is_open {
        "Your number"
      } else if room.known_at is none {
        "Your final number"
      } else {
        "Your last number to count"
      }
    </h2>
    if mine.last_counted is some(percent) {
      <p class="big-number">"{percent}%"</p>
    } else {
      <p>"None of your numbers counted, since the answer was already known."</p>
    }
    <dl>
      <div>
        <dt>"You began at"</dt>
        <dd>
          "{mine.first}%" if mine.begins_in_hindsight() { <Hindsight/> }
        </dd>
      </div>
      for i, move in mine.moves key i {
        <div>
          <dt>
            <a href="#post-{move.post_number}">{post_label(move.post_number, move.post_author)}</a>
          </dt>
          <dd>
            "→ {move.to}%" if move.is_hindsight { <Hindsight/> }
          </dd>
        </div>
      }
      if mine.net is some(net) {
        <div><dt>"Points toward the truth"</dt><dd><Points points={net}/></dd></div>
      }
      if mine.moves.any(it => it.is_hindsight) and mine.hindsight_net is some(net) {
        <div><dt>"Hindsight points"</dt><dd><Points points={net} is_hindsight={true}/></dd></div>
      }
    </dl>
    if is_open {
      if room.posts.any(post => post.may_credit) {
        <button class="primary" on.click={on.revise()}>"Revise my number"</button>
      } else {
        <p class="muted">"You can revise once a colleague has written a post for you to credit."</p>
      }
    }
  </div>
}

// A box for an exact number, and a slider that follows it. A form reads the box as `percent`.
pub view PercentField(label: Str, edit percent: Percent?, autofocus: Bool = false) {
  <fieldset name="percent" class="percent-field">
    <div class="input">
      <input
        name="percent"
        aria-label={label}
        inputmode="numeric"
        autocomplete="off"
        required
        autofocus={autofocus}
        value={edit @percent}
      />
      <span>"%"</span>
    </div>
    <input
      type="range"
      aria-label="{label}, on a slider"
      min="0"
      max="100"
      value={@percent else 50}
      on.input={@percent = Percent.of(value)}
    />
  </fieldset>
}
