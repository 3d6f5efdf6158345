// The top of a question's screen: what's asked, where it has got to, and what happened.
import widgets/relative_time { RelativeTime }
import ../../share/terms { Outcome, Phase }
import ../../src/room { QuestionPage, Room, ShownVerdict }
import ./clock { day_and_time, local_and_utc }
import ./direction { isolated }
import ./lead_tools { LeadTools }

pub view Heading(question: QuestionPage, is_lead: Bool) {
  <header class="question-heading">
    <hgroup>
      <Timing phase={question.phase} cutoff={question.cutoff}/>
      <h1>{question.wording.title}</h1>
      if not question.wording.criteria.is_blank() {
        <p class="prose">{question.wording.criteria}</p>
      }
      <p>
        <small>"Posed by {isolated(question.asker)} on {day_and_time(question.asked_at)}"</small>
      </p>
    </hgroup>
    if is_lead { <LeadTools question={question}/> }
  </header>
  <Verdicts verdicts={question.verdicts} room={question.room}/>
}

pub view Timing(phase: Phase, cutoff: Moment, is_brief: Bool = false) {
  <p class="timing">
    match phase {
      :open => <span class="badge success">"Open"</span>
      :waiting => <span class="badge warning">
        if is_brief { "Waiting" } else { "Waiting for the weather" }
      </span>
      :settled(outcome) => <OutcomeBadge outcome={outcome}/>
    }
    if phase is :open {
      <span>
        "Closes " <RelativeTime at={cutoff}/> if not is_brief { " · {day_and_time(cutoff)}" }
      </span>
    } else {
      <span>"Closed {day_and_time(cutoff)}"</span>
    }
  </p>
}

pub view OutcomeBadge(outcome: Outcome) {
  <span class="badge" class.primary={outcome is :yes} class.did-not={outcome is :no}>
    {outcome.label}
  </span>
}

view Verdicts(verdicts: [ShownVerdict], room: Room?) {
  standing = verdicts.last() else return

  <div class="verdict">
    <strong>{standing.outcome.label}</strong>
    if not standing.observation.is_blank() { <p class="prose">{standing.observation}</p> }
    if standing.known_at is some(time) and room?.set_aside is some(count) {
      <p class="known">
        "The answer became known on {local_and_utc(time)}. "
        if count == 0 {
          "That sets no number aside."
        } else {
          "That sets {count.with_noun("number", "numbers")} aside as hindsight."
        }
      </p>
    }
    <small>"Recorded by {isolated(standing.lead)} on {day_and_time(standing.at)}"</small>
    for i, earlier in verdicts[..verdicts.size - 1] key i {
      <small>
        "This corrects what {isolated(earlier.lead)} recorded on {day_and_time(earlier.at)}: "
        <del>
          "{earlier.outcome.label}. "
          if earlier.known_at is some(time) { "Known on {local_and_utc(time)}. " }
          "{earlier.observation}"
        </del>
      </small>
    }
  </div>
}
