// One question: where everyone stands, how they got there, and the argument.
import icons { Icon }
import ../../src/account
import ../../src/room { QuestionPage, Room }
import ./chart { PathChart }
import ./clock { RefreshAt, day_and_time }
import ./figures { Spread }
import ./heading { Heading }
import ./layout { Office }
import ./my_number { FirstNumberForm, MyNumber }
import ./results { Ledger, Ranking }
import ./revising { ReviseDialog }
import ./thread { Thread }

view QuestionScreen(id: Text) at "/questions/{id}" in Office {
  live me = await Server.account.me()
  live question = await Server.room.get(id)

  <title>{@question.wording.title}</title>
  if @question.phase is :open { <RefreshAt cutoff={@question.cutoff}/> }
  <Heading question={@question} is_lead={@me.is_lead}/>
  if @question.room is some(room) {
    <OpenRoom question={@question} room={room}/>
  } else {
    <BlindStart question={@question}/>
  }
}

view BlindStart(question: QuestionPage) {
  <div class="blind-start">
    <FirstNumberForm key={question.id} question={question}/>
    <div class="empty">
      <Icon name={icons.eye_off}/>
      <strong>"This question has a blind start"</strong>
      <p>"Give your own number first. Then you'll see everyone else's, and the argument."</p>
      <p>"{question.headcount.with_noun("forecaster is", "forecasters are")} in so far."</p>
    </div>
  </div>
}

view OpenRoom(question: QuestionPage, room: Room) {
  live mine = room.forecasters.first_where(it => it.is_me)
  live is_open = question.phase is :open

  var is_revising = false
  var crediting: Int? = none

  fn start_revising(post_number: Int?) {
    @crediting = post_number
    @is_revising = true
  }

  <div class="room">
    <aside aria-label="The numbers">
      if @mine is some(mine) {
        <MyNumber room={room} mine={mine} is_open={@is_open} on.revise={start_revising(none)}/>
      } else if @is_open {
        <FirstNumberForm key={question.id} question={question}/>
      }
      <OfficeNumbers room={room}/>
    </aside>
    <div class="story">
      if room.truth is not none { <Ranking room={room}/> }
      <PathChart
        room={room}
        until={if @is_open { min(clock.now, question.cutoff) } else { question.cutoff }}
      />
      if room.truth is not none {
        <Ledger forecasters={room.forecasters} has_time={room.known_at is not none}/>
      }
      <Thread
        question_id={question.id}
        room={room}
        is_open={@is_open}
        may_revise={@is_open and @mine is not none}
        on.credit={start_revising(value)}
      />
    </div>
  </div>
  if @is_revising and @mine is some(mine) {
    <ReviseDialog
      key={question.id}
      question_id={question.id}
      room={room}
      mine={mine}
      post_number={edit @crediting}
      on.close={@is_revising = false}
    />
  }
}

view OfficeNumbers(room: Room) {
  (some(median), some(first_median)) = (room.median, room.first_median) else return
  numbers = room.forecasters.filter_map(it => it.last_counted)
  revision_count = room.forecasters.flat_map(it => it.revisions()).count(it => not it.is_hindsight)

  <div class="card office-numbers">
    <h2>"Office median"</h2>
    <p class="big-number">"{median}%"</p>
    <Spread numbers={numbers} median={median}/>
    <dl>
      <div><dt>"Median of first numbers"</dt><dd>"{first_median}%"</dd></div>
      <div><dt>"Range"</dt><dd>"{numbers.min() else median}–{numbers.max() else median}%"</dd></div>
      <div><dt>"Forecasters"</dt><dd>"{numbers.size}"</dd></div>
      <div><dt>"Revisions"</dt><dd>"{revision_count}"</dd></div>
      if room.set_aside > 0 {
        <div><dt>"Hindsight numbers left out"</dt><dd>"{room.set_aside}"</dd></div>
      }
    </dl>
  </div>
}
