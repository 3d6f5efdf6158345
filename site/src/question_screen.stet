// One question: where everyone stands, how they got there, and the argument.
import icons { Icon }
import ../../src/account
import ../../src/room { QuestionPage, Room }
import ./chart { PathChart }
import ./clock { RefreshAt, day_and_time }
import ./heading { Heading }
import ./layout { Office }
import ./my_number { FirstNumberForm }
import ./results { Ledger, Ranking }
import ./revising { ReviseDialog }
import ./thread { Thread }

view QuestionScreen(id: Text) at "/questions/{id}" in Office {
  live me = await Server.account.me()
  live question = await Server.room.get(id)

  <title>{@question.wording.title}</title>
  if @question.phase is :open { <RefreshAt cutoff={@question.cutoff}/> }
  <Heading question={@question} is_lead={@me.is_lead}/>
  if @question.room is some(room) {
    <OpenRoom question={@question} room={room}/>
  } else {
    <BlindStart question={@question}/>
  }
}

view BlindStart(question: QuestionPage) {
  <div class="blind-start">
    <FirstNumberForm key={question.id} question={question}/>
    <div class="empty">
      <Icon name={icons.eye_off}/>
      <strong>"This question has a blind start"</strong>
      <p>"Give your own number first. Then you'll see everyone else's, and the argument."</p>
      <p>"{question.headcount.with_noun("forecaster is", "forecasters are")} in so far."</p>
    </div>
  </div>
}

view OpenRoom(question: QuestionPage, room: Room) {
  live mine = room.forecasters.first_where(it => it.is_me)
  live is_open = question.phase is :open

  // The post that the dialog for revising starts with, while it's open.
  var crediting: Int? = none

  <Figures room={room}/>
  if @is_open and @mine is none { <FirstNumberForm key={question.id} question={question}/> }
  if room.truth is not none { <Ranking room={room}/> }
  <PathChart
    room={room}
    until={if @is_open { min(clock.now, question.cutoff) } else { question.cutoff }}
  />
  if room.truth is not none { <Ledger forecasters={room.forecasters}/> }
  <Thread
    question_id={question.id}
    room={room}
    is_open={@is_open}
    may_revise={@is_open and @mine is not none}
    on.credit={@crediting = value}
  />
  if @crediting is some(post_number) and @mine is some(mine) {
    <ReviseDialog
      key={post_number}
      question_id={question.id}
      room={room}
      mine={mine}
      post_number={post_number}
      on.close={@crediting = none}
    />
  }
}

view Figures(room: Room) {
  <dl class="stats">
    if room.median is some(median) {
      <div><dt>"Office median"</dt><dd>"{median}%"</dd></div>
    }
    if room.forecasters.first_where(it => it.is_me) is some(mine) {
      <div><dt>"Your number"</dt><dd>"{mine.last}%"</dd></div>
    }
  </dl>
}
