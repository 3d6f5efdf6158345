// The first screen: what's open, what's waiting for the weather, and what has just been settled.
import icons { Icon }
import ../../src/account
import ../../src/board { Card, Glimpse, SettledQuestion }
import ./clock { RefreshAt }
import ./direction { isolated }
import ./figures { Points, Spread, percent_or_dash }
import ./heading { OutcomeBadge, Timing }
import ./layout { Office }

view BoardScreen() at "/" in Office {
  live me = await Server.account.me()
  live board = await Server.board.get()
  live open = @board.unsettled.filter(card => card.phase is :open)
  live waiting = @board.unsettled.filter(card => card.phase is :waiting)

  if @open.first() is some(next) { <RefreshAt cutoff={next.cutoff}/> }
  <header>
    <hgroup>
      <h1>"The board"</h1>
      <p>"Give your odds, argue your case, and name the post that changes your mind."</p>
    </hgroup>
    if @me.is_lead {
      <a class="button primary" href="/ask"><Icon name={icons.plus}/>"Pose a question"</a>
    }
  </header>
  if @open.is_empty() {
    <p class="empty"><Icon name={icons.sun}/>"No question is open right now."</p>
  } else {
    <Cards id="open" cards={@open}/>
  }
  if not @waiting.is_empty() {
    <section>
      <h2>"Waiting for the weather"</h2>
      <Cards id="waiting" cards={@waiting}/>
    </section>
  }
  if not @board.settled.is_empty() {
    <section>
      <header><h2>"Lately settled"</h2><a href="/archive">"See them all"</a></header>
      <ul class="list settled">
        for question in @board.settled { <SettledRow question={question}/> }
      </ul>
    </section>
  }
}

view Cards(cards: [Card], ...ul) {
  <ul class="cards" ...>
    for card in cards {
      <li class="card">
        <Timing phase={card.phase} cutoff={card.cutoff} is_brief={true}/>
        <h3><a href="/questions/{card.id}">{card.title}</a></h3>
        if card.glimpse is some(glimpse) {
          <Numbers glimpse={glimpse}/>
        } else {
          <p class="sealed"><Icon name={icons.eye_off}/>"Hidden until you give your number"</p>
        }
        <CardFooter card={card}/>
      </li>
    }
  </ul>
}

view Numbers(glimpse: Glimpse) {
  <dl>
    <div><dt>"Office median"</dt><dd>{percent_or_dash(glimpse.median)}</dd></div>
    <div><dt>"You"</dt><dd>{percent_or_dash(glimpse.mine)}</dd></div>
  </dl>
  if glimpse.median is some(median) { <Spread numbers={glimpse.numbers} median={median}/> }
}

view CardFooter(card: Card) {
  to_weigh = card.glimpse?.posts_to_weigh else 0

  <footer>
    <small class="muted">
      {card.headcount.with_noun("forecaster", "forecasters")}
      if card.glimpse is some(glimpse) { " · {glimpse.post_count.with_noun("post", "posts")}" }
    </small>
    if card.phase is :open and card.glimpse?.mine is none {
      <span class="badge primary">"Needs your number"</span>
    } else if card.phase is :open and to_weigh > 0 {
      <span class="badge primary">"{to_weigh.with_noun("post", "posts")} since your number"</span>
    }
  </footer>
}

view SettledRow(question: SettledQuestion) {
  <li>
    <div>
      <h3><a href="/questions/{question.id}">{question.title}</a></h3>
      <p class="timing">
        <OutcomeBadge outcome={question.outcome}/>
        if question.median is some(median) { <span>"The office said {median}%."</span> }
        if question.mine is some(mine) { <span>"You said {mine}%."</span> }
      </p>
    </div>
    if question.best_post is some(post) {
      <a class="best-post" href="/questions/{question.id}#post-{post.number}">
        <span>{post.excerpt}</span>
        <small class="muted">"{isolated(post.author)} moved us " <Points points={post.net}/></small>
      </a>
    }
  </li>
}
