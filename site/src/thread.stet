// A question's posts, and the form for writing one.
import avatar { Avatar }
import icons { Icon }
import widgets/relative_time { RelativeTime }
import ../../share/forecaster { ShownMove }
import ../../src/posts
import ../../src/room { Room, ShownPost }
import ./clock { day_and_time }
import ./direction { isolated }
import ./figures { Hindsight, Points }
import ./post_labels { post_summary }

pub view Thread(question_id: Text, room: Room, is_open: Bool, may_revise: Bool, on.credit: Int) {
  var reply_to: Int? = none

  <section class="thread" aria-labelledby="thread-title">
    <h2 id="thread-title">"The argument"</h2>
    if room.posts.is_empty() { <p class="empty">"Nobody has made a case yet."</p> }
    for post in room.posts {
      <PostCard
        post={post}
        parent={find_post(room, post.reply_to)}
        may_credit={may_revise and post.may_credit}
        on.credit={on.credit(post.number)}
        on.reply={
          @reply_to = post.number
          Window.focus("new-post")
        }
      />
    }
    <PostForm
      question_id={question_id}
      parent={find_post(room, @reply_to)}
      is_open={is_open}
      on.end_reply={@reply_to = none}
    />
  </section>
}

pub fn find_post(room: Room, number: Int?) -> ShownPost? {
  room.posts.first_where(post => post.number == number)
}

view PostCard(post: ShownPost, parent: ShownPost?, may_credit: Bool, on.credit, on.reply) {
  <article class="post" id="post-{post.number}" aria-label="Post {post.number}">
    <header>
      <Avatar name={post.author}/>
      <strong>{isolated(post.author)}</strong>
      if post.author_percent is some(percent) {
        <span class="badge" tabindex="0" data-tip="Their number when they wrote this">
          "at {percent}%"
          if post.is_author_percent_hindsight { <Hindsight/> }
        </span>
      }
      if post.is_late { <span class="badge warning">"After the cutoff"</span> }
      if post.is_hindsight { <span class="badge hindsight">"Written in hindsight"</span> }
      <small class="muted end">
        <RelativeTime at={post.at} is_past={true}/>
        " · "
        <a href="#post-{post.number}" data-tip="Written on {day_and_time(post.at)}">
          "#{post.number}"
        </a>
      </small>
    </header>
    if parent is some(quoted) { <Quote post={quoted}/> }
    <p class="prose">{post.text}</p>
    if not post.moves.is_empty() {
      <ul class="moves" aria-label="Whom it moved">
        for i, move in post.moves key i { <MoveChip move={move}/> }
      </ul>
    }
    <footer>
      <button class="ghost small" aria-label="Reply to #{post.number}" on.click={on.reply()}>
        <Icon name={icons.reply}/>
        "Reply"
      </button>
      if may_credit {
        <button
          class="small credit"
          aria-label="This moved me: #{post.number}"
          on.click={on.credit()}
        >
          <Icon name={icons.arrow_up_down}/>
          "This moved me"
        </button>
      }
    </footer>
  </article>
}

view MoveChip(move: ShownMove) {
  <li class.hindsight={move.is_hindsight}>
    <Icon name={if move.to > move.from { icons.trending_up } else { icons.trending_down }}/>
    "{isolated(move.forecaster)} {move.from}% → {move.to}%"
    if move.points is some(points) {
      <Points points={points} is_hindsight={move.is_hindsight}/>
    }
    if move.is_hindsight { <Hindsight/> }
  </li>
}

view Quote(post: ShownPost) {
  <a class="quote" href="#post-{post.number}">{post_summary(post, 90)}</a>
}

view PostForm(question_id: Text, parent: ShownPost?, is_open: Bool, on.end_reply) {
  <form
    class="card"
    on.submit={
      _ = await Server.posts.add(question_id, parent?.number, form)
      form.reset()
      await on.end_reply()
    }
  >
    if parent is some(quoted) {
      <div class="replying">
        <Quote post={quoted}/>
        <button type="button" class="ghost icon" aria-label="Don't reply" on.click={on.end_reply()}>
          <Icon name={icons.x}/>
        </button>
      </div>
    }
    <label>
      if is_open { "Make your case" } else { "Look back on it" }
      <textarea id="new-post" name="text" rows="3" required></textarea>
    </label>
    <footer>
      <small class="muted">
        if is_open {
          "A post can't be edited, since people will stake their numbers on it."
        } else {
          "The numbers are final, so a new post can't earn credit."
        }
      </small>
      <button>"Post"</button>
    </footer>
  </form>
}
