// The dialog in which a forecaster changes their number, and names the post or two that moved them.
import calls
import widgets/dialog
import widgets/toasts
import ../../share/forecaster { Forecaster }
import ../../share/halves
import ../../share/terms { Percent }
import ../../src/forecasts
import ../../src/room { Room }
import ./direction { isolated }
import ./my_number { PercentField }
import ./post_labels { PostOption }
import ./thread { find_post }

// `post_number` starts as none unless they came from a post, since a default would collect credit
// that it hadn't earned.
pub view ReviseDialog(
  question_id: Text,
  room: Room,
  mine: Forecaster,
  edit post_number: Int?,
  on.close,
) {
  var percent: Percent? = mine.last
  var second: Int? = none
  live decision = calls.deciding_on(Int(mine.revisions().size))
  live to = @percent else mine.last

  <dialog.Dialog aria-label="Revise your number" class="revising" on.close={on.close()}>
    <form
      on.submit={
        await Server.forecasts.revise(question_id, @decision.seen, form)
        credited = if @second is none { "the post has" } else { "the two posts share" }
        toasts.show("Your number has moved, and {credited} the credit.", kind: :success)
        await on.close()
      }
    >
      <h2>"You're at {mine.last}%. Where to?"</h2>
      <PercentField label="Your new number" percent={edit @percent} autofocus/>
      <label>
        "The post that moved you"
        <select name="post_number" required value={edit @post_number}>
          <option value="">"Choose a post…"</option>
          <PostOptions room={room}/>
        </select>
      </label>
      if find_post(room, @post_number) is some(post) {
        <blockquote class="prose">{post.text}</blockquote>
        <p role="status">
          if @second is none {
            "{preview(post.author, @to - mine.last)}"
          } else if @second != @post_number {
            "{half_preview(post.author, mine.last, @to, :first)}"
          }
        </p>
      }
      if room.posts.count(it => it.may_credit) > 1 {
        <label>
          "A second post (optional)"
          <select name="second_post_number" value={edit @second}>
            <option value="">"No second post"</option>
            <PostOptions room={room}/>
          </select>
        </label>
      }
      if find_post(room, @second) is some(post) {
        if @second == @post_number {
          <p role="status">"That's the post that you've named above."</p>
        } else {
          <blockquote class="prose">{post.text}</blockquote>
          <p role="status">{half_preview(post.author, mine.last, @to, :second)}</p>
        }
      }
      <footer>
        <button type="button" on.click={on.close()}>"Cancel"</button>
        <button class="primary">"Move my number"</button>
      </footer>
    </form>
  </dialog.Dialog>
}

view PostOptions(room: Room) {
  for post in room.posts if post.may_credit { <PostOption post={post}/> }
}

type Half = first | second

fn half_preview(author: Str, from: Percent, to: Percent, half: Half) -> Text {
  if not halves.can_be_shared(from, to) {
    return "{isolated(author)}'s post will be credited with half of a move of 2 points or more."
  }

  middle = halves.halfway(from, to)
  preview(author, if half is :first { middle - from } else { to - middle })
}

fn preview(author: Str, change: Int) -> Text {
  if change == 0 {
    return "{isolated(author)}'s post will be credited with however far you move."
  }

  direction = if change > 0 { "up" } else { "down" }
  "{isolated(author)}'s post will be credited with moving you {direction} {change.abs().with_noun("point", "points")}."
}
