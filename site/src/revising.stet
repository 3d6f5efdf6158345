// The dialog in which a forecaster changes their number, and names the post that moved them.
import calls
import widgets/dialog
import widgets/toasts
import ../../share/excerpts { excerpt }
import ../../share/terms { Percent }
import ../../src/forecasts
import ../../src/room { Forecaster, Room }
import ./my_number { PercentField }
import ./thread { find_post }

// `post_number` starts as none unless they came from a post, since a default would collect credit
// that it hadn't earned.
pub view ReviseDialog(
  question_id: Text,
  room: Room,
  mine: Forecaster,
  edit post_number: Int?,
  on.close,
) {
  var percent: Percent? = mine.last
  live decision = calls.deciding_on(Int(mine.moves.size))

  <dialog.Dialog aria-label="Revise your number" class="revising" on.close={on.close()}>
    <form
      on.submit={
        await Server.forecasts.revise(question_id, @decision.seen, form)
        toasts.show("Your number has moved, and the post has the credit.", kind: :success)
        await on.close()
      }
    >
      <h2>"You're at {mine.last}%. Where to?"</h2>
      <PercentField label="Your new number" percent={edit @percent} autofocus/>
      <label>
        "The post that moved you"
        <select name="post_number" required value={edit @post_number}>
          <option value="">"Choose a post…"</option>
          for post in room.posts if post.may_credit {
            <option value={post.number}>
              "#{post.number} {post.author}: {excerpt(post.text, 50)}"
            </option>
          }
        </select>
      </label>
      if find_post(room, @post_number) is some(post) {
        <blockquote class="prose">{post.text}</blockquote>
        <p role="status">{preview(post.author, (@percent else mine.last) - mine.last)}</p>
      }
      <footer>
        <button type="button" on.click={on.close()}>"Cancel"</button>
        <button class="primary">"Move my number"</button>
      </footer>
    </form>
  </dialog.Dialog>
}

fn preview(author: Str, change: Int) -> Text {
  if change == 0 {
    return "{author}'s post will be credited with however far you move."
  }

  direction = if change > 0 { "up" } else { "down" }
  "{author}'s post will be credited with moving you {direction} {change.abs().with_noun("point", "points")}."
}
