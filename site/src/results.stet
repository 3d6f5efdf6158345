// What a question's screen adds once the weather has arrived.
import fields
import extra/data_table
import ../../share/forecaster { Forecaster }
import ../../src/ranking { RankedPost }
import ../../src/room { Room }
import ./direction { isolated }
import ./figures { Hindsight, Points, PullBar }
import ./post_labels { post_label }

// Any more would push the chart off the screen.
const first_shown = 5

pub view Ranking(room: Room) {
  var shows_all = false

  unranked = room.posts.count(post => post.moves.is_empty() and not post.is_late)
  hindsight_only_posts =
    room.posts.count(post => not post.moves.is_empty() and post.moves.all(it => it.is_hindsight))

  <section aria-labelledby="ranking-title">
    <hgroup>
      <h2 id="ranking-title">"The posts that moved us"</h2>
      <p>"Ranked by the points that they moved people toward the truth, less the points away."</p>
    </hgroup>
    if room.ranking.is_empty() {
      <p class="empty">
        if hindsight_only_posts == 0 {
          "Nobody changed their number, so no post has any credit."
        } else {
          "Every credit is hindsight, so no post is ranked."
        }
      </p>
    } else {
      <RankedPosts posts={room.ranking} limit={if @shows_all { none } else { first_shown }}/>
      if room.ranking.size > first_shown {
        <button class="show-all" aria-expanded={@shows_all} on.click={@shows_all = not @shows_all}>
          if @shows_all {
            "Show only the first {first_shown}"
          } else {
            "Show all {room.ranking.size} posts"
          }
        </button>
      }
      if hindsight_only_posts > 0 {
        <p class="muted">
          "{hindsight_only_posts.with_noun("other post has", "other posts have")} only hindsight credits."
        </p>
      }
      if unranked > 0 {
        <p class="muted">"{unranked.with_noun("other post", "other posts")} moved nobody."</p>
      }
    }
  </section>
}

// The bars are scaled to all the posts, so that they hold still when the limit is lifted.
pub view RankedPosts(posts: [RankedPost], limit: Size? = none, names_question: Bool = false) {
  scale = posts.map(post => max(post.toward, post.away)).max() else 0

  <ol class="ranking">
    for post in posts[..min(posts.size, limit else posts.size)]
        key "{post.question_id} {post.number}" {
      <li class.winner={post.place == 1 and post.net > 0}>
        <span class="place">"{post.place}"</span>
        <a href="/questions/{post.question_id}#post-{post.number}">
          <span>{post.excerpt}</span>
          <small>
            "{isolated(post.author)} · "
            if names_question { "{post.question}" } else { "#{post.number}" }
          </small>
        </a>
        <PullBar toward={post.toward} away={post.away} scale={scale}/>
        <Points points={post.net}/>
      </li>
    }
  </ol>
}

data LedgerRow {
  id: Text,
  name: Text,
  first: Int,
  last_counted: Int?,
  last: Int,
  net: Int?,
  hindsight_net: Int?,
}

LedgerRow is fields.Fields

// Shows how each forecaster's credits add up. `has_time` is whether the record says when the answer
// became known.
pub view Ledger(forecasters: [Forecaster], has_time: Bool) {
  live rows = forecasters.map(it => LedgerRow {
    id: it.id,
    name: it.name,
    first: it.first,
    last_counted: it.last_counted,
    last: it.last,
    net: it.net,
    hindsight_net: it.hindsight_net,
  })

  live columns = [
    data_table.column("name", "Forecaster"),
    data_table.column("first", "First"),
    data_table.column("last_counted", "Last to count"),
    data_table.column("last", if has_time { "Very last" } else { "Last" }),
    data_table.column("credits", "Credits given", cell_class: "wrap", has_data: false),
    data_table.column("net", if has_time { "Points that count" } else { "Net" }),
    data_table.column("hindsight_net", "Hindsight points"),
  ].filter(column => has_time or column.field is not ("last_counted" | "hindsight_net"))

  live table = data_table.table(@rows, row => row.id, @columns, default_sort: "-net")

  <section class="ledger" aria-labelledby="ledger-title">
    <hgroup>
      <h2 id="ledger-title">"Where the points came from"</h2>
      <p>
        "Each forecaster's credits add up to the distance from their first number to their last."
        if has_time {
          " Hindsight points are part of that distance, but count nowhere."
        }
      </p>
    </hgroup>
    <data_table.Table
      table={@table}
      class.in-pane={has_time}
      label="Each forecaster's credits"
      empty="Nobody gave a number."
    >
      view cell(row, field) {
        forecaster = forecasters.first_where(it => it.id == row.id) else return

        match field {
          "name" => "{isolated(row.name)}"
          "first" => <span>
            "{row.first}%" if forecaster.begins_in_hindsight() { <Hindsight/> }
          </span>
          "last_counted" => "{figures.percent_or_dash(row.last_counted)}"
          "last" => <span>
            "{row.last}%" if forecaster.ends_in_hindsight() { <Hindsight/> }
          </span>
          "net" => if row.net is some(net) {
            <Points points={net}/>
          } else {
            <span class="muted">"Not scored"</span>
          }
          "hindsight_net" => if row.hindsight_net is some(net) {
            <Points points={net} is_hindsight={true}/>
          }
          else => <Credits forecaster={forecaster}/>
        }
      }
    </data_table.Table>
    if @table.page_count > 1 { <data_table.Footer table={@table}/> }
  </section>
}

view Credits(forecaster: Forecaster) {
  if forecaster.moves.is_empty() {
    <span class="muted">"Never moved"</span>
  } else {
    <ul class="moves">
      for i, move in forecaster.moves key i {
        <li class.hindsight={move.is_hindsight}>
          <a href="#post-{move.post_number}">"{post_label(move.post_number, move.post_author)} "</a>
          if move.points is some(points) {
            <Points points={points} is_hindsight={move.is_hindsight}/>
          }
          if move.is_hindsight { <Hindsight/> }
        </li>
      }
    </ul>
  }
}
