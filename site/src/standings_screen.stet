// Whose arguments have paid off, over many questions.
import avatar { Avatar }
import router
import extra/data_table
import ../../share/terms { Period }
import ../../src/standings { Influence, Standing }
import ./direction { isolated }
import ./figures { Points, PullBar }
import ./layout { Office }
import ./results { RankedPosts }

view StandingsScreen(period: Period = :year) at "/standings" in Office {
  live standings = await Server.standings.get(period)

  <title>"Standings"</title>
  <header>
    <hgroup>
      <h1>"Standings"</h1>
      <p>
        "Whose posts moved people toward the truth, over {@standings.question_count.with_noun("scored question", "scored questions")}."
      </p>
    </hgroup>
    <div class="segmented" role="group" aria-label="Period">
      for choice in Period.all {
        <button
          aria-pressed={choice == period}
          on.click={router.replace("/standings?period={choice.name}")}
        >
          {choice.label}
        </button>
      }
    </div>
  </header>
  if @standings.people.is_empty() {
    <p class="empty">
      if @standings.question_count == 0 {
        "There will be standings once the weather has answered a question."
      } else {
        "Nobody has a number that counts in this period."
      }
    </p>
  } else {
    <PeopleTable people={@standings.people}/>
  }
  if not @standings.best_posts.is_empty() {
    <section>
      <h2>"The posts that moved us most"</h2>
      <RankedPosts posts={@standings.best_posts} names_question={true}/>
    </section>
  }
  if not @standings.people.is_empty() {
    <div class="columns">
      <section id="moved-me">
        <h2>"Who moved you"</h2>
        <Influences influences={@standings.moved_me} empty="You haven't credited anyone's post."/>
      </section>
      <section id="moved-by-me">
        <h2>"Whom you moved"</h2>
        <Influences
          influences={@standings.moved_by_me}
          empty="Nobody has credited a post of yours."
        />
      </section>
    </div>
  }
}

view PeopleTable(people: [Standing]) {
  live scale = people.map(it => max(it.toward, it.away)).max() else 0
  live columns = [
    data_table.column("name", "Forecaster"),
    data_table.column("pull", "Away · toward", has_data: false),
    data_table.column("net", "Moved others"),
    data_table.column("gained", "Was moved"),
    data_table.column("question_count", "Questions"),
    data_table.column("first_brier", "First Brier"),
    data_table.column("last_brier", "Last Brier"),
  ]

  live table = data_table.table(people, it => it.id, @columns, default_sort: "-net")

  <data_table.Table table={@table} label="Standings" class="standings">
    view cell(person, field) {
      match field {
        "name" => <span class="person">
          <b class="place">"{person.place}"</b>
          <Avatar name={person.name}/>
          <span>{isolated(person.name)}</span>
        </span>
        "pull" => <PullBar toward={person.toward} away={person.away} scale={@scale}/>
        "net" => <Points points={person.net}/>
        "gained" => <Points points={person.gained}/>
        "first_brier" => "{person.first_brier?.to_fixed(3) else "–"}"
        "last_brier" => "{person.last_brier?.to_fixed(3) else "–"}"
        else => "{@table.cell_text(person, field)}"
      }
    }
  </data_table.Table>
  if @table.page_count > 1 { <data_table.Footer table={@table}/> }
  <p>
    <small class="muted">
      "“Moved others” is the net points that their posts earned, and “Was moved” is how much closer to the truth their own revisions took them. The Brier scores are for their first and last numbers: 0 is perfect, and always saying 50% scores 0.250. Numbers that were given once the answer was known are left out of everything here."
    </small>
  </p>
}

view Influences(influences: [Influence], empty: Str) {
  scale = influences.map(it => max(it.toward, it.away)).max() else 0

  if influences.is_empty() { <p class="muted">{empty}</p> }
  <ul class="list influences">
    for influence in influences {
      <li>
        <span class="person">
          <Avatar name={influence.name}/><span>{isolated(influence.name)}</span>
        </span>
        <PullBar toward={influence.toward} away={influence.away} scale={scale}/>
        <Points points={influence.net}/>
      </li>
    }
  </ul>
}
