// Plays a long, random season against the real server and against a plain model, and compares what
// everyone is sent. The model is written from SPEC.md and NOTES.md, and calls none of the server's
// code.
import calls { Seen }
import random { Rng }
import server/scenarios { TestClient, kill, move_clock, start, wait }
import ../share/terms { Outcome, Percent, Period }
import ./board
import ./forecasts
import ./main { play }
import ./office { ask, hour, signed_in, snow, staffed }
import ./posts
import ./questions
import ./ranking { RankedPost }
import ./room
import ./standings { Influence }

// In the order of their names, which is how ties are listed. Lee is the lead.
const people: List<Text> = ["Ann", "Bo", "Cy", "Lee"]

// ## The model

// A whole move, or half of one.
data Step { who: Text, post: Int, author: Text, from: Int, to: Int, at: Moment }

// A number that someone changed theirs to, which a halfway point never is.
data Change { who: Text, to: Int, at: Moment }

data Asked {
  id: Text,
  is_blind: Bool,
  last_day: Int,  // Its cutoff is late on that day.
  is_closed: Bool = false,
  firsts: Map<Text, Int> = Map(),
  began: Map<Text, Moment> = Map(),  // when each first number was given
  changes: List<Change> = [],
  steps: List<Step> = [],
  authors: List<Text> = [],  // of its posts
  outcomes: List<Outcome> = [],
  known_at: Moment? = none,
  settled_day: Int = 0,
  turns: List<Moment> = [],  // when each call about it began, since it was posed
}

data Season {
  day: Int = 0,
  asked: List<Asked> = [],
  settled: List<Int> = [],  // positions in `asked`, with the newest outcome first
}

fn Asked.is_open(self, day: Int) -> Bool { day <= @last_day and not @is_closed }

fn Asked.is_hidden_from(self, who: Str, day: Int) -> Bool {
  @is_blind and @is_open(day) and not @firsts.has(who)
}

fn Asked.number_of(self, who: Str) -> Int? {
  if @changes.last_where(it => it.who == who) is some(change) { return change.to }
  @firsts.get(who)
}

// Whether a move keeps that person's total for the post to 100, in the direction that it goes.
fn Asked.has_room(self, who: Str, post: Int, change: Int) -> Bool {
  total = @steps.filter(it => it.who == who and it.post == post).sum(it => it.to - it.from) + change
  not (change > 0 and total > 100) and not (change < 0 and total < -100)
}

// The credits of a move that names these posts, or none if it isn't fair.
fn Asked.steps_of(self, who: Str, posts: [Int], to: Int, at: Moment) -> List<Step>? {
  if posts.size == 2 and posts[0] == posts[1] { return none }
  start = try @number_of(who)

  // The points are dealt out like cards, beginning with the first post.
  var shares = List.filled(posts.size, 0), steps = List<Step>(), from = start
  for point in 0..(to - start).abs() {
    shares[point % posts.size] += if to > start { 1 } else { -1 }
  }

  for i, post in posts {
    author = try @authors.get(post - 1)
    if author == who or shares[i] == 0 or not @has_room(who, post, shares[i]) { return none }
    steps.push(Step { who, post, author, from, to: from + shares[i], at })
    from += shares[i]
  }

  steps
}

// The question as it would be if no hindsight number had ever been given. A season's clock only
// goes forward.
fn Asked.without_hindsight(self) -> Asked {
  known = @known_at else return self
  var earlier = copy self
  earlier.firsts.retain((who, _) => @began[who] < known)
  earlier.changes.retain(it => it.at < known)
  earlier.steps.retain(it => it.at < known)
  earlier
}

fn Asked.is_scored(self) -> Bool { @outcomes.last() is some(:yes | :no) }

fn Asked.truth(self) -> Int {
  if @outcomes.last() is some(:yes) { 100 } else { 0 }
}

fn Asked.gain(self, from: Int, to: Int) -> Int {
  if @truth() == 100 { to - from } else { from - to }
}

// The points of each step that `counts` picks.
fn Asked.points(self, counts: fn(Step) -> Bool) -> List<Int> {
  if not @is_scored() { return [] }
  @steps.filter(counts).map(it => @gain(it.from, it.to))
}

fn Asked.median(self) -> Int? {
  var numbers = people.filter_map(who => @number_of(who)).sorted()
  while numbers.size > 2 { numbers = copy numbers[1..numbers.size - 1] }
  if numbers.is_empty() { none } else { numbers.sum().ceil_div(numbers.size) }
}

// A line of any of the rankings: what it's for, and the points in each direction.
data Line { label: Text, toward: Int, away: Int, net: Int, place: Int = 0 }

fn line(label: Str, points: [Int]) -> Line {
  (toward, away) = (points.filter(it => it > 0).sum(), -points.filter(it => it < 0).sum())
  Line { label, toward, away, net: points.sum() }
}

// Lines that tie keep their order, and share a place.
fn ranked(lines: [Line]) -> List<Line> {
  var sorted = lines.sorted_by(it => -it.net)
  for i in 0..sorted.size {
    is_tied = i > 0 and sorted[i - 1].net == sorted[i].net
    sorted[i].place = if is_tied { sorted[i - 1].place } else { i + 1 }
  }

  sorted
}

fn Asked.ranking(self) -> List<Line> {
  var lines = List<Line>()
  for i, author in @authors {
    points = @points(it => it.post == i + 1)
    if not points.is_empty() { lines.push(line("{@id} #{i + 1} {author}", points)) }
  }

  ranked(lines)
}

// ## Playing

fn client(clients: [TestClient], who: Str) -> TestClient {
  copy clients[people.find(who) else panic("they work here")]
}

// Makes one call, which has to be accepted just if the model says that it's fair.
fn take_turn(edit season: Season, edit rng: Rng, clients: [TestClient]) {
  (day, lee) = (season.day, client(clients, "Lee"))
  open = List.filled_by(season.asked.size, i => i).filter(i => season.asked[i].is_open(day))
  if open.size < 2 {
    (is_blind, last_day) = (rng.chance(0.5), day + rng.below(12))
    id = ask(lee, cutoff: hour(24 * last_day + 12), is_blind: is_blind)
    return season.asked.push(Asked { id, is_blind, last_day })
  }

  index = if rng.chance(0.85) { open[rng.below(open.size)] } else { rng.below(season.asked.size) }
  edit asked = season.asked[index]
  who = copy people[rng.below(people.size)]
  (me, id) = (client(clients, who), copy asked.id)
  at = Clock.now().round_down(1ms)  // as the store does for the time of a change
  asked.turns.push(at)

  // Round numbers make for ties.
  percent = Percent(if rng.chance(0.7) { 25 * rng.below(5) } else { rng.below(101) })
  match rng.below(100) {
    0..=21 => {
      is_fair = asked.is_open(day) and not asked.firsts.has(who)
      expect is_accepted(me.post_call(Server.forecasts.begin(id, Seen.of(snow), percent)))
        == is_fair
      if is_fair {
        asked.firsts[who] = percent
        asked.began[who] = at
      }
    }
    22..=37 => {
      is_fair = not asked.is_hidden_from(who, day)
      expect is_accepted(me.post_call(Server.posts.add(id, none, "So I say."))) == is_fair
      if is_fair { asked.authors.push(who) }
    }
    38..=94 => {
      may_share = asked.authors.count(it => it != who) > 1
      count = if rng.chance(if may_share { 0.5 } else { 0.05 }) { 2 } else { 1 }
      named = List.filled_by(count, _ => 1 + rng.below(asked.authors.size + 1))
      steps = if asked.is_open(day) { asked.steps_of(who, named, percent, at) } else { none }
      seen = Seen.of(Int(asked.changes.count(it => it.who == who)))
      revising =
        Server.forecasts.revise(id, seen, named[0], percent, second_post_number: copy named.get(1))
      expect is_accepted(me.post_call(revising)) == (steps is not none)
      if steps is some(credits) {
        asked.changes.push(Change { who, to: percent, at })
        asked.steps.extend(credits)
      }
    }
    95 => {
      is_fair = who == "Lee" and asked.is_open(day)
      expect is_accepted(me.post_call(Server.questions.close(id))) == is_fair
      if is_fair { asked.is_closed = true }
    }
    else => {
      outcome = [Outcome.yes, :yes, :no, :no, :called_off][rng.below(5)]
      known_at: Moment? = match rng.below(12) {
        0..=3 => none
        4 => hour(-1)
        5 => at + 1h
        else => asked.turns[rng.below(asked.turns.size)]
      }

      is_possible =
        known_at is none or (outcome != :called_off and asked.turns.any(it => it == known_at))
      is_fair = is_possible and (asked.outcomes.last() != outcome or asked.known_at != known_at)
      seen = Seen.of(Int(asked.outcomes.size))
      settling = Server.questions.settle(id, seen, outcome, "", known_at)
      expect is_accepted(lee.post_call(settling)) == is_fair
      if not is_fair { return }
      asked.outcomes.push(outcome)
      asked.known_at = known_at
      asked.is_closed = true
      if asked.outcomes.size == 1 {
        asked.settled_day = day
        season.settled.insert(0, index)
      }
    }
  }
}

// A call that's refused has to be refused in words, and not by a rule or a panic.
fn is_accepted(reply: scenarios.Reply) -> Bool {
  expect reply.status() < 500
  reply.status() == 200
}

// ## Comparing

fn post_line(post: RankedPost) -> Line {
  RankedPost { question_id, number, author, toward, away, net, place, .. } = post
  Line { label: "{question_id} #{number} {author}", toward, away, net, place }
}

fn compare_room(asked: Asked, day: Int, who: Str, me: TestClient) {
  page = me.send(Server.room.get(asked.id))
  expect page.headcount == asked.firsts.size
  expect (page.phase is :open) == asked.is_open(day)
  expect (page.room is none) == asked.is_hidden_from(who, day)
  shown = page.room else return
  counted = asked.without_hindsight()
  expect shown.median == counted.median()
  expect shown.first_median == Asked { ..counted, changes: [] }.median()
  expect shown.ranking.map(post_line) == counted.ranking()
  expect shown.posts.map(it => it.author) == asked.authors
  for post in shown.posts {
    expect post.moves.map(it => (it.forecaster, Int(it.from), Int(it.to)))
      == asked.steps.filter(it => it.post == post.number).map(it => (it.who, it.from, it.to))
  }

  expect shown.forecasters.map(it => (it.name, Int(it.first)))
    == asked.firsts.map((name, first) => (name, first))
  for forecaster in shown.forecasters {
    expect forecaster.is_me == (forecaster.name == who)
    expect forecaster.moves.map(it => it.post_author)
      == asked.steps.filter(it => it.who == forecaster.name).map(it => it.author)
    expect forecaster.moves.filter_map(it => it.points)
      == asked.points(it => it.who == forecaster.name)
    expect forecaster.moves.filter(it => not it.is_hindsight).filter_map(it => it.points)
      == counted.points(it => it.who == forecaster.name)
    expect forecaster.moves.filter(it => not it.ends_halfway).map(it => Int(it.to))
      == asked.changes.filter(it => it.who == forecaster.name).map(it => it.to)
    expect forecaster.last_counted == counted.number_of(forecaster.name)
  }
}

fn compare_board(season: Season, who: Str, me: TestClient) {
  (front, archive) = (me.send(Server.board.get()), me.send(Server.board.archive()))
  expect archive.map(it => it.id) == season.settled.map(i => season.asked[i].id)
  expect front.settled == archive[..min(5, archive.size)]
  for i, shown in archive {
    asked = season.asked[season.settled[i]].without_hindsight()
    expect (some(shown.outcome), shown.median) == (copy asked.outcomes.last(), asked.median())
    expect shown.mine == asked.number_of(who)
    expect shown.best_post.map(post_line) == asked.ranking().first_where(it => it.net > 0)
  }

  unsettled = season.asked.filter(it => it.outcomes.is_empty())
  expect front.unsettled.map(it => it.id).sorted() == unsettled.map(it => it.id).sorted()
  for card in front.unsettled {
    asked = unsettled.first_where(it => it.id == card.id) else panic("it's listed")
    expect (card.glimpse is none) == asked.is_hidden_from(who, season.day)
    glimpse = card.glimpse else continue
    expect glimpse.median == asked.median() and glimpse.mine == asked.number_of(who)
    expect glimpse.post_count == asked.authors.size
  }
}

fn compare_standings(season: Season, period: Period, who: Str, me: TestClient) {
  days = match period {
    :month => 30
    :year => 365
    :all_time => 9_999
  }

  shown = me.send(Server.standings.get(period))
  scored = season.settled
    .map(i => season.asked[i].without_hindsight())
    .filter(it => it.is_scored() and season.day - it.settled_day < days)
  expect shown.question_count == scored.size

  listed = people.filter(
    name => scored.any(it => it.firsts.has(name) or it.steps.any(step => step.author == name))
  )
  expect shown.people.map(it => Line {
    label: it.name,
    toward: it.toward,
    away: it.away,
    net: it.net,
    place: it.place,
  })
    == ranked(
      listed.map(name => line(name, scored.flat_map(it => it.points(step => step.author == name))))
    )

  for person in shown.people {
    own = scored.filter(it => it.firsts.has(person.name))
    expect person.question_count == own.size
    expect person.gained == scored.flat_map(it => it.points(step => step.who == person.name)).sum()
    expect is_brier_of(person.first_brier, own, it => it.firsts[person.name])
    expect is_brier_of(person.last_brier, own, it => it.number_of(person.name) else -1)
  }

  best = ranked(scored.flat_map(it => it.ranking())).filter(it => it.net > 0)
  expect shown.best_posts.map(post_line) == best[..min(5, best.size)]
  expect are_influences(
    shown.moved_me,
    scored,
    (step, name) => step.who == who and step.author == name,
  )
  expect are_influences(
    shown.moved_by_me,
    scored,
    (step, name) => step.author == who and step.who == name,
  )
}

fn is_brier_of(shown: F64?, own: [Asked], number_in: fn(Asked) -> Int) -> Bool {
  score = shown else return own.is_empty()
  squares = own.sum(it => (number_in(it) - it.truth()).pow(2))
  not own.is_empty() and (score * 10_000.0 * F64(own.size)).round() == F64(squares)
}

fn are_influences(shown: [Influence], scored: [Asked], counts: fn(Step, Str) -> Bool) -> Bool {
  lines = people.filter_map(name => {
    points = scored.flat_map(it => it.points(step => counts(step, name)))
    if points.is_empty() { none } else { line(name, points) }
  })

  shown.map(it => Line { label: it.name, toward: it.toward, away: it.away, net: it.net })
    == lines.sorted_by(it => -it.net)
}

// Some of the gaps put a question on either side of a period's first day.
const gaps_in_days = [1, 1, 29, 30, 5, 335]

test "the server agrees with a plain model, over a season of questions" (seed: u32) with scenarios {
  set_time_limit(5m)
  play(() => {
    _ = staffed()
    var season = Season {}, rng = random.new(seed)
    for _ in 0..4 {
      clients = people.map(name => signed_in(name))
      who = copy people[rng.below(people.size)]
      me = client(clients, who)
      for period in Period.all { compare_standings(season, period, who, me) }

      for _ in 0..150 {
        wait(10ms)
        take_turn(edit season, edit rng, clients)
      }

      if rng.chance(0.25) {
        kill()
        start([])
      }

      for asked in season.asked { compare_room(asked, season.day, who, me) }
      compare_board(season, who, me)
      for period in Period.all { compare_standings(season, period, who, me) }

      gap = gaps_in_days[rng.below(gaps_in_days.size)]
      move_clock(24h * gap)
      season.day += gap
    }

    // A season that was too quiet would test very little.
    expect season.asked.size >= 6 and season.asked.sum(it => it.steps.size) >= 15
  })
}
