// The office's first screen.
import server/backend { User }
import ../share/terms { Title }
import ./access
import ./state { State }

pub data Card { key id: Text, title: Title, cutoff: Moment }

// The nearest cutoff comes first.
export query cards(_: User, db: State) -> List<Card> {
  access.questions(db)
    .map(((id, question)) => Card { id, title: question.wording.title, cutoff: question.cutoff })
    .sorted_by(card => card.cutoff)
}
