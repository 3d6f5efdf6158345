// Who may see and do what. Queries and mutations get their rows from these functions, and don't
// test the user themselves. Only leads can call an export that takes `Staff`.
import server/backend { User }
import ./question { Question }
import ./roles { Role }
import ./state { State }

pub fn is_lead(user: User) -> Bool { user.role >= Role.lead.rank() }
pub fn is_admin(user: User) -> Bool { user.role >= Role.admin.rank() }

// Everyone in the office sees every question. They come with their ids, oldest first.
pub fn questions(db: State) -> List<(Text, Question)> { db.questions.all().to_list() }
