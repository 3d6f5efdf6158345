# Notes

## Open questions about the spec
The first two let someone bend the scores, so the owner should settle them before a release.
- **May a lead credit their own post, through a second account?** The brief says that nobody can, but a lead can invite another address of their own, and nothing can tell. The alternative is that only admins invite, or that a lead's posts earn nothing from people whom they invited.
- **May a lead forecast on a question that they will settle?** We let them, since a shift lead is a forecaster too. They can revise once they've seen the weather begin and only then close it, move its cutoff, or call it off. Each record of an outcome shows who made it. The alternative is that another lead has to do those things.
- **What if the weather moved someone, and not a post?** The brief says that every change names a colleague's post, so a forecaster who has only seen a new model run can't revise until a colleague has written something to credit. We kept to that.
- **What if the weather arrives before the cutoff?** A lead can record the outcome early, which ends the forecasting at that moment. Numbers that changed between the first snowflake and the record still count, since dropping them would change people's last numbers.
- **What if the server's clock is set back across a cutoff?** We go by the clock, since it may have been fast, so the question is open again until the cutoff comes round. That's the one way in which a closed question can reopen, and by then everyone may have read a blind one. Close now or a recorded outcome keeps it closed, and a late post still earns no credit. The alternative is to close it for good the first time that the clock passes its cutoff, and then a clock that jumped ahead would end every open question.
- **May a question be reworded once it has a post?** It may until it has a number, so a post can end up under a question that it didn't answer, and it can't be edited. The alternative is to fix the wording at the first post.
- **Should names be left to their owners?** Nobody can take a colleague's name, so two people who really share one need an initial. A look-alike from another alphabet still gets through. The alternative is that only a lead can change a name.
- **Is 500 changes a day the right allowance?** The brief has no limit, but with none, one account could stop the board for good in seconds. With it, an account can add 8 MB a day, so about three weeks of that in one thread would do the same. A lead has that long to disable them. The alternative is to let an admin hide posts.

## Rules that must always hold

### Who may do what
- Only people whom a lead has invited can sign in, so a forecaster can't make a second account to credit their own posts. A visitor sees nothing.
- A **forecaster** reads the board, gives and revises their own number, and writes posts.
- A **shift lead** can also pose a question, change or close any open one, record what happened, and invite or disable forecasters.
- An **admin** can do all that a lead can, and gives out the roles.
- Only leads and admins see email addresses.
- Every account has a name that can be seen, and nobody can take a colleague's, whatever its case or spacing. Once someone has accepted their invitation, only they can change it.

### Numbers and credit
- Nobody can credit their own post.
- Nobody gives or changes a number after the cutoff.
- Each revision changes the number, and credits exactly one post, which is in the same thread.
- A post that was written after the cutoff earns no credit.
- A forecaster's credits add up to the net distance between their first and last numbers.
- No new revision takes one forecaster's total for one post beyond 100 either way, or further beyond it. That total is the sum of the moves that they've credited to the post, with up as plus and down as minus, whatever the outcome.
- Nobody gives or changes a number for someone else.
- A number that has been given stays on the record. Revising adds to it.

### Posts
- Nobody posts in someone else's name.
- A post is never edited or removed, so it always says what it said when it moved someone.

### Questions
- Only a lead poses or changes a question, or records its outcome. A question is never removed.
- Once a cutoff has passed, it never moves, so a closed question never reopens. A cutoff is never set in the past.
- A question's wording doesn't change once anyone has given a number, or once it has closed.
- No number changes once a lead has closed the question or recorded its outcome, whatever the clock says.
- A wrong outcome can be corrected, and the earlier record stays on show.
- A blind start can't be added or lifted once the question is posed, and who posed it never changes.
- While a question with a blind start is open, nobody sees its numbers or posts before giving a number, not even the lead who posed it. A call reads a thread only as the person who made it.

## Other rules that a user would notice
- A number is a whole percentage from 0 to 100. A mistyped first number can only be put right by a revision.
- A move earns a point for each percentage point that it went toward what happened, and loses one for each that it went away.
- A post can be credited any number of times, by the same person too, and its author needn't have given a number.
- A move that would take a total past 100 is refused whole, and never trimmed. A total that was saved past 100 keeps its points, and a move that brings it back is accepted.
- Only posts that moved someone are ranked. Those that tie share a place, and the earlier is listed first.
- A lead can call a question off. It then has no ranking, and doesn't count in the standings.
- A cutoff has to be within the next year, and the moment of the cutoff is already too late.
- The thread stays open after the cutoff. A post is marked as late just if its question had closed when it was written, whatever happens to the clock or the cutoff afterward.
- A blind start is the default. It doesn't hide how many people have given a number, and you can't post until you can read. A lead needs no number to edit, close or settle the question.
- A post that a lead has already saved on their own blind question stays, and can be credited. Until they give a number, it's hidden from them like the rest.
- The office's number is the median of everyone's latest, with a half rounded up.
- Of the best posts in the standings, those that tie are listed with the most recently settled question first. People who tie are listed by name.
- A question belongs to a period of the standings by when its outcome was first recorded.
- A question can have 160 characters, what counts as a yes 1,000, a post 4,000 and an observation 500.
- One person can save 500 changes in a day, counted from midnight UTC. Posts, numbers, changes to questions and names all count, and so do invitations. Signing in, giving a role and disabling someone don't.
- An admin whom the settings add is called Admin, or Admin 2 and so on if that's taken, until they change it.
- Someone who has been disabled keeps their posts, numbers and points.
- An invitation can be withdrawn until it's accepted, which ends its link and frees the address. Only an admin can withdraw one to be a lead or an admin.
