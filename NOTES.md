# Notes

## Open questions about the spec
There are none.

## Rules that must always hold

### Who may do what
- Only people whom a lead has invited can sign in, so a forecaster can't make a second account to credit their own posts. A visitor sees nothing.
- A **forecaster** reads the board, gives and revises their own number, and writes posts.
- A **shift lead** can also pose a question, change or close any open one, record what happened, and invite or disable forecasters.
- An **admin** can do all that a lead can, and gives out the roles.
- Only leads and admins see email addresses.
- Every account has a name. Once someone has accepted their invitation, only they can change it.
- Nobody can take a colleague's name by adding or changing blanks, punctuation or invisible characters. Names are compared by their visible letters, with their accents, and their digits, whatever their case. A new name, or an invitation's, has a letter or a digit, and no character that forces the direction of text.
- A name that's already saved stays, even if it would be refused now, and its owner works as before.

### Numbers and credit
- Nobody can credit a post that their own account wrote.
- Nobody gives or changes a number after the cutoff.
- Each revision changes the number, and credits one post or two different ones, which are in the same thread. Every credit moves the forecaster by at least a point.
- Two posts share a move by halves: the first takes the forecaster halfway, and the second goes on from there. Each half is a credit like any other, and every rule here applies to it.
- There are no half points. The first post gets an odd point, up or down, so 30 to 55 is 30 → 43 and 43 → 55. A move of one point can't be shared.
- Each point of a move goes to exactly one post, which is what SPEC.md means by "exactly one post".
- A shared move is one revision, which is saved whole or not at all. Its halves both count, or are both hindsight.
- The halfway point is never taken for the forecaster's number, by a median, a Brier score, the board or the badge on a post.
- A post that was written after the cutoff earns no credit.
- A forecaster's credits add up to the net distance between their first and last numbers, hindsight included.
- No new revision takes one forecaster's total for one post beyond 100 either way, or further beyond it. That total is the sum of the moves that they've credited to the post, with up as plus and down as minus, whatever the outcome.
- Nobody gives or changes a number for someone else.
- A number that has been given stays on the record. Revising adds to it.

### Hindsight
- With a yes or a no, a lead may record when the answer became known. That's never before the question was posed or in the future, and a question that's called off has no such time.
- A number that was given at or after the standing record's time is *hindsight*. So are all of that forecaster's later numbers on the question, even if the server's clock was set back. The rest count, and with no time they all do.
- Every post's points and place, every median and Brier score, and the standings are just what they would be if no hindsight number had ever been given.
- A forecaster's points that count add up to the net distance from their first number to the last that counts. Their hindsight points count nowhere, and make up the rest of the way to their very last number.
- Recording a time never changes or removes a number or a post, so clearing it brings back every score.

### Posts
- Nobody posts in someone else's name.
- A post is never edited or removed, so it always says what it said when it moved someone.
- No new post takes a thread past 2,000 posts, or past 500 from one person, late ones included. So no amount of new posting in one thread stops its question, the board, the archive or the standings from opening.

### Questions
- Only a lead poses or changes a question, or records its outcome. A question is never removed.
- Once a cutoff has passed by the server's clock, it never moves, so no call reopens a closed question. A cutoff is never set in the past.
- A question's wording doesn't change once anyone has given a number, or once it has closed.
- No number changes once a lead has closed the question or recorded its outcome, whatever the clock says.
- A wrong outcome can be corrected, and the earlier record stays on show with its time. Adding, changing or clearing the time is a correction like any other, however long ago the question was settled.
- A blind start can't be added or lifted once the question is posed, and who posed it never changes.
- While a question with a blind start is open, nobody sees its numbers or posts before giving a number, not even the lead who posed it, or one who is recording its outcome. A call reads a thread only as the person who made it.

## Other rules that a user would notice
- A number is a whole percentage from 0 to 100. A mistyped first number can only be put right by a revision.
- A move earns a point for each percentage point that it went toward what happened, and loses one for each that it went away.
- Every revision names a colleague's post, even after a new model run. So nobody can revise until a colleague has written something to credit.
- The dialog offers a second post once there are two that you could name. It starts empty, may have the same author as the first, and what each will be credited with is shown before you save.
- A shared move is one revision in the office's count, one number among those set aside as hindsight, one change in the day's allowance, and one step of the chart's "Move by move". Your card and the chart name both posts.
- A post can be credited any number of times, by the same person too within their total of 100, and its author needn't have given a number.
- The rule against crediting your own post is about accounts. Leads invite people, and nothing can tell if one invites a second address of their own.
- A lead may forecast on a question that they will settle. Each record of an outcome shows who made it.
- A lead can end the forecasting early, by closing the question or recording its outcome.
- A lead types the time when the answer became known, in their own zone, or picks a post, which means the exact moment when it was written. A time after the cutoff is allowed. The dialog and the outcome show it in UTC too.
- Typing the minute in which the question was posed means the moment when it was posed.
- A correction starts from the standing record, and keeps its exact time unless the lead changes that. To call off a question that has a time, they have to clear it. A record that's the same as the standing one is refused.
- Someone whose first number is hindsight isn't scored on that question, and it isn't among their questions in the standings. Their posts still earn what colleagues credited to them in time.
- The office's range, its counts of forecasters and revisions, and a settled question's line on the board and in the archive take in only the numbers that count.
- Hindsight stays on show, and is marked in words. The outcome says how many numbers are set aside, and your own card says which of yours was the last to count.
- When there's a time, "Where the points came from" has each forecaster's last number to count, beside their very last.
- A post that was written at or after the time is marked as hindsight, unless it's marked late. That goes by the post's own time, and decides no points. So if the clock was set back, such a post can have a credit that counts.
- The chart marks the time in both views. It stretches to reach it, unless that would more than double its span, and then the mark stands at the edge and says so.
- A move that would take a total past 100 is refused whole, and never trimmed. So is a shared move if either half would, and the refusal says which post. A total that was saved past 100 keeps its points, and a move that brings it back is accepted.
- Only posts with a credit that counts are ranked. Those that tie share a place, and the earlier is listed first. A question's screen shows the first five, even if the sixth ties, with a button for the rest.
- A lead can call a question off. It then has no ranking, and doesn't count in the standings.
- A cutoff has to be within the next year, and the moment of the cutoff is already too late.
- A scheduled cutoff goes by the server's clock. If that's set back across it, the question is open again until the cutoff comes round, though by then everyone may have read a blind one. Close now or a recorded outcome keeps it closed.
- An open question can be reworded until it has a number, even if it has posts, since a post may be asking for just that. If the first number comes while a lead is editing, their dialog goes back to the saved wording and locks it, says so if they had changed it, and keeps their cutoff.
- The thread stays open after the cutoff. A post is marked as late just if its question had closed when it was written, whatever happens to the clock or the cutoff afterward.
- A post that's past a thread's limit is refused with the reason, and what was typed stays. Someone whom a blind start keeps out is only told to give a number first. A full thread still takes numbers and credit, and one that was saved past a limit keeps all its posts.
- A blind start is the default. It doesn't hide how many people have given a number, and you can't post until you can read. A lead needs no number to edit, close or settle the question.
- A post that a lead has already saved on their own blind question stays, and can be credited. Until they give a number, it's hidden from them like the rest.
- The office's number is the median of everyone's latest that counts, with a half rounded up.
- Of the best posts in the standings, those that tie are listed with the most recently settled question first. People who tie are listed by the character codes of their names, so Zoe comes before de Vries and Émile.
- A question belongs to a period of the standings by when its outcome was first recorded.
- A question can have 160 characters, what counts as a yes 1,000, a post 4,000 and an observation 500.
- One person can save 500 changes in a day, counted from midnight UTC. Posts, numbers, changes to questions and names all count, and so does each invitation, repeated or not. One that's refused sends no mail, and leaves the last link working. Signing in, giving a role and disabling someone don't.
- People choose their own names, and two who really share one need an initial. Someone whose saved name would be refused now can save it again unchanged, but can't go back to it once they've given it up.
- In a name, a "letter" that's drawn as a blank, an apostrophe or the stroke that stretches an Arabic word counts as punctuation, and so does a sign such as ™. The left-to-right and right-to-left marks count as forcing the direction, and the joiners that Persian needs don't.
- Wherever a name appears, the figures and words around it are drawn as they are for any other. The name itself runs in the direction of its first letter.
- An admin whom the settings add is called Admin, or Admin 2 and so on if that's taken, until they change it.
- Someone who has been disabled keeps their posts, numbers and points.
- An invitation can be withdrawn until it's accepted, which ends its link and frees the address. Only an admin can withdraw one to be a lead or an admin.
