# Notes

## Open questions about the spec
There are none.

## Rules that must always hold

### Who may do what
- Only people whom a lead has invited can sign in, so a forecaster can't make a second account to credit their own posts. A visitor sees nothing.
- A **forecaster** reads the board, gives and revises their own number, and writes posts. Nobody gives a number, posts or poses a question in someone else's name.
- A **shift lead** can do that too. Only they and admins can pose a question, change or close any open one, record what happened, invite or disable forecasters, and see email addresses.
- An **admin** can do all that a lead can, and gives out the roles.

### Names
- Every account has a name. Once someone has accepted their invitation, only they can change it.
- A new name, or an invitation's, has a letter or a digit, has no character that forces the direction of text, and isn't a colleague's. Case, blanks, punctuation and invisible characters don't make it a different name, but accents do.
- A saved name that would be refused now stays, and can be saved again unchanged. Its owner can't go back to it once they've given it up.

### Numbers and credit
- Nobody gives or changes a number at or after the cutoff, or once a lead has closed the question or recorded its outcome.
- A number stays on the record, and revising adds to it.
- Each revision changes the number, and credits one post or two. Each is in the same thread, was written by another account, and isn't late.
- Two different posts share a move by halves, and the first gets an odd point, up or down. So 30 to 55 is 30 → 43 and 43 → 55, and a move of one point can't be shared. Each half is a credit like any other, so each point goes to "exactly one post", as SPEC.md asks.
- A shared move is still one revision, wherever revisions are counted. It's saved whole or not at all, its halves both count or are both hindsight, and its halfway point is never taken for the forecaster's number.
- No revision takes one forecaster's total for one post beyond 100 either way, or further beyond it. That total is the sum of the moves that they've credited to the post, with up as plus and down as minus, whatever the outcome. A move that would is refused whole, and if it's shared, the refusal says which post. A total that was saved past 100 keeps its points, and may come back.
- A forecaster's credits add up to the net distance between their first and last numbers. Those that count reach the last number that counts, and their hindsight points make up the rest.

### Hindsight
- With a yes or a no, a lead may record when the answer became known. That's never before the question was posed or in the future, though it may be after the cutoff. A question that's called off has no such time.
- A number that was given at or after the standing record's time is *hindsight*, and so are all of that forecaster's later numbers on the question. The rest count, and with no time they all do.
- Every post's points and place, every median and Brier score, and the standings are just what they would be if no hindsight number had ever been given.
- Recording a time never changes or removes a number or a post, so clearing it brings back every score.

### Posts
- A post is never edited or removed, so it always says what it said when it moved someone.
- The thread stays open after the cutoff. A post is *late* just if its question had closed when it was written.
- No new post takes a thread past 2,000 posts, or past 500 from one person. So no amount of new posting in one thread stops its question, the board, the archive or the standings from opening.

### Questions
- A question is never removed. Who posed it never changes, and nor does whether it has a blind start.
- A cutoff is never set in the past, and never moves once it has passed, so no call reopens a closed question.
- A question's wording doesn't change once anyone has given a number, or once it has closed.
- An outcome can be corrected at any time, and the earlier record stays on show with its time. Adding, changing or clearing when the answer became known is a correction like any other.
- While a question with a blind start is open, nobody sees its numbers or posts before giving a number. That goes for a lead who posed it, has posted on it, or is recording its outcome. A call reads a thread only as the person who made it.

### The server's clock
- Setting the clock back can reopen a question until its scheduled cutoff comes round again, but never one that a lead has closed or settled. It doesn't change which posts are late, or make a forecaster's number count after one of theirs that's hindsight. A post is marked as hindsight by its own time, which decides no points, so a marked post can then have a credit that counts.

## Other rules that a user would notice

### Giving and revising a number
- A number is a whole percentage from 0 to 100. A mistyped first number can only be put right by a revision, and nobody can revise until a colleague has written something to credit.
- A post can be credited any number of times, and its author needn't have given a number.
- The dialog offers a second post once there are two that you could name. It starts empty, may have the same author as the first, and what each will be credited with is shown before you save. Your card and the chart then name both.

### Posing a question, and posting
- A question can have 160 characters, what counts as a yes 1,000, a post 4,000 and an observation 500. A cutoff has to be within the next year.
- A blind start is the default. It doesn't hide how many people have given a number, and you can't post until you can read. A lead needs no number to edit, close or settle the question.
- If the first number comes while a lead is editing, their dialog goes back to the saved wording and locks it, says so if they had changed it, and keeps their cutoff.
- A post that's past a thread's limit is refused with the reason, and what was typed stays. Someone whom a blind start keeps out is only told to give a number first. A full thread still takes numbers and credit.

### Recording the outcome
- A lead may forecast on a question that they will settle. Each record of an outcome shows who made it.
- A lead can call a question off. It then has no ranking, and doesn't count in the standings.
- A lead types the time when the answer became known, in their own zone, or picks a post, which means the exact moment when it was written. Typing the minute in which the question was posed means the moment when it was posed. The dialog and the outcome show the time in UTC too.
- A correction starts from the standing record, and keeps its exact time unless the lead changes that. To call off a question that has a time, they have to clear it. A record that's the same as the standing one is refused.

### Scores
- The office's number is the median of everyone's latest that counts, with a half rounded up. Its range, its counts of forecasters and revisions, and a settled question's line on the board and in the archive also take in only the numbers that count.
- Only posts with a credit that counts are ranked. Those that tie share a place, and the earlier is listed first. A question's screen shows the first five, even if the sixth ties, with a button for the rest.
- Someone whose first number is hindsight isn't scored on that question, and it isn't among their questions in the standings. Their posts still earn what colleagues credited to them in time.
- Hindsight is marked in words, and so is a post from that time on, unless it's marked late. The outcome says how many numbers are set aside. Your own card and "Where the points came from" give the last number to count, as well as the very last.
- The chart marks when the answer became known, in both views. It stretches to reach that time, unless that would more than double its span, and then the mark stands at the edge and says so.
- A question belongs to a period of the standings by when its outcome was first recorded.
- Of the best posts in the standings, those that tie are listed with the most recently settled question first. People who tie are listed by the character codes of their names, so Zoe comes before de Vries and Émile.

### People
- The day's allowance of changes starts again at midnight UTC. Posts, numbers, changes to questions and names all count, and so does sending, repeating or withdrawing an invitation. Signing in, giving a role, disabling or enabling someone, and saving your name unchanged don't. An invitation that's refused sends no mail, and leaves the last link working.
- In a name, a "letter" that's drawn as a blank, an apostrophe or the stroke that stretches an Arabic word counts as punctuation, and so does a sign such as ™. The left-to-right and right-to-left marks count as forcing the direction, and the joiners that Persian needs don't.
- Wherever a name appears, the figures and words around it are drawn as they are for any other. The name itself runs in the direction of its first letter.
- An admin whom the settings add is called Admin, or Admin 2 and so on if that's taken, until they change it.
- Someone who has been disabled keeps their posts, numbers and points.
- An invitation can be withdrawn until it's accepted, which ends its link and frees the address. Only an admin can withdraw one to be a lead or an admin.
