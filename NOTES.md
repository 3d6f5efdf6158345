# Notes

## Open questions about the spec
- **What if the weather moved someone, and not a post?** The brief says that every change names a colleague's post, so a forecaster who has only seen a new model run can't revise until a colleague has written something to credit. We kept to that.
- **What if the weather arrives before the cutoff?** A lead can record the outcome early, which ends the forecasting at that moment. Numbers that changed between the first snowflake and the record still count, since dropping them would change people's last numbers.
- **Can friends inflate a post?** Someone can go down while crediting one post, and back up while crediting another. Their own credits still add up, but the two posts gain and lose the same amount. Every move is shown with its forecaster's name, and nothing else prevents it.
- **May a lead forecast on a question that they will settle?** We let them, since a shift lead is a forecaster too. Each record of an outcome shows who made it.

## Rules that must always hold

### Who may do what
- Only people who have been invited can sign in, so nobody can make a second account to credit their own posts. A visitor sees nothing.
- A **forecaster** reads the board, gives and revises their own number, and writes posts.
- A **shift lead** can also pose a question, change or close any open one, record what happened, and invite or disable forecasters.
- An **admin** can do all that a lead can, and gives out the roles.
- Only leads and admins see email addresses.

### Numbers and credit
- Nobody can credit their own post.
- Nobody gives or changes a number after the cutoff.
- Each revision credits exactly one post, which is in the same thread.
- A forecaster's credits add up to the net distance between their first and last numbers.
- Nobody gives or changes a number for someone else.
- A number that has been given stays on the record. Revising adds to it.

### Posts
- Nobody posts in someone else's name.
- A post is never edited or removed, so it always says what it said when it moved someone.

### Questions
- Only a lead poses or changes a question, or records its outcome. A question is never removed.
- Once a cutoff has passed, it never moves, so a closed question never reopens. A cutoff is never set in the past.
- A question's wording doesn't change once anyone has given a number.
- No number changes once an outcome has been recorded.
- A wrong outcome can be corrected, and the earlier record stays on show.
- While a question with a blind start is open, you see nobody's numbers or posts until you've given a number of your own, unless you posed it.
