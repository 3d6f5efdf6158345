# The Post That Moved Us

This is a discussion board for a forecast office, which shows whose arguments were worth listening to. A shift lead poses a question, and forecasters give a percentage and argue their case. Whenever they change their number, they name the colleague's post that moved them. Once the lead has recorded what happened, the posts are ranked by how many points they moved people toward the truth or away from it.

## Trying it
The board is written in Stet. Run this in the project's folder to start the server, with yourself as its admin:

    ADMIN_EMAIL=you@example.com ADMIN_PASSWORD=a-long-password stet run

An admin can do all that a shift lead can. You'll play two colleagues as well, by turns in one browser.

1. **Invite two colleagues.** Open http://127.0.0.1:8080, and sign in with that email and password. Under People, invite `Ann` at `ann@example.com`, and then `Bo` at `bo@example.com`. No mail is sent, and each invitation's link is printed in your terminal instead.
2. **Pose a question.** Go to the Board, and press "Pose a question". Ask `Snow by Friday?`, choose a cutoff some time tomorrow, and press "Put it on the board".
3. **Give a number and write a post, as Bo.** Open Bo's link, set the password `bos-long-password`, press "Sign in with it", and sign in as bo@example.com. Open the question, enter `70`, and press "Give my number". Under "Make your case", write `Cold air is pooling in the valley.` and press "Post".
4. **Revise a number, as Ann.** Use Ann's link in the same way, with the password `anns-long-password`. Open the question and give `30`, and Bo's post appears. Press "This moved me" on it, enter `55`, and press "Move my number".
5. **Record the outcome, as yourself.** Sign out from the menu under Ann's name, and sign in as you@example.com. Open the question, press "Record the outcome", choose "It happened", and press "Record it".

Bo's post now heads "The posts that moved us" with **+25**, since it took Ann 25 points closer to the truth. If it hadn't snowed, the post would have −25. The Standings add up such points across questions, beside each forecaster's Brier score.

You'll meet three more ideas as you use it, and [NOTES.md](NOTES.md) has the full rules.
- A *blind start* hides a question's numbers and posts until you've given your own number. That's why Ann couldn't see Bo's post at first.
- Two posts can *share* a move. The first takes the forecaster halfway, and the second goes on from there.
- A lead can record when the answer became known. Numbers from then on are *hindsight*, which stays on show but doesn't count in any score.

## What's proved
These hold for every call to the server.
- **The record is honest.** Nobody gives a number or writes a post in someone else's name. No number is given or changed once its question has closed, and no earlier number, post or outcome is edited or removed.
- **Only a lead or an admin poses, changes or settles a question.** Its wording is fixed once it has a number, and a cutoff that has passed doesn't move.
- **Credit goes to the posts that were named.** Each has to be a colleague's post in that thread, and written in time. No revision takes one forecaster's total for one post beyond 100 either way, or further beyond it.
- **The points add up.** A forecaster's points that count equal the net distance from their first number to the last that counts. A question's ranking gives each post just the points that were credited to it and count, with the best first, and the standings give them to its author. Hindsight changes neither a question's ranking nor its medians.
- **A blind start holds.** While the question is open, it keeps out just the people who haven't given a number. Its screen and its card on the board tell them nothing of its numbers and posts but how many people have answered. Nor does a refusal, if they try to post, revise or record an outcome.
- **Fair calls are accepted.** A number, a revision, a post or a lead's change to a question is accepted just when the rules allow it, and is saved as it was entered. This leaves out two refusals: of a change past the day's allowance, and of an edit that clashes with another lead's.
- **Threads, names and invitations have limits.** No post takes a thread past its limits, every new name passes the server's checks, and every invitation adds one to its sender's count for the day.

### What the proofs leave out
- They cover what the server saves and sends, and not how the page shows it. They trust Stet's store, and its sign-in to say who is calling. Nothing checks data that was saved some other way.
- They're about accounts, and not people. A lead who invites a second address of their own can use it to credit their own posts, or to read a blind question.
- They go by the server's clock. If that's set back across a cutoff, the question is open again, even to people who have read a blind one by then. It stays closed if a lead has closed it or recorded its outcome.
- They don't promise a reply, since data can grow too large for a request (see Limits). Nor do they cover what a reply's timing might give away.
- The compiler checks that every query asks whether its caller may read a thread, but not that it passes the server's own time and data. Take care over that in a new one.

Three rules aren't proved, but are checked on every change: nobody goes past the day's allowance, every account has a name, and nobody renames a colleague who has accepted their invitation.

## What's only tested
- Brier scores, the best posts in the standings, the board and the archive are only tested. So are each period's length, and that no question is counted twice. Random seasons are played against a plain model, and the answers are compared.
- Some of what a question's screen is sent is only tested too: its heading and outcome, people's names, which numbers are yours, the words that the ranking quotes, the order and times of the posts, what each replies to, and the number beside its author.
- Tests check that no other reply gives away a blind question or an email address, that a refusal says why, and that no sequence of calls panics.
- Tests check what the server's checks on names accept, that an invitation is saved as just one change, and that naming a second post changes no Brier score and no number on the board.
- Tests cover the whole page, accounts and roles, people acting at once, lost replies, crashes and restarts. Scripts fill a thread with the largest posts, and ask Chromium whether a name turns round the text beside it.

## Limits
A thread takes 2,000 posts, and 500 from any one person, late ones included. One person can save 500 changes a day, and each invitation is one of them. “Forgot your password?” has a limit of its own, which is one mail in ten minutes for each account.

- One forecaster can credit one post with a net 100 points at most, up or down. Swings that are spread over several posts are allowed, since an honest week can look like that. So one person can still give a colleague, or cost them, more than 100 points on a question.
- Names are compared by their visible letters, with their accents, and their digits, so "B o" and "bo." are both Bo. Two things that can mislead are allowed: look-alike letters, such as a Cyrillic о for a Latin o, and a name that a colleague has given up.
- Nothing shows that a question was reworded after a post was written, though that can reverse what the post seems to say.
- A question's screen gives no year in its dates.
- A lead isn't told if the mail relay refuses an invitation.

### What could still grow too large
Nothing is ever removed, and a request may use 256 MB and ten seconds of the processor. Only the day's allowance slows these down, so a lead has to notice and disable the account.
- **Revisions on one question.** With a full thread of the largest posts and the longest names, 25,000 shared revisions opened, and 30,000 stopped that question's screen, though not the board. That's two months of one account's allowance. With short names, 60,000 opened.
- **Corrections of one outcome,** which are all kept with the question, and read by every screen that lists it.
- **The number of questions.** The board reads every unsettled thread, and the archive and the standings every settled one, at about 20 ms for a full thread of the largest posts. So some hundreds of those would stop them. The standings also hold every revision of their period. With twelve people and 36 shared revisions on each question, 4,400 questions took under 80 MB.
- **The number of people,** since each new name is compared with all the others, and People lists them all.
- **All the data together,** which has to fit in half of the server's memory. One account can add 8 MB a day.
- **A thread that was saved before the limit** stays as it is. With about 8,500 of the largest posts, it still stops its own screen and the board, and once it's settled, the archive and the standings.
- **The page,** which draws a whole thread. A full one of the largest posts takes Chromium about 7 seconds. If its posts are mostly line breaks, it takes longer, and can be taller than a browser will scroll.

## Putting it online
Stet's pages are experimental.

For a hosting service, run `stet release --verify --target x86_64-linux-gnu` and then `stet deploy docker`, which adds a Dockerfile and out/backup. Ship everything in out/, and give it these settings. `stet doc DEPLOY BACKUPS` has the rest.
- HOST=0.0.0.0 serves other machines, and PORT is 8080 by default. HOSTS lists the names that people call it by, separated by commas, such as board.example.com or a router's nas.lan or nas.fritz.box. The server refuses any other, apart from an address or a local name such as localhost.
- STET_BEHIND_PROXY=https says that a proxy in front of it handles TLS. With no proxy, as on a local network, set it to `none`. Passwords and cookies then travel unencrypted.
- DATA is the folder that it saves in, which has to be on a disk that lasts. After the first start, set DATA_THERE=1, so that it won't start empty if that disk is missing. Back it up with `out/backup --from FOLDER --to NEW_FOLDER`, and never with cp.
- ADMIN_EMAIL and ADMIN_PASSWORD add an admin. Use an address that's yours, since its mail can reset the password. If no admin can sign in, a new address adds another.
- SMTP is the mail relay's HOST:PORT, and SMTP_LOGIN is user:password@HOST if it needs a login. MAIL_FROM is the sender's address, and SITE_URL is where a mail's links lead.

The server starts without an admin too, but accounts are by invitation only, so nobody can sign in until there is one. Admins can demote or disable each other.

## Working on it
The tests need Node 22.15 or later, and [AGENTS.md](AGENTS.md) says what to take care over.

    stet prove             # proves the claims
    stet test --scripts    # runs the tests, floods the built server, and reads its page in Chromium
    stet accept            # records the saved types, after they change

- src/ is the server. Start at state.stet and rules.stet for what's saved, access.stet for who may see it, and path.stet and scoring.stet for the points.
- credit.stet, rows.stet and src/proofs/ say what the claims measure the code against, and blindness.stet proves the blind start. proofs/ at the top is Stet's own record of its longer searches.
- site/src/ is the page, with a `_screen` file for each address, and share/ has what both sides use.
- Each .tests file is named after what it tests. src/office.tests has the people and the steps that scenes share, and src/saved_office.tests builds saved rows directly. src/walkthrough.tests follows the example above.

The page uses Stet's look, data table, dialogs, menus, toasts and tooltips. It leaves the combobox, since a thread's posts fit in a plain select, and tabs, since a question's chart and thread are meant to be read together. Stet has no part for charts, so that one is drawn by hand.
