# The Post That Moved Us

A discussion board for a forecast office. A shift lead poses a question, and forecasters give a percentage and argue their case. Whenever they change their number, they name the colleague's post that moved them. Once the lead has recorded what happened, the posts are ranked by how many points they moved people toward the truth or away from it.

Two posts can share a move. The first takes the forecaster halfway and the second goes on from there, so 30 to 60 is 30 → 45 and 45 → 60. Points are whole, so the first post gets an odd one, and a move of a single point can't be shared.

One forecaster can credit one post with a net 100 points at most, up or down. That limit is for each post, so swings that are spread over several posts are allowed, since an honest week can look like that. One person can therefore still give a colleague, or cost them, more than 100 points on a question.

With a yes or a no, the lead can say when the answer became known, then or at any time afterward. Numbers from that time on are *hindsight*. They stay on show, and are left out of every score.

Each question has a chart of everyone's path, and can have a *blind start*, which hides the others' numbers and posts until you've given your own, even if you posed the question. The standings add up the points across questions, beside each forecaster's Brier score. [NOTES.md](NOTES.md) has the rules.

## Limits
A thread takes 2,000 posts, and 500 from any one person, late ones included. A full thread still takes numbers and credit. One person can save 500 changes a day, and each invitation is one of them.

Names are compared by their visible letters, with their accents, and their digits, so "B o" and "bo." are both Bo. Two things that can mislead are allowed: look-alike letters, such as a Cyrillic о for a Latin o, and a name that a colleague has given up. A name that's already saved stays, even if it would be refused now.

### What could still grow too large
Nothing is ever removed, and a request may use 256 MB and ten seconds of the processor. Only the day's allowance slows these down, so a lead has to notice and disable the account.
- **Revisions on one question.** With a full thread of the largest posts and the longest names, 25,000 shared revisions opened, and 30,000 stopped that question's screen, though not the board. That's two months of one account's allowance. With short names, 60,000 opened.
- **Corrections of one outcome,** which are all kept with the question, and read by every screen that lists it.
- **The number of questions.** The board reads every unsettled thread, and the archive and the standings every settled one, at about 20 ms for a full thread of the largest posts. So some hundreds of those would stop them. The standings also hold every revision of their period. With twelve people and 36 shared revisions on each question, 4,400 questions took under 80 MB.
- **The number of people,** since each new name is compared with all the others, and People lists them all.
- **All the data together,** which has to fit in half of the server's memory. One account can add 8 MB a day.
- **A thread that was saved before the limit** stays as it is. With about 8,500 of the largest posts, it still stops its own screen and the board, and once it's settled, the archive and the standings.
- **The page,** which draws a whole thread. A full one of the largest posts takes Chromium about 7 seconds. If its posts are mostly line breaks, it takes longer, and can be taller than a browser will scroll.

## Starting it
It's written in Stet, and its tests need Node 22.15 or later.

    ADMIN_EMAIL=you@example.com ADMIN_PASSWORD=a-long-password stet run

Open http://127.0.0.1:8080, sign in with those, and invite your shift leads and forecasters under People. `stet run` prints each invitation's link instead of mailing it. The server also starts with no settings, but accounts are by invitation only, so nobody can sign in until there's an admin. Admins can demote or disable each other.

    stet prove             # proves the claims
    stet test --scripts    # runs the tests, floods the built server, and reads its page in Chromium
    stet accept            # records the saved types, after they change

## What's proved
The proofs are about what the server saves and sends, and not about how the page shows it. They trust Stet's store, and its sign-in to say who is calling. They also have these limits:
- **They're about accounts, and not people.** A lead who invites a second address of their own can use it to credit their own posts, or to read a blind question.
- **They go by the server's clock.** If that's set back across a cutoff, the question is open again until the cutoff comes round, even to people who have read a blind one by then. It stays closed if a lead has closed it or recorded its outcome.
- **They don't promise a reply.** Data that's too large for a request stops every screen that needs it (see Limits, above).

### What can't be saved
No call to the server can do any of these. They're also checked before each change is saved, but nothing checks data that was saved some other way.
- Give or change a number at or after the cutoff, or once a lead has closed the question or recorded its outcome.
- Save a revision that leaves the number as it was, or that credits the forecaster's own post, a late post, or one that isn't in that thread. That goes for both posts of a shared move.
- Save a revision that names one post twice, or that shares a single point between two.
- Save a revision that takes one forecaster's total for one post beyond 100 either way, or further beyond it.
- Save a post as in time if its question has closed, or as late if it's open.
- Add a post that takes a thread past 2,000, or past 500 from its author.
- Give a number, write a post or pose a question in someone else's name.
- Edit or remove an earlier number, a post or a recorded outcome, or remove a question.
- Record that the answer became known before the question was posed, or in the future, or on a question that's being called off.
- Move a cutoff that has passed, set one in the past, or reword a question that has a number or has closed.
- Add or lift a question's blind start, or change who posed it.
- Give someone a new name that the server takes to be a colleague's, to have no letter or digit, or to force the direction of text. How it tells is only tested.
- Pose, change or settle a question, or set someone else's name, unless the caller is a lead or an admin.

### What a call does
- A number, a revision or a post is accepted just when the rules in NOTES.md allow it, and is saved as it was entered. So is posing, editing, closing or settling a question. The proof leaves out two refusals: of a change past the day's allowance, and of an edit that clashes with another lead's.
- A revision credits the very posts that were named, in their order. A shared move is saved as one revision, and one that's refused changes no number.
- Recording an outcome, with a time or without, changes no number and no post. A correction leaves the first record, and so the question's period in the standings, as it was.
- An invitation, repeated or not, adds one to its sender's count for the day, and no other call can invite anyone. That it's then saved as just one more is only tested. “Forgot your password?” mails a link too, and has Stet's own limit of one in ten minutes for each account.
- Withdrawing an invitation removes that person's name, and nobody else's.

### The scoring, from the saved rows to the reply
- **A question's screen** is sent all of that question's saved numbers and posts, and no others, with each post's text and author, and the late ones marked. Each revision is one credit for the post that it named, or two halves for the two.
- **A shared move's halves** go from the old number to the halfway point, and from there to the new one. They differ by a point at most, and the first is never the shorter. Both count or neither does. The medians on a question's screen, and each forecaster's last number there, come from the numbers that were given, and never from a halfway point.
- **Hindsight** begins when the answer became known, according to the latest record of the outcome. A number from then on is hindsight, and so are that forecaster's later ones. The rest count, and with no time they all do. The screen is sent which numbers are hindsight and how many, and which posts are from then on and aren't late. The ranking and the medians are just what they would be if no hindsight number had been given.
- **A forecaster's points that count** add up to the net distance from their first number to the last that counts, whether the answer is yes or no. With their hindsight points, they add up to the distance to their very last.
- **The ranking** lists each post that has a credit that counts, once, and no others. A post has the points of those credits, so together they have all the points that count. The best comes first, and those that tie share a place, with the earlier first. There's no ranking without a yes or a no.
- **The office's number** on a question's screen is the median of each forecaster's last number that counts, with a half rounded up.
- **The standings** take in just the questions that were first settled in the period and now have a yes or a no, and only the numbers that count. Each person has the points of their own posts, a place that follows from those, how many questions they were scored on, and how much closer to the truth they came. The authors have between them all that the forecasters gained, and "Who moved you" adds up to what you gained. That no question is counted twice, and how long each period is, are only tested.

### A blind start
- While a blind question is open, its numbers and posts are hidden from just the people who haven't given a number, even the lead who posed it. So they're still hidden from you when you give your first.
- If you're kept out, the question's screen and its card on the board tell you nothing of them but how many people have given a number. Nor does a refusal, if you try to post, revise or record an outcome. The server's other replies are only tested, and nothing covers how long a reply takes or when it comes.
- No query can read a thread without asking whether its own caller may. The compiler checks that it asks, but not that it passes the server's own time and data, so take care over that in a new one.

## What's checked as it runs
A change is refused if it would leave an account without a name, or let someone rename a colleague who has accepted their invitation. So is one that would take someone past a day's allowance of changes, even if its call would otherwise be accepted. Neither is proved.

## What's only tested
- Brier scores, the best posts in the standings, the board and the archive, and people's names wherever they're shown. A test plays random seasons of some twenty questions against the server and a plain model, and compares what they say. Another checks that all of those scores are as if no hindsight number had been given, even if the clock ran backward, and that clearing the time brings them back.
- The rest of a question's screen: its heading and outcome, which numbers are yours, the order and times of the posts, what each replies to, and the words that the ranking quotes. Also the number beside a post's author, and whether it's marked as hindsight.
- That naming a second post changes no Brier score, no number on the board and no number beside an author.
- That a refusal says why, and that no sequence of calls panics.
- That no other reply gives away a blind question's numbers and posts, or an email address. A test changes the secret, and compares all that outsiders are sent, whoever's id they pass. A script adds a query that reads as a colleague, and expects it not to compile.
- How names are compared. A test tries every blank, sign and invisible character that Unicode lists.
- Size. A script fills a thread of the built server with the largest posts, and asks for that question, the board, the archive and the standings, before a restart and after it. A test checks that no list of questions holds more than a few threads in memory.
- That no name turns round the figures and words beside it. A script asks Chromium where each character is drawn, on every screen that shows people's names.
- Everything on the page, including the chart, the office's range, what the dialog says that each post will get, that a correction's dialog keeps the exact time, and that the Edit dialog locks the wording that was answered.
- Accounts, invitations and roles, people acting at once, lost replies, crashes and restarts.

## Finding your way
- src/ is the server. Start at state.stet and rules.stet for what's saved, access.stet for who may see it, and path.stet and scoring.stet for the points.
- credit.stet, rows.stet and src/proofs/ say what the claims measure the code against, and blindness.stet proves the blind start. proofs/ at the top is Stet's own record of its longer searches.
- site/src/ is the page, with a `_screen` file for each address, and share/ has what both sides use.
- The .tests files are the tests, and src/office.tests has the people and the steps that they share.

The page uses Stet's look, data table, dialogs, menus, toasts and tooltips. It leaves the combobox, since a thread's posts fit in a plain select, and tabs, since a question's chart and thread are meant to be read together. Stet has no part for charts, so that one is drawn by hand.

## Putting it online
Stet's pages are experimental.

For a hosting service, run `stet release --verify --target x86_64-linux-gnu` and then `stet deploy docker`, which adds a Dockerfile and out/backup. Ship everything in out/, and give it these settings. `stet doc DEPLOY BACKUPS` has the rest.
- HOST=0.0.0.0 serves other machines, and PORT is 8080 by default. HOSTS lists the names that people call it by, separated by commas, such as board.example.com or a router's nas.lan or nas.fritz.box. The server refuses any other, apart from an address or a local name such as localhost.
- STET_BEHIND_PROXY=https says that a proxy in front of it handles TLS. With no proxy, as on a local network, set it to `none`. Passwords and cookies then travel unencrypted.
- DATA is the folder that it saves in, which has to be on a disk that lasts. After the first start, set DATA_THERE=1, so that it won't start empty if that disk is missing. Back it up with `out/backup --from FOLDER --to NEW_FOLDER`, and never with cp.
- ADMIN_EMAIL and ADMIN_PASSWORD add an admin. Use an address that's yours, since its mail can reset the password. If no admin can sign in, a new address adds another.
- SMTP is the mail relay's HOST:PORT, and SMTP_LOGIN is user:password@HOST if it needs a login. MAIL_FROM is the sender's address, and SITE_URL is where a mail's links lead.
