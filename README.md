# The Post That Moved Us

A discussion board for a forecast office. A shift lead poses a question, and forecasters give a percentage and argue their case. Whenever they change their number, they name the colleague's post that moved them. Once the lead has recorded what happened, the posts are ranked by how many points they moved people toward the truth or away from it.

Each question has a chart of everyone's path, and can have a *blind start*, which hides the others' numbers and posts until you've given your own. The standings add up the points across questions, beside each forecaster's Brier score. [NOTES.md](NOTES.md) has the rules.

## Starting it
It's written in Stet, and its tests need Node 22.15 or later.

    ADMIN_EMAIL=you@example.com ADMIN_PASSWORD=a-long-password stet run

Open http://127.0.0.1:8080, sign in with those, and invite your shift leads and forecasters under People. `stet run` prints each invitation's link instead of mailing it. The server also starts with no settings, but accounts are by invitation only, so nobody can sign in until there's an admin. Admins can demote or disable each other.

    stet prove             # proves the claims
    stet test --scripts    # runs the tests, and opens the built server's page in Chromium
    stet accept            # records the saved types, after they change

## What's proved
No call to the server can do any of these. They're also checked before each change is saved.
- Give or change a number at or after the cutoff, by the server's clock, or once an outcome is recorded.
- Save a revision that credits the forecaster's own post, or a post that isn't in that thread.
- Give a number, write a post or pose a question in someone else's name.
- Edit or remove an earlier number, a post or a recorded outcome.
- Move a cutoff that has passed, set one in the past, or reword a question that has a number.
- Pose, change or settle a question, unless the caller is a lead or an admin.

The scoring is proved too, for any numbers:
- Each revision becomes one credit, for the post that it named. Whether the answer is yes or no, a forecaster's credits add up to the net distance between their first and last numbers.
- A post's score is the points of just the moves that named it. The ranking leaves out no credited post, loses no point, and is in order.

So is the function that decides who may read a blind question's numbers and posts, and the compiler checks that every query goes through it to read one.

## What's only tested
- That a fair call is accepted and saves what was asked for, and that a refusal says why.
- That the right numbers and outcome reach the scoring, and that each query asks on behalf of the right person. A test changes a hidden number and post, and compares all that outsiders are sent.
- Medians, shared places, the standings and Brier scores.
- Everything on the page, including the chart.
- Accounts, people acting at once, lost replies, crashes and restarts.

Nothing can tell that two accounts belong to one person, so that's up to the leads who invite them.

## Finding your way
- src/ is the server. Start at state.stet and rules.stet for what's saved, access.stet for who may see it, and path.stet and scoring.stet for the points.
- site/src/ is the page, with a `_screen` file for each address, and share/ has what both sides use.
- The .tests files are the tests, and src/office.tests has the people and the steps that they share.

The page uses Stet's look, data table, dialogs, menus, toasts and tooltips. It leaves the combobox, since a thread's posts fit in a plain select, and tabs, since a question's chart and thread are meant to be read together. Stet has no part for charts, so that one is drawn by hand.

## Putting it online
Stet's pages are experimental.

For a hosting service, run `stet release --verify --target x86_64-linux-gnu` and then `stet deploy docker`, which adds a Dockerfile and out/backup. Ship everything in out/, and give it these settings. `stet doc DEPLOY BACKUPS` has the rest.
- HOST=0.0.0.0 serves other machines, and PORT is 8080 by default. HOSTS lists the names that people call it by, separated by commas, such as board.example.com or a router's nas.lan or nas.fritz.box. The server refuses any other, apart from an address or a local name such as localhost.
- STET_BEHIND_PROXY=https says that a proxy in front of it handles TLS. With no proxy, as on a local network, set it to `none`. Passwords and cookies then travel unencrypted.
- DATA is the folder that it saves in, which has to be on a disk that lasts. After the first start, set DATA_THERE=1, so that it won't start empty if that disk is missing. Back it up with `out/backup --from FOLDER --to NEW_FOLDER`, and never with cp.
- ADMIN_EMAIL and ADMIN_PASSWORD add an admin. Use an address that's yours, since its mail can reset the password. If no admin can sign in, a new address adds another.
- SMTP is the mail relay's HOST:PORT, and SMTP_LOGIN is user:password@HOST if it needs a login. MAIL_FROM is the sender's address, and SITE_URL is where a mail's links lead.
