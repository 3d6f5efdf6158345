# Reviews

## 2027-01-09, of f5e3377
I found three bugs, all to do with people's names, and no wrong score, lost data or leak.

I read the server, its claims and the page, and ran the built server with Chromium. I tried shared moves, hindsight and corrections, odd numbers, names, ids and dates, times that were half typed or fell in a change of the clocks, strangers and lower roles, two leads or two devices at once, admins demoting each other, double clicks on a slow network, leaving a half-written post, and a kill with a post on its way. A question with 1,200 posts and 3,600 shared revisions took the server 82 ms, and the page about 5 s. I didn't try a real mail relay, a release or a backup.

### Bugs, worst first
1. **A move is shown backward if the forecaster's name is in Hebrew or Arabic.**
   - Input: Cy changes their name to דנה. They give 20, and then go to 60, naming Bo's post 1.
   - Right: the credit under post 1 reads 20% → 60%, as it does for any other name.
   - Seen: the screen reads `60% → 20%`, and then the name. Only the small icon beside it says that they went up. For ليلى, 35 to 58 reads `58 → %35`, the name, and a stray `%`. The points are right, and so is the page's text, so it takes a picture to see this.
2. **Someone can post under a colleague's name, or under none.**
   - Input: while Bo is a member, Ann changes her name to `Bo` followed by U+2800, which is a blank. Or to `B`, U+200A (a hair space) and `o`. Or to U+202E and `oB`, which is drawn as Bo. Or to U+2800 alone.
   - Right: each is refused. NOTES.md says that every account has a name that can be seen, and that nobody can take a colleague's, whatever its case or spacing. Its one exception is letters from another alphabet.
   - Seen: all four are accepted, and a lead can invite people under such names too. Ann's next post is headed "Bo", and only the avatar's color tells it from his. With U+2800 alone, the post has no name and an empty avatar. A forecaster could credit the wrong colleague, and can't take that back.
3. **People who tie in the standings aren't in the order of their names.** This one is small.
   - Input: Ann, Åsa, de Vries, Émile and Zoe each give a number and nobody revises. The lead records a yes.
   - Right: NOTES.md says that people who tie are listed by name, which puts de Vries and Émile before Zoe.
   - Seen: Ann, Zoe, de Vries, Åsa, Émile.

### Known gaps, for the owner to decide
README.md or NOTES.md names each of these. I tried them, and each could hurt someone.
- **One large thread stops the whole office, and nothing in the app undoes it.** With 8,000 of the largest posts in a thread, the board opened. With 8,500, the board and that question said "Something went wrong". After I called the question off and restarted, the board was still refused, and so were the archive and the standings. That's 17 days of one account's allowance, where NOTES.md says about three weeks. I did it in minutes, with 17 accounts.
- **One forecaster can decide the standings.** Bo and Ann wrote ten posts each. Cy swung between 0 and 100, naming Bo's on the way up and Ann's on the way down. On a yes, Bo had +1,000 and Ann −1,000, and Cy had ended where they began.
- **A lead's second account gets round the blind start, as well as the rule on credit.** Lee invited another address, gave 0 from it, and read a blind thread before giving a first number as Lee. That account then gave Lee's post +100.
- **Setting the server's clock back reopens a question.** Five minutes after a blind question's cutoff, Cy read everyone's numbers. With the clock set back ten minutes, Cy gave a first number and Ann revised, and both counted.
- **Names can mislead in two more ways.** Bo with a Cyrillic o is accepted. And once Bo has become Robert, Ann can become Bo, and nothing shows that either name changed.
- **A mistyped first number can't be withdrawn.** Someone who gives 7 for 70 has to credit a colleague with 63 points to put it right, and their first Brier score keeps the 7.

### Smaller things that I noticed
- The welcome screen still says that you change your number "by crediting one colleague's post each time".
- If you press Reply while your last post is still being sent, the reply is dropped when that post is saved. What you've typed since stays, but no longer as a reply.
- If a lead erases one part of a recorded time, the dialog says "With no time, every number counts" and hides "Clear the time", but refuses to save until every part is erased or retyped.
- A name of 100 letters with no space makes a question's screen wider than the window, and pushes the ledger's figures out of sight.

## 2027-01-09, of dd25ab0
I found two small bugs, and no wrong score, lost data or leak. The code hasn't changed since the review above, so its findings stand and aren't repeated.

I looked where that one didn't, with the built server, Chromium and a small SMTP relay of my own:
- **Accounts:** inviting someone again, odd addresses, a relay that refuses one, old links after a change of password, an ADMIN_EMAIL that's already a member's, and two people taking turns at one browser.
- **Saved data:** a release build started on data from 695c63f, which kept every score. The old build on new data, a journal cut short, a missing folder with DATA_THERE and a second server on one folder were each refused with a reason.
- **The page:** changes that arrive while a dialog is open, Back and reload with something typed, nine tabs, a phone, five time zones, 30 forecasters, and the tables' sorting and search.
- **Size:** 1,200 settled questions among 100 people. The standings matched my own sums, before a kill and after it, and they and the archive each took under 0.1 s.

I couldn't try a backup, since this toolchain lacks the part that writes out/backup. I didn't try a relay with TLS, or a proxy.

### Bugs, worst first
1. **Inviting someone again gets round the day's allowance.**
   - Input: a lead invites Eve at eve@example.com, and sends that same invitation 699 more times.
   - Right: the 501st is refused. NOTES.md allows one person 500 changes a day, and says that invitations count.
   - Seen: all 700 were accepted, the relay got 700 mails, and the lead could still pose a question. A lead who had already been refused for reaching 500 could repeat an invitation too, and it was mailed. So one lead's account can flood any outside address from the office's own. If the name is different each time, the 501st is refused.
2. **"Edit the question" gets stuck if the first number arrives while the lead is rewording.**
   - Input: Lee opens Edit on "Snow by Friday?", and types "Snow by Saturday?". Before Lee saves, Ann gives 30. Lee then sets a later cutoff, and presses Save.
   - Right: the dialog locks the wording that Ann answered, and Lee can still move the cutoff. NOTES.md lets a lead change any open question, and fixes only its wording.
   - Seen: the dialog says "The wording is fixed", over a locked field that reads "Snow by Saturday?", which was never saved. Every Save is refused with "Someone has given a number for this wording", and Lee can't type the old wording back. The only way out is to cancel and start again, and nothing says so.

### A known gap, for the owner to decide
- **Rewording a question can reverse what a post says, and nothing shows it.** NOTES.md allows rewording until there's a number, even if there are posts. On "Snow by Friday?", with no blind start, Bo posted "Almost certainly yes." An admin reworded it to "Dry until Friday?", and Ann went from 30 to 80, naming that post. On a no, Bo had −50 for having been right. The screen doesn't say that the question was reworded, or by whom, and Bo can't edit the post.

### Smaller things that I noticed
- Ann types 80 on "Rain?", goes to the board, and comes Back after it has been reworded to "Dry?". Her 80 is filled in again, and is saved with no warning. If she stays on the screen, she's warned.
- No date on a question's screen has a year. An outcome that was corrected after 400 days reads "Tue, Apr 4", above the first record's "Mon, Mar 1", so it seems to have been corrected after five weeks.
- Over plain HTTP by a name such as nas.lan, six windows on show in one browser hold up saving. A revision took between 8 and 16 s to reach the server, which could miss a cutoff. Background tabs don't do this, and nor does 127.0.0.1.
- If the relay refuses an address, the invitation still succeeds, and People lists it as "Invited" like any other. The mail itself names neither the board nor who sent the invitation.
- "Who moved you" says "You haven't credited anyone's post" to someone whose only credit is hindsight.
- With 30 forecasters, the names beside the chart overlap. On a phone they're cut to about seven letters, so Alexandra Petrov and Alexandra Papadopoulos read the same.
