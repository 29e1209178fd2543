# Headset Trials in Turn

This web app helps a display team find out which of its headset prototypes is the sharpest and the most comfortable. Volunteers try every prototype, and rate each one. Eyes get tired, so if everyone went in the same order, the last prototype would always lose. The app therefore gives testers different orders, in which every prototype takes every position once.

A *study lead* lists the prototypes and sends testers a link. The app compares the same number of finished testers from every order, which it calls the *balanced comparison*. For each pair of prototypes, it then gives a *verdict*: one is ahead, they're alike, or it's too close to call.

## Try it
In this example you lead a study of three prototypes, and play its three testers too. You need Stet, and Node 22.15 or later.

1. Start the server in this folder, and wait until it prints "Open http://127.0.0.1:8081". It saves everything in the folder data/.

       ADMIN_EMAIL=you@example.com ADMIN_PASSWORD=choose-one stet run --watch

2. Open that address, and sign in as `you@example.com` with the password `choose-one`.
3. Choose **New study**. Enter the title `Optics`, set "Finishers wanted in each order" to `1`, and name the prototypes `Aurora`, `Borealis` and `Corona`. Choose **Create study**, and then **Open to testers**.
4. Open the "Link for testers" in a private window, and choose **Create an account**. Enter `ann@example.com`, the name `Ann` and the password `choose-one`, and choose **Join**. No mail is sent from your own machine, so the server prints Ann's code, under "Your code to join". Enter it, and choose **Join** again.
5. Choose **Join this study**, and answer Ann's three forms from the table below. Testers know the prototypes only by their letters, so Aurora is "Headset A". Then choose **Sign out**.
6. In the same window, create an account for Bo as `bo@example.com`, and answer his forms. Then do the same for Cy, as `cy@example.com`.

   | Tester | First trial | Second trial | Third trial |
   |-|-|-|-|
   | Ann | A: sharpness 7, comfort 6 | B: sharpness 4, comfort 5 | C: sharpness 3, comfort 3 |
   | Bo | B: sharpness 4, comfort 6 | C: sharpness 3, comfort 4 | A: sharpness 5, comfort 2 |
   | Cy | C: sharpness 4, comfort 4 | A: sharpness 6, comfort 5 | B: sharpness 3, comfort 4 |

7. Back in your first window, choose **Results**.

For sharpness, the headline says **Clear best: Aurora**. Under "Head to head", Aurora is ahead of Borealis by a gap of 2.33 points, which is more than the margin of 1.80 that chance could explain. For comfort, it says **No clear best**. The testers disagreed so much that the margin is 6.25, and every pair is too close to call. The screen adds that 16 finishers in each order should settle it.

## Running a real study
A study has 2 to 8 prototypes. Testers rate sharpness and comfort from 1 to 7, where 7 is best, and may add a comment. Put each prototype's letter on its headset, and choose your goal of 1 to 50 finishers in each order before you start.

**Progress** shows which orders still need a finisher, and which headset to hand each tester next. A tester who walks away holds their order until they withdraw, or you withdraw them there. **Results** has the verdicts, and the scores by prototype and by position. Its other view, "All answers", adds the testers who aren't in the balanced comparison, finished or not, and has no verdicts. When you have enough finishers, choose **Close study**. You can reopen it later, and testers then go on from where they were.

**Results also offers two CSV files.** "Download CSV" has a line for each answer in "All answers". "Download verdicts" has a line for each rating and pair, and names no tester. Both files put `'` before text that a spreadsheet might misread as a formula or a number. So a prototype named 007 is written `'007`, and a comment's line "- Glare" is written `'- Glare`. A statistics program will read that mark as part of the text.

**If testers share a device, have each of them sign out.** A tester's answers are hidden whenever no trial is due, and "Sign out" is then the main button. But a sign-in lasts 30 days, so whoever is next at the device could choose "Show my answers". They can't withdraw that tester, which takes the tester's password. The page never stores it, but don't let a shared device's browser save passwords.

### Who can do what
- Anyone who can reach the site can create an account, and is then a **tester**. They can join an open study, answer its forms, read their own answers, and withdraw. A visitor with no account sees no study.
- A **study lead** also sets up studies, and sees the names, progress and answers of the testers in their own. On **People**, they can invite a tester. In someone else's study, they're a tester like any other.
- An **admin** is a lead who also looks after the accounts, on **People**. Only an admin sees the accounts and their addresses, gives out roles, disables or enables people, and cancels invitations. Any admin can demote or disable another.

If a lead is disabled or made a tester, their open and closed studies are *stranded*. Admins see those on **Studies**, and can hand each to another lead, or take it themselves. So an admin who disables a lead can come to read that lead's results, and testers then see the admin's name as the study's lead.

NOTES.md has the rules that must always hold, and the smaller rules that this page leaves out.

## How the verdicts are reached
Sharpness and comfort are judged separately, from the balanced comparison alone. Say that it has N testers and k prototypes.
1. A score's **leftover** is the score, minus its tester's mean, its position's mean and its prototype's mean, plus twice the overall mean. So harsh markers and tired eyes drop out.
2. The **noise** is the sum of the squared leftovers, divided by (N − 2)(k − 1). Ratings are whole numbers, so it's taken as at least 1/12.
3. The **margin** is t × √(2 × noise / N). Here t is Student's two-sided critical value, with (N − 2)(k − 1) degrees of freedom, at 5% divided by the number of pairs. With N under 3 there's no margin, and no verdict, so two prototypes need 2 finishers in each order.
4. A pair's **gap** is the higher mean minus the lower. The pair is **alike** if gap plus margin is less than the study's "Smallest gap that matters". Otherwise the higher is **ahead** if the gap is more than the margin. Otherwise it's **too close to call**. That's judged before rounding.

A prototype that's ahead of every other is the **clear best**. Failing that, the headline names those that no other is ahead of. Where a pair is too close to call, the screen suggests the smallest number of finishers in each order, above today's and up to 50, whose margin would be less than half the gap that matters. If there's none, it says that it could take more than 50, or far fewer. Once there are 50 or more in each order, it only says how many haven't settled it.

**The method has limits.**
- Nobody can know how many finishers it will take. The advice takes the noise to stay as it is, and ignores today's gap, so a wide gap may be settled much sooner. The highest goal is 50 in each order, so the advice stops there, though more can finish and be counted.
- It ignores one headset's after-effect on the next. One that strains the eyes can lower the scores of whichever follows it, and so look better than it is. The screen says so next to the headlines.
- Stopping as soon as a winner shows makes false winners likelier. The 5% is for one look at one rating, so choose the goal first, and wait until the verdicts are no longer "Provisional".

**"At each closing"** shows how often a lead stopped and went on. A closing saves its time, its goal and who was in the balanced comparison, and its headlines and margins are worked out again from those testers' answers. If one of them withdraws, the line no longer shows those figures.

## What's proved
The app is written in Stet, whose prover shows that a statement holds for every input. These statements are proved, within the limits at the end of this section.

**Orders.** For 2 to 8 prototypes, every prototype takes every position once, and each order has every prototype once.

**What's saved.** No call to the server breaks these rules, which are also checked at every save.
- A new tester gets a least-used order, ignoring those who withdrew, and keeps it.
- Testers answer strictly in their order, and only for themselves. An answer is never changed or removed.
- A tester finishes with their last answer, and is placed after all who had finished that study before.
- Only its lead changes a study, apart from a handover. Once someone has joined, its prototypes and its gap that matters are fixed.
- A study changes hands only by an admin, only while it's stranded, and only to a lead or an admin who can sign in and has never joined it. Its plan and its status stay as they were.
- Nobody who has led a study can join it, and its former leads are never forgotten.
- Withdrawing is final, and nobody else can withdraw a finisher.
- Nobody joins, answers or withdraws someone else unless the study is open.
- Closing an open study saves one closing, with the next number, that moment's time and goal, and who was in the balanced comparison. Nothing else saves one. It's never changed, and is removed only if its study is deleted.

So nobody is ever both a lead and a tester of one study, in either order.

**Withdrawing.** Only two of the server's calls can use the function that withdraws a tester, as the compiler checks. A tester's own goes ahead just if Stet's check of their password passes. That the check is given what they typed is only tested. The lead's refuses a finisher.

**What's accepted.**
- While a study is open, anyone who has never led it can join it once. Unless they've withdrawn, their next answer is then taken, and saved with the ratings and the comment that they sent.
- A tester whose password is accepted can withdraw, whether the study is open or closed. While it's open, its lead can withdraw an unfinished tester, just if the count of answers that's sent is still theirs. That the page sends the count that the lead saw is only tested.
- A lead can create a study whose prototypes' names differ, open it, close it, and delete it while nobody has joined.
- A lead's edit of the latest plan is saved as it was sent, if the rules allow it. No edit opens or closes the study. Merging an edit from a screen that's behind isn't proved.
- Only the study's lead can raise its goal. Doing so never lowers it, and changes nothing else.
- An admin's handover is taken whenever the rules allow it and the study still has the lead that they saw. It changes no other study, and no tester, order, answer or name.

**What people are sent.**
- A tester's trials for a study follow their order, each with what they answered.
- The balanced comparison takes the same number of the study's finishers from every order, earliest first, and as many as it can. It takes nobody twice, and nobody who withdrew.
- The balanced results have just those testers' saved scores, and "All answers" has everyone's who hasn't withdrawn. Each score is under its position, and under the prototype that its tester's order has there. So is each comment, with its tester's name.
- Both views count the testers who withdrew, or were withdrawn, after at least one answer.
- In the balanced results, every prototype has the same number of scores at every position.
- The lead's progress lists every tester by their name, and marks as "Counted" just those in the balanced comparison. Each order needs exactly enough finishers to meet the goal and to catch up with every other order.
- The CSV file of answers has a line for each answer in "All answers", which says whether the balanced comparison uses it. Writing those lines as CSV is only tested.

**Verdicts.**
- They're worked out from just the balanced comparison's testers' saved scores, whenever it has 3 or more. "All answers" has none. They're provisional just while it has fewer in each order than the goal.
- Moving all of one tester's scores, or all of one position's, by the same amount changes no gap, margin, verdict, headline or suggested number. Nor does any mix of such moves. Tiredness that affects testers unequally isn't covered.
- Every pair gets the verdict that its gap and the margin call for, and the headline follows from those verdicts. Working out the gap and the margin is only tested.
- A prototype is never called ahead of one with a higher mean, or the clear best while another has a higher mean.
- Advice on more testers is given just when a pair is too close to call, and any number that it suggests is above today's. Whether that many would settle it isn't proved.
- The advice that it could take more than 50 in each order comes only while there are fewer. The advice that some number haven't settled it comes only from 50 on, and has the comparison's own number.

**Closings.**
- The lead's list has the study's latest 10 closings, newest first, each with its number.
- A new line has the goal, the number of testers, the headlines, the margins and the "Provisional" that the balanced results have at that moment, or no verdict if they have none.
- Nothing that anyone does in the app alters a line, unless a tester that it counted withdraws. That covers a reopening, a later finisher, a new goal and a handover. But its headlines and margins aren't saved, so a release that changed the method would change them.
- A line has no headline or margin once a tester that it counted has withdrawn.

**Privacy.** Saved answers can be read only through six replies, as the compiler checks. A tester gets two: their page for a study, and their list of studies. A lead gets four: the results with their verdicts, the list of closings, and the two CSV files.
- A tester's two, and their refusals, don't depend on anyone else's answers.
- A lead's four, and their refusals, don't depend on the answers in any study that the caller doesn't lead. Nor do they depend on what anyone who has withdrawn answered, whether the study is open or closed.
- Results, verdicts, closings, progress and both CSV files are given to the study's lead, while they have that role, and refused to everyone else. So is a draft's page for testers. But an admin can become that lead, by stranding the study and taking it.
- A person's list has just the studies that they've joined, and the open, listed ones that they've never led.
- Only an admin gets the list of stranded studies. It has every one of them, and no draft or other study.
- A tester's page for a blind study doesn't depend on what its prototypes are called.

### Where the proofs stop
- They take on trust Stet's store, its record of each account's role and standing, that sign-in names the right person, and its check of a password.
- They cover data that began on a new server, and every change to it since. Data from another release gets only the check below.
- They end at the value that the server's function returns. They say nothing of timing, or of a call that panics.
- The privacy proofs cover what those six replies return. They wouldn't notice other code that called one of the six and passed its answers on, such as by copying a comment into the briefing. Nor would they notice a new route that compared two saved answers, or `sessions.submit` comparing a guess with one. No code does any of that today.

## What's checked at run time
Only a lead or an admin can set someone else's name. That's checked at every save, but isn't proved.

The server won't start on data from another release in which a tester's answers aren't all saved.

## What's only tested
Tests check each of these, but nothing proves them.
- The means and the prototypes' letters are right.
- The gap, the noise, t and the margin are right, and a suggested number is the smallest that would do. They're compared with a plain version of the method on generated studies. t is checked to five decimals, by another way of working it out, for every size of study up to 50 in each order and a few beyond.
- A closing's line is worded and rounded as it should be, and a withdrawal takes only its headlines and margins.
- The file of verdicts has the screen's figures, and names no tester. Both files mark the text that a spreadsheet might misread.
- A person's list of studies isn't refused, and says the right things of each.
- Two prototypes can't have names that read alike.
- Nothing else gives away a score, and no other route gives away the names of a blind study's prototypes.
- With an even number of prototypes, each comes straight after each other one once.
- A successor gets the very progress, results, verdicts, closings and CSV files that the lead had. The list of stranded studies describes each one rightly, and offers only those who may take it.
- An account's calls are limited, and so are guesses at a password.
- Accounts work as described, including what only admins may do with them.
- The page hides a tester's answers, keeps no password, leaves room for its notices, and only says that changes are saved when they are. Of all that it does, only its choice of prototype for the lead's "Testing headset" label is proved.

The tests include stale screens, lost replies, people acting at once, and crashes. src/model.tests compares the server with a plain model of a study, over generated steps, and src/readme.tests follows the example above.

## Working on the code
`stet prove` checks the proofs, and `stet test` runs the tests, which need Node 22.15 or later and Chromium. With `--browser`, it also runs src/screen_sizes.tests, which measures the screens. With `--scripts` and Python 3, it floods the built server, and times its verdicts and closings on 400 testers. AGENTS.md says what to keep in mind when you change something.

- share/square.stet makes the orders, src/tester.stet assigns them, and src/balance.stet chooses who is compared.
- src/state.stet has the tables and names the rules. src/access.stet says who may see and do what.
- The screens are in site/src/. They call what's exported by studies.stet, sessions.stet, progress.stet, results.stet, closings.stet and handovers.stet, in src/.
- src/observations.stet reads the answers for a lead, and src/score_sheets.stet makes a sheet of each finisher's scores. src/evidence.stet sums those up, src/verdicts.stet judges them, and src/student.stet works out t.
- src/answers_file.stet and src/verdicts_file.stet make the lines of the two CSV files, and src/csv_file.stet writes them.
- src/privacy.stet, src/fairness.stet, src/history.stet and src/shifts.stet hold only proofs.
- Each .tests file is named for the module or the feature that it tests, and src/helpers/ has what they share.

The page uses Stet's look, data table, tabs, menus, dialogs, toasts and icons. It leaves out extra/sortable, since the list's order only decides each prototype's letter, and widgets/combobox, since a team's few leads, and the four gaps that matter, fit in a select. Stet has no part for charts, so those are SVG.

## Putting it online
Stet's support for web pages is still experimental, so try the app in your testers' browsers first.

For a hosting service, run `stet release --verify --target x86_64-linux-gnu` and then `stet deploy docker`, which adds a Dockerfile and out/backup. Ship everything in out/, and give it these settings.
- HOST=0.0.0.0 serves other machines, and PORT is 8080 by default. HOSTS lists the names that people call it by, separated by commas, such as notes.example.com or a router's nas.lan or nas.fritz.box. The server refuses any other, apart from an address or a local name such as localhost.
- STET_BEHIND_PROXY=https says that a proxy in front of it handles TLS. With no proxy, as on a local network, set it to `none`. Passwords and cookies then travel unencrypted.
- DATA is the folder that it saves in, which has to be on a disk that lasts. After the first start, set DATA_THERE=1, so that it won't start empty if that disk is missing. Back it up with `out/backup --from FOLDER --to NEW_FOLDER`, and never with cp.
- ADMIN_EMAIL and ADMIN_PASSWORD add an admin. Use an address that's yours, since its mail can reset the password. If no admin can sign in, a new address adds another. The server also starts without them, but then nobody can lead a study.
- SMTP is the mail relay's HOST:PORT, and SMTP_LOGIN is user:password@HOST if it needs a login. MAIL_FROM is the sender's address, and SITE_URL is where a mail's links lead.

**An account can make 50 calls at once, and then 10 a second,** over all of its devices. Any more are refused with 429, and save nothing. Other accounts aren't affected, even at the same address, and an open screen's live updates are counted apart. Signing in, joining and asking for a password link come before there's an account to count, so they have only Stet's own limits, which `stet doc SERVER-DEFAULTS` lists.
