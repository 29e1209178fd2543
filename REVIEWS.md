# Reviews

## 2027-01-08, second review, of f2fbf0d
**I found one small bug.** I looked where the first review, below, didn't.

### The bug
**A second "Save changes" can do nothing, while the screen says "Your changes are saved."**
- **Input:** in Chromium at 1366 × 768, a lead opens Setup for a study that isn't blind, and that someone has joined. They change the title, scroll to the end, and press "Save changes". Within five seconds, they turn on "Hide these names from testers", and press the middle of "Save changes" again.
- **The right answer:** the study becomes blind, or else the lead is told that it wasn't saved. The button's label was in sight, and they pressed it.
- **What it did:** the press was ignored, with the switch on and the first save's "Your changes are saved." just under the pointer. The tester was still sent "Aurora" and "Borealis". Going on to Progress gave no warning. Only on coming back to Setup was the lead told that the edit hadn't been saved, and it was still there. A press after the notice had gone worked.
- **Where:** a second edit of the title went the same way at 820 × 1100, 1200 × 900, 1366 × 650 and 1440 × 790. It was saved at 390 × 750 and 1920 × 950, and in a study that nobody had joined.

### What else I tried
All of it was on the built server, with the page in Chromium.
- **An upgrade** from 229ebcb, with the old pages still open and three forms unsent. The file of answers was the same, no typing was lost, and the first closing was number 1. The old build then refused to start, and so didn't drop that closing.
- **Mail, through a relay of my own:** refused, delayed and hanging addresses among good ones, and a restart while the relay was down. Every good mail arrived.
- **Accounts:** an invited person who tries to create an account, unusual addresses, two admins who demote each other at once, and restarts with ADMIN_EMAIL naming a tester or a disabled admin.
- **The browser:** plain HTTP under a local name, four other languages and time zones, high contrast, eight windows at once, double clicks and taps, unsent forms in two studies, and Back after the next tester has signed in.
- **Live screens:** Progress and both views of the results, while the last 30 of 400 testers answered for 8 prototypes. They kept up, a second or two behind, and no answer took over 14 ms. Also a row that leaves the table's page while "Withdraw" is asking.

I couldn't try `stet deploy docker`, out/backup or the release's `--verify`, whose tools aren't in this copy of Stet.

### For the owner to decide
I saw each of these, and none is in the first review. The worst is first.

1. **The headset that strains the eyes can be named the clear best for comfort.** Four testers gave every trial 5, except that whatever came after Aurora got 3. The screen said "Clear best: Aurora" for both ratings, and not "Provisional". With three prototypes, it put Borealis behind the other two. README.md names this limit, but a lead sees only the screen, which doesn't. Should it?
2. **A stranded study goes on recruiting.** With Lena disabled, her study was still "Open to join", and told a newcomer that she would see their answers. They joined and answered. An admin can't close it without taking it, and so getting its scores.
3. **A lead can't tell two testers of the same name apart,** except by their order and progress. Two rows said "Sam Lee", and withdrawing the wrong one can't be undone. Nobody can change an account's name, so the first admin's studies always say "Led by Admin".
4. **A lead can push a closing off the list for good,** by reopening and closing the study 10 times. The ticket asks for only the latest 10, but also says that a lead can't remove a line. The numbers do show that some are missing.
5. **An invitation doesn't say who sent it, or what it's for.** Its subject is "You're invited", and it has only a link to choose a password, with advice to ignore it if it wasn't expected. Ignoring it leads to item 8 of the first review.

## 2027-01-08, of 58e26f2
**I found no bug.**

### What I tried
- **The built server against a model of my own:** 21 random studies of 2 to 8 prototypes and 40 testers, with withdrawals and reopenings. Every order, 440 sets of verdicts, 201 closing lines and each file of answers agreed.
- **At once, and a crash:** 40 people joining together filled 8 orders evenly. After a kill in the middle of their answers, every acknowledged answer and every closing was there.
- **Strangers:** a visitor and a tester at the lead's queries and downloads, a lead inviting over other people's invitations, and a lead who is demoted while reading the results.
- **Odd text:** formulas, quotes, line breaks, NUL and emoji in names and comments, and names that read alike.
- **Size:** 8 prototypes, 480 finishers, 10 closings, and 1,000 emoji in every comment. Each reply took 0.11 s or less, though the results were 16 MB.
- **The page:** double presses, lost replies, a reload while saving, edits on two devices, a kept draft that meets a join or a raised goal, and a shared tablet with a second tab, an ended session or no network. Also the "Testing headset" label in every cell of a square of 5, and the closings with 60-character names at 320 pixels.

### For the owner to decide
I saw each of these. The tickets, README.md or NOTES.md allow the first six, but each could hurt someone. The worst is first.

1. **"Even 50 finishers in each order wouldn't be enough" can be far from true.** Take two prototypes, a gap that matters of 0.5, and four testers with sharpness 7, 3, then 3, 6, then 4, 5, then 4, 7. The gap is 2.25, the margin is 5.38, and the screen says that sentence. Four more testers give the same scores, and it says "Aurora is ahead", at 4 in each order. The ticket's formula ignores the gap that has been seen, so a lead may give up on a study that's nearly settled. Should the sentence say "might not"?
2. **One withdrawal takes the figures off every closing that counted that tester, for good.** With two closings of four testers, Ann withdrew, and both lines lost their headlines and margins. So the lead can no longer show what their report rested on. This is the open question in NOTES.md.
3. **Whoever picks up a tablet that's still signed in can withdraw its tester,** as well as read their answers. It takes two presses and no password, can't be undone, and causes item 2. README.md and the screen warn only of the reading.
4. **An admin can read any open or closed study's scores, and its lead isn't told.** The admin made Lena a tester, took her study, and made her a lead again. She stayed signed in, and her list was simply empty.
5. **Nobody else can remove a finisher,** such as a stranger, or one person's second account. A finisher whom the admin had disabled was still counted, and the lead was refused when she tried to withdraw them.
6. **A lead can choose among testers by their early scores.** Di gave Borealis 7 at her first trial, which the lead could read. The lead withdrew her, and the next tester took her place. The results counted one withdrawal, without saying that it was the lead's choice.
7. **A lead's first "Withdraw" is refused if the tester has answered since Progress was opened,** even an hour ago, and with that answer on the screen. It says "this has changed since you opened it". A second try works.
8. **An invitation that isn't taken up in a week blocks its address.** That person can't create an account until a lead invites them again, or an admin cancels it.
9. **The CSV files put `'` before text that a spreadsheet might misread,** even inside a comment. A prototype "007" becomes `'007`, and each line of a comment that starts with "- " gets one. A statistics program will read those as part of the text.

### What's called proved
In a copy, I added a mutation that calls the results and writes a tester's comment into the briefing, which every tester reads. `stet prove` passed. No code does that today, but the privacy proofs don't rule it out.
