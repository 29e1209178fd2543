# Notes

## Rules that always hold
1. Across a study's orders, every prototype takes every position once, and each order has every prototype once.
2. A new tester gets the least-used order, ignoring those who withdrew, and a tie goes to the lowest. They join a study once, and their order never changes.
3. Testers answer only for themselves, strictly in their order, with one form for each trial. An answer is saved as it was sent, is credited to the prototype that its tester was told to try, and is never changed or removed.
4. Only a study's lead sees its scores, its verdicts and its closings, and not even an admin does. A tester sees only their own answers.
5. The balanced comparison uses the same number of finished testers from every order, and nobody twice. It takes those who finished earliest. Verdicts rest on exactly its testers.
6. Tiredness and harsh markers never make a winner. Shifting all of one position's scores, or all of one tester's, by the same amount changes no gap, margin or verdict.
7. Only its lead changes a study, apart from a handover. Once someone has joined, even if they then withdraw, its prototypes and its gap that matters are fixed, and it can't be deleted.
8. Nobody joins, answers or is withdrawn by the lead unless the study is open.
9. A tester can always withdraw with their password, even once they've finished or the study is closed. Without it, only the lead can withdraw them, only before they finish, and never on a count of answers that's out of date. So a lead can't drop a finisher whose scores they dislike.
10. Withdrawing is final. Someone who withdraws is in no result, whether the study is open or closed, and that includes the headlines and margins of earlier closings.
11. Nobody is ever both a lead and a tester of one study, in either order. That includes its former leads, and testers who withdrew.
12. A study changes hands only by an admin, only while it's stranded, and with every order, answer and result unchanged. It goes to a lead or an admin who can sign in.
13. Closing an open study adds one line to "At each closing", and nothing else does. Reopening, later finishers and a change of goal never alter an earlier line, and a lead can't edit or remove one, short of deleting a study that nobody has joined.
14. The button that raises the goal never lowers it or changes anything else, even from a screen that's behind.
15. Setup never says that changes are saved while it shows unsaved ones.

## Other rules that a user would notice

### Setting up a study
- Prototypes' names must differ in more than case, repeated spaces or invisible characters. They're lettered A to H in the order that they're listed.
- A new study is a draft until its lead opens it. Of Close and Reopen, the last to arrive wins.
- The lead can switch at any time whether testers see the prototypes' names or only their letters.
- An unlisted study is for anyone with an account who has its link. A new study's form starts unlisted, and warns that strangers can join a listed one.
- The smallest gap that matters is 0.5, 1, 1.5 or 2 points. It starts at 1, also in a study that was saved without one. If someone joins while the lead is changing it or the prototypes, the form locks them and puts the saved ones back.
- "Your changes are saved." goes as soon as Setup's form is edited or left. If Setup lists other edits, such as another tab's, a save says that those weren't saved.

### Taking part
- Before joining, testers are told that the lead will see their answers, and so would a successor.
- Each trial's form names who is answering. It needs both ratings, and a comment has at most 1,000 characters.
- The rest between trials, of up to 60 minutes, is only advice. Skipping it or reloading the page ends it, and there's none after the last trial.
- No trial is due once a tester has finished or withdrawn, or while the study is closed. An unsent form is then hidden along with their answers, and signing out there returns to the study's link.
- Disabling a tester doesn't withdraw them, so they keep their order, and a finisher is still counted.

### Withdrawing
- The question that a tester is asked names who is withdrawing. After five wrong passwords, a try that comes too soon is refused, even if it's right, so a tester may have to wait half a minute after the guessing stops.
- A lead's "Withdraw" goes by the count of answers that its row showed when it was pressed, however long Progress has been open. If the tester has another by the time it's confirmed, the lead is told that they've answered again, or that they've finished.
- Someone who withdrew can still read their own answers.
- A lead may withdraw an unfinished tester after seeing their scores. So both views of the results say how many testers withdrew after answering, unless none has.

### Results
- "All answers" names no prototype as highest. A comment that's only spaces isn't listed in either view.
- "Provisional" goes by today's goal. So raising the goal can bring that mark back, and lowering it in Setup can remove it.
- If the advice suggests a number above the goal, a button raises the goal to it, even in a closed study.
- "At each closing" is under the verdicts, in the balanced view alone, and isn't there until the first closing. Closings are numbered from 1, not counting any from before the app kept them.
- A closing's line has its date and time in the reader's time zone. With fewer than 3 testers, it says "No verdict". A line that loses its headlines and margins to a withdrawal says why.
- The CSV file of verdicts has its figures to two decimals, and with no verdicts it has only its header.
- The tester numbers in the CSV file of answers only tell people apart within that file.

### Accounts and handovers
- A person is an account. Two can have the same name, and the app can't tell if someone has made two.
- Inviting an address that already has an account is refused, so a lead who guesses an address can tell that it's in use, though not by whom.
- An admin sees a stranded study's title, status and lead's name. They're offered only those who may take it, so can tell which leads have joined it.
- A draft is never stranded, and its lead has it again if they're restored. After a handover, being restored doesn't give a study back, though an admin may hand it to its former lead if it's stranded again.

### On every screen
- A lead's unsaved plan, or a tester's unsent form, stays on their device until they save it, discard it or are signed out.
- On a screen that's scrolled to its end, no notice covers a button or takes its presses. So only the newest toast shows, and a long notice scrolls.
