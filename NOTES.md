# Notes

## Who may see and do what
- **A visitor** can create an account and sign in, and sees no study. Anyone who can reach the site may.
- **A tester** is anyone with an account. They can join an open study, answer its forms, read their own answers, and withdraw.
- **A study lead** also sets up studies. In their own studies they see each tester's name, progress and answers, and can withdraw a tester who hasn't finished. They can invite a tester. In someone else's study they're a tester like any other.
- **An admin** is a study lead who also gives out roles, and hands over stranded studies. Only admins list accounts, see others' addresses, disable or enable accounts, and cancel invitations.

A study is *stranded* if it's open or closed, and its lead is disabled or has been made a tester.

## Rules that always hold
1. Across a study's orders, every prototype takes every position once, and each order has every prototype once.
2. A new tester gets the least-used order, ignoring those who withdrew. A tie goes to the lowest order.
3. A tester joins a study once, and their order never changes.
4. Testers answer strictly in their order, with one form for each trial.
5. Nobody answers for someone else, and an answer is never changed or removed.
6. A tester never sees anyone else's scores. Only a study's lead sees them, and not even an admin.
7. The balanced comparison uses the same number of finished testers from every order, earliest first, and nobody twice. Earliest means first to finish.
8. Only its lead changes a study, apart from a handover. Once someone has joined, even if they then withdraw, its prototypes and its gap that matters are fixed, and it can't be deleted.
9. Withdrawing is final. A finisher may withdraw themselves, but a lead can't withdraw one, so can't drop a finisher whose scores they dislike.
10. Nobody joins, answers or is withdrawn by the lead unless the study is open. A tester may also withdraw themselves from a closed one.
11. A score is saved as it was sent, and is credited to the prototype that its tester was told to try.
12. Someone who withdraws is in no result, whether the study is open or closed. That includes the headlines and margins of earlier closings.
13. Nobody is ever both a lead and a tester of one study, in either order. That includes its former leads, and testers who withdrew.
14. A study changes hands only by an admin, only while it's stranded, and with every order, answer and result unchanged. It goes to a lead or an admin who can sign in.
15. Tiredness and harsh markers never make a winner. Shifting all of one position's scores, or all of one tester's, by the same amount changes no gap, margin or verdict.
16. Verdicts rest on exactly the balanced comparison's testers, and only the study's lead gets them.
17. The button that raises the goal never lowers it or changes anything else, even from a screen that's behind.
18. Closing an open study adds one line to "At each closing", and nothing else does. Reopening, later finishers and a change of goal never alter an earlier line, and a lead can't edit or remove one, short of deleting a study that nobody has joined.
19. Only the study's lead gets that list.
20. Nobody can withdraw a finisher without that finisher's password. With it, a tester can always withdraw.
21. Setup never says that changes are saved while it shows unsaved ones.
22. A lead never withdraws a tester on a count of answers that's out of date.

## Other rules that a user would notice
- A study has 2 to 8 prototypes, with names that differ in more than case, repeated spaces or invisible characters. They're lettered A to H in the order that they're listed.
- With an even number of prototypes, each also comes straight after each other one in just one order.
- Sharpness and comfort are each rated from 1 to 7, where 7 is best. Both are required, and a comment is optional.
- A new study is a draft, which only its lead can see. An open study can be closed and reopened, and testers then go on from where they were. Of Close and Reopen, the last to arrive wins.
- In a blind study, testers see "Headset A" in place of a name. The lead can switch that at any time.
- An open study that's listed is offered to everyone with an account. An unlisted one is for anyone with an account who has its link. A new study's form starts unlisted, and warns that strangers can join a listed one.
- The goal is 1 to 50 finishers in each order. Meeting it doesn't stop more people from joining.
- The smallest gap that matters is 0.5, 1, 1.5 or 2 points. It starts at 1, also in a study that was saved without one. If someone joins while the lead is changing it, the form locks it and puts the saved one back.
- Sharpness and comfort each get a headline, and a verdict on every pair of prototypes, by the method in README.md. That takes 3 testers in the balanced comparison, so two prototypes need 2 finishers in each order. "All answers" has no verdict, and names no prototype as highest.
- Whenever the balanced view has verdicts, it warns once, next to the headlines, that they don't allow for after-effects.
- Verdicts are "Provisional" while the comparison has fewer finishers in each order than today's goal. So raising the goal can bring that mark back, and lowering it in Setup can remove it.
- A rating with a pair that's too close to call says how many finishers in each order should settle it, or that it could take more than 50, or far fewer. With 50 or more in each order, it says that so many haven't settled it. If it suggests a number above the goal, a button raises the goal to it, even in a closed study, which stays closed.
- "At each closing" is under the verdicts, in the balanced view alone. It lists the latest 10 closings, newest first and numbered from 1, and isn't there without any. Closings from before the app kept them aren't counted.
- A closing's line has its date and time, in the reader's time zone, and the goal and the comparison's number of testers at that moment. It then has each rating's headline and margin, and "Provisional" if they were, or with fewer than 3 testers, "No verdict".
- If a tester in a closing's comparison withdraws, a line that had headlines and margins loses them for good, and says why. Anyone else's withdrawal leaves it as it was.
- The CSV file of verdicts has a line for each rating and pair, with the screen's figures, to two decimals. It names no tester, and with no verdicts it has only its header.
- An order needs finishers until it has as many as the goal, and as many as the fullest order.
- The rest between trials, of up to 60 minutes, is only advice. Skipping it or reloading the page ends it.
- Withdrawing yourself takes your password, whether or not you've finished, and the question names who is withdrawing. After five wrong guesses, a try that comes too soon is refused, even if it's right, so a tester may have to wait half a minute after the guessing stops. The page never keeps the password. A lead needs none to withdraw an unfinished tester.
- A lead's "Withdraw" goes by the count of answers that its row showed when it was pressed, however long Progress has been open. If the tester has another by the time it's confirmed, the lead is told that they've answered again, or that they've finished.
- A tester who walks away, or whose account is disabled, holds their order until they or the lead withdraw them.
- "All answers" and the CSV file of answers include testers who haven't finished. Someone who withdrew can still read their own answers, and the lead can't.
- A lead sees unfinished testers' scores, and may still withdraw them. So both views of the results say how many testers withdrew, or were withdrawn, after at least one answer. With none, they say nothing.
- Whenever no trial is due, because a tester has finished or withdrawn or the study is closed, their scores and comments are hidden until they choose "Show my answers", and "Sign out" is the main button. That covers an unsent form too, and signing out there returns to the study's link. Each trial's form names who is answering.
- An admin sees a stranded study's title, status and lead's name, and no scores. They're offered only those who may take it, so can tell which leads have joined it. A draft is never stranded: it stays hidden, and its lead has it again if they're restored.
- After a handover, the former lead doesn't get the study back by being restored. An admin may still hand it to them if it's stranded again. Before joining, testers are told that a successor would see their answers too.
- A lead's unsaved plan, or a tester's unsent form, stays on their device until they save it, discard it or are signed out.
- "Your changes are saved." goes as soon as Setup's form is edited or left. If Setup lists other edits, such as another tab's, a save says that those weren't saved.
- On a screen that's scrolled to its end, no notice covers a button or takes its presses. So only the newest toast shows, and a long notice scrolls.
- The tester numbers in the CSV file of answers only tell people apart within that file.
- Inviting an address that already has an account is refused, so a lead who guesses an address can tell that it's in use, though not by whom.
- A person is an account. The app can't tell if someone has made two.
