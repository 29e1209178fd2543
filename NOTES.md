# Notes

## Open questions about the spec
The rules allow each of these harms, so please decide them before a release.
- **Should a lead be able to withdraw a tester whose scores they've read?** Today they can, until the tester's last answer, and so can steer the balanced comparison. They could be shown only finishers' scores, or be allowed to withdraw only someone who has been idle.
- **Should strangers be able to take part?** Today anyone who can reach the site can create an account, or several, and finish a listed study without trying a headset. They're counted ahead of later testers, and nobody else can remove them. Accounts could be by invitation (share/joining.stet), or the lead could admit each tester.
- **Who takes over when a lead is demoted or disabled?** Today nobody. Their open study goes on taking answers, and nobody can read or close it. An admin could be allowed to close it or hand it over.
- **Should a lead have power over other studies' testers?** Today any lead sees every email address, and can disable a tester partway through another's study. That could be for admins alone.
- **May a tester withdraw once the study has closed?** Today they can't, so closing it keeps their answers in for good. Allowing it would let final results change.
- **Will testers share a device?** A sign-in lasts 30 days, so whoever is next at a tablet sees the scores of a tester who didn't sign out. An idle timeout would limit that, but could sign people out during a trial.

These only choose a reading of the spec.
- **Does "earliest first" mean first to finish, or first to join?** We take it as first to finish, so a slow tester who finishes late never pushes out someone who was already counted.
- **Which order does a new tester get when several are used least?** The one with the lowest number.
- **When does an order "still need a finisher"?** When it has fewer finishers than the study's goal, which the lead sets, or fewer than another order has.
- **May someone withdraw after finishing?** Yes, while the study is open. Their scores then leave every result, and the next finisher of their order takes their place.
- **Who else on the display team sees a study's scores?** Nobody, not even an admin. A study has one lead, and can't be handed over. A lead who loses that role loses sight of their studies until they get it back, and those studies stay as they were.

## Who may see and do what
- **A visitor** can create an account and sign in, and sees no study.
- **A tester** is anyone with an account. They can join an open study, answer its forms, read their own answers, and withdraw.
- **A study lead** also sets up studies. In their own studies they see each tester's name, progress and answers, and can withdraw a tester who hasn't finished. They see everyone's account, and can invite and disable testers. In someone else's study they're a tester like any other.
- **An admin** is a study lead who also gives out roles.

## Rules that always hold
1. Across a study's orders, every prototype takes every position once, and each order has every prototype once.
2. A new tester gets the least-used order, ignoring those who withdrew.
3. A tester joins a study once, and their order never changes.
4. Testers answer strictly in their order, with one form for each trial.
5. Nobody answers for someone else, and an answer is never changed or removed.
6. A tester never sees anyone else's scores. So a lead can't be a tester in their own study.
7. The balanced comparison uses the same number of finished testers from every order, earliest first, and nobody twice.
8. Only its lead changes a study. Once someone has joined, its prototypes are fixed and it can't be deleted.
9. Withdrawing is final. A lead can't withdraw someone who has finished, so can't drop a finisher whose scores they dislike.
10. Nobody joins, answers or withdraws unless the study is open.
11. A score is saved as it was sent, and is credited to the prototype that its tester was told to try.

## Other rules that a user would notice
- A study has 2 to 8 prototypes, with names that differ in more than case, repeated spaces or invisible characters. They're lettered A to H in the order that they're listed.
- With an even number of prototypes, each also comes straight after each other one in just one order.
- Sharpness and comfort are each rated from 1 to 7, where 7 is best. Both are required, and a comment is optional.
- A new study is a draft, which only its lead can see. An open study can be closed and reopened, and testers then go on from where they were.
- In a blind study, testers see "Headset A" in place of a name. The lead can switch that at any time.
- An open study that's listed is offered to everyone with an account. An unlisted one is for anyone with an account who has its link.
- The goal is 1 to 50 finishers in each order. Meeting it doesn't stop more people from joining.
- The rest between trials, of up to 60 minutes, is only advice. Skipping it or reloading the page ends it.
- A tester who walks away, or whose account is disabled, holds their order until they or the lead withdraw them.
- "All answers" and the CSV file include testers who haven't finished. Someone who withdrew can still read their own answers, and the lead can't.
- A lead's unsaved plan, or a tester's unsent form, stays on their device until they save it, discard it or are signed out.
- The CSV file's tester numbers only tell people apart within that file.
- A person is an account. The app can't tell if someone has made two.
