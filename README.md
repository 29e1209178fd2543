# Headset Trials in Turn

A comfort questionnaire for headset prototypes. A study lead lists the prototypes, and each tester gets an order from a Latin square, so tired eyes don't always count against the same one. Testers rate sharpness and comfort after each trial. The lead sees which orders still need a finisher, and the scores by prototype and by position, and can download the answers as CSV.

    ADMIN_EMAIL=you@example.com ADMIN_PASSWORD=choose-one stet run --watch

Open http://127.0.0.1:8081, sign in as that admin, and choose **New study**. Open the study, and send testers its link. They create their own accounts, with a mailed code that `stet run` prints. On **People**, an admin makes others leads or admins, and any admin can demote or disable another. The server also starts with no settings, but then nobody can lead a study.

`stet test` runs the tests and `stet prove` the proofs. The tests and `stet run --watch` need Node 22.15 or later. NOTES.md has the rules, and the questions that the spec leaves open.

## What's proved
The proofs take Stet's store on trust.
- For 2 to 8 prototypes, every prototype takes every position once, and each order has every prototype once.
- No mutation breaks these rules, which are also checked at every save:
  - A new tester gets a least-used order, ignoring those who withdrew, and keeps it.
  - Testers answer strictly in their order, and only for themselves. An answer is never changed or removed.
  - Only its lead changes a study, and they can't join it. Once someone has joined, its prototypes are fixed.
  - Withdrawing is final, and nobody else can withdraw a finisher.
  - Nobody joins, answers or withdraws unless the study is open.
- Given a study's testers and their finishing places, the balanced comparison takes the same number of finishers from every order, earliest first, as many as it can, and nobody who withdrew.
- What a tester is sent for a study's page doesn't depend on what anyone else's answers say. The queries for results and progress refuse everyone but the study's lead.

## What's only tested
- Fetching a study's testers from the store, and numbering its finishers.
- Matching each answer to its prototype, the means, what each order still needs, and the CSV file.
- That no other route gives away a score, and that a blind study hides its prototypes' names.
- Accounts, and everything on the page. The tests include stale screens, lost replies, people joining at once, and crashes.

## Reading the code
- share/square.stet makes the orders, src/tester.stet assigns them, and src/balance.stet chooses who is compared.
- src/state.stet has the tables and names the rules. src/access.stet says who may see what.
- src/studies, sessions, progress and results.stet export what the screens in site/src/ call.

The page uses Stet's look, data table, tabs, menus, dialogs, toasts and icons. It leaves out extra/sortable, since the list's order only decides each prototype's letter. Stet has no part for charts, so those are SVG.

## Putting it online
Stet's pages are experimental, and `stet doc KNOWN.pages` lists their known bugs.

For a hosting service, run `stet release --verify --target x86_64-linux-gnu` and then `stet deploy docker`, which adds a Dockerfile and out/backup. Ship everything in out/, and give it these settings. `stet doc DEPLOY BACKUPS` has the rest.
- HOST=0.0.0.0 serves other machines, and PORT is 8080 by default. HOSTS lists the names that people call it by, separated by commas, such as notes.example.com or a router's nas.lan or nas.fritz.box. The server refuses any other, apart from an address or a local name such as localhost.
- STET_BEHIND_PROXY=https says that a proxy in front of it handles TLS. With no proxy, as on a local network, set it to `none`. Passwords and cookies then travel unencrypted.
- DATA is the folder that it saves in, which has to be on a disk that lasts. After the first start, set DATA_THERE=1, so that it won't start empty if that disk is missing. Back it up with `out/backup --from FOLDER --to NEW_FOLDER`, and never with cp.
- ADMIN_EMAIL and ADMIN_PASSWORD add an admin. Use an address that's yours, since its mail can reset the password. If no admin can sign in, a new address adds another.
- SMTP is the mail relay's HOST:PORT, and SMTP_LOGIN is user:password@HOST if it needs a login. MAIL_FROM is the sender's address, and SITE_URL is where a mail's links lead.
