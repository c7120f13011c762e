# Fair Copy

A web app with which a music publisher settles its freelance engravers' fees. The engraver grades every page of a score from A (open) to E (crowded), and locks those grades. The app draws a few pages without telling the engraver which, an editor grades them blind, and the whole fee is scaled by the editor's value for those pages over the engraver's. The engraver accepts that, or has every page graded and gets the exact sum. If the score was commissioned with a tolerance, and the two graders' gap on the sample is over it, the fee is held until a manager releases it or orders a full grading, or the engraver asks for one.

Graders work from pictures of the pages, or from their own proofs. Managers keep the rate card, commission scores, review held fees and record payments. While a score is being graded, the list has an estimate in place of its fee. Engravers and editors are emailed when a score reaches them, and managers when a fee is held. NOTES.md has the rules, and any question that's still open.

Four things to know before you use it:
- **False grades can pay on average, and a larger sample curbs that.** The scaled fee has no ceiling, and an engraver can keep a lucky sample and appeal an unlucky one. On 100 pages that are truly worth €1,800, the best mix of false A's and E's averages €3,488 with a sample of 1, €2,269 with 5, and €1,961 with 20.
- **A tolerance curbs false grades, but doesn't end them.** A lucky sample can still fall within it. With that sample of 5, a tolerance of 25% and every held fee fully graded, the average falls to about €1,960.
- **An estimate counts only the grades that its reader may see,** so two people's can differ. Until the sample is finished, a manager's has every page at C, unless they grade that score themselves.
- **Pictures are passed on as they came,** to everyone on the score. That includes a file's name, and any place that a phone recorded in it. They're optional and have no quota, so a score of 2,000 pages can take 16 GB.

## Starting it

    ADMIN_EMAIL=you@example.com ADMIN_PASSWORD=a-long-password stet run --watch

Open http://127.0.0.1:8081 and sign in. Under People, invite an engraver and an editor, whose links are printed in place of being mailed. Then commission a score. `stet run --watch` and the tests need Node 22.15 or later.

    stet prove --thorough
    stet test --thorough --scripts

The server is in src/, the page in site/, and what both use in share/. Start reading at src/score.stet, then src/rules.stet and src/access.stet.

## What's proved
These hold for every change that the server can save (src/rules.stet):
- The sample is drawn once, when the engraver locks a grade for every page. It has the agreed number of different pages of the score, or all of them if there are fewer. After that the engraver's grades, the pictures and the page count never change, and the score can't be withdrawn.
- Only a grader changes their own grades, and only in their turn. Each step is taken once and in order. Only the engraver locks, accepts or asks for a full grading, only the editor finishes a grading, and only a manager who isn't the engraver reviews a held fee or records a payment.
- An editor who has been demoted can't save grades or hand them in.
- A score starts with the rate card's prices. It keeps those, its sample size, its tolerance and its engraver, and is never erased. Once it's settled or withdrawn, it keeps its editor too.
- A score's history is only added to. Each commission, step, correction and change of editor adds one line, with the right deed, person and time.
- The fee that's held or on offer is scaled from just the grades that were handed in, and an accepted fee is that one. After a full grading the fee is the sum of the editor's page prices. A settled fee never changes.
- Finishing the sample holds the fee exactly when the score has a tolerance, its gap is greater, and some page wasn't drawn. Nothing else holds one, so a released fee isn't held again.
- A held fee is never accepted or paid unless a manager who didn't engrave the score has released it, unchanged. The house can order a full grading only of a held fee, with a reason that isn't blank, and the history never calls that the engraver's request.

And these hold for every input:
- A scaled fee is right to the nearest cent. It's just what the engraver claimed if the two value the sample alike, and never less than the editor's value for the drawn pages (src/fees.stet). Each grade gets its own price, and a more crowded page always pays more.
- The gap is the sum of the drawn pages' differences as a percentage of the editor's value for them, rounded up. It's 0 only if the two agree on every one (src/fees.stet). A score's screen is sent its saved tolerance, and that gap exactly when it has a tolerance and its sample is finished (src/figures.stet).
- The fee that's sent to the list and to a score's screen is the saved one, in the score's own currency. Once the sample is finished, the working and each page's grades that the screen is sent are the saved ones too (src/figures.stet).
- The list is sent an estimate for just the scores that have no fee and aren't withdrawn. It counts each page once, at the score's own price for the editor's grade, else the engraver's, else C, of the grades that were handed in or are the reader's own as the score's grader (src/figures.stet). So it's between what the score would cost at all A and at all E (src/estimates.stet). Looking up the reader's own sheet is only tested.
- The sums behind "In progress" are exactly those of the list's estimates, one for each currency (site/src/overview_screen.stet). Writing them out, and the "about" that tells an estimate from a fee, are only tested.
- The list of scores, a score's screen and the desk get the same replies from the server, whatever is on another grader's private sheet (src/secrecy.stet). A held or offered fee, which shows the engraver's grades, can't be saved until the editor finishes the sample.
- During the sample, the two queries that list a score's pages, for its screens and for the desk, tell its engraver the same whichever were drawn, whatever their role is by then, and their estimate of it is the same too (src/hidden_draw.stet). Everyone else on the score is sent the pages that were really drawn (src/figures.stet).
- Each of the fourteen mutations of an existing score gives the same reply or refusal, and saves the same rows, whatever is on another grader's sheet (src/blind_writes.stet). The one exception is finishing the sample, which unseals that score's engraver's grades if it succeeds.
- For a given seed, a lock that goes through saves the same sample and history, whatever the engraver's own grades are, so neither can give the editor a hint.
- Commissioning, the rate card, accounts and mail can't look inside any sheet, and nor can a query or a mutation that's added later, unless it's listed in src/main.stet. They could tell that a sheet has been begun.
- The functions that look up scores give one only to its engraver, its editor or a manager (src/access.stet). They allow a deed, or grading, exactly when NOTES.md does (src/permissions.stet). So they always let an engraver accept a fee that's on offer, and a held fee is the turn of just the managers who didn't engrave it. That each mutation asks them the right question, and then goes through, is only tested.
- The scores that the server lists for someone to find an editor for are exactly those that need one, and whose editor they may change (src/vacancies.stet). A score's screen asks them to choose by the same rule. That the accounts are looked up afresh, the reason that's given, and what others are told, are only tested.
- Mail about a score is sent only for an account that isn't disabled, and may see that score (src/notices.stet). That the account and the score are looked up afresh, and the mail's address and words, are only tested.
- A picture that's accepted becomes its page's picture, in place of any earlier one (src/pictures.stet). That the editor is then sent those very bytes is only tested.
- The seed that a lock gives to the draw is eight fresh random bytes, and the sample that it saves is the one that the draw returned (src/sampling.stet).

The proofs take Stet's store, accounts and random bytes on trust. They say nothing of timing, of a call that panics, or of rows that another release saved.

## What's only tested
- That the server accepts fair requests and refuses unfair ones. Every request about a score is tried by each kind of person at every stage (src/permissions.tests), and some through races, lost replies, crashes and restarts.
- That no generated run of requests panics or breaks a rule, including those that review a held fee, ask for a full grading and finish one (src/access.tests). That search never gets as far as deleting an invitation or setting a password, which have scenes of their own.
- That a score is paid what a plain model of the brief says, and each person's estimate on the way is the model's, through drawn runs of regrading, corrected page counts, changes of editor, holds, reviews and restarts (src/whole_runs.tests).
- That an unpaid score is somebody's turn, whatever becomes of its editor (src/vacancies.tests).
- That no screen, refusal or mail says that the engraver asked for a full grading that the house ordered, and who is mailed about a hold, a release or an order (src/reviews.tests, src/notices.tests).
- That scores which were saved before there were tolerances open at every stage, with the same fee and steps in their history (src/old_data.tests).
- That nothing a manager can ask for changes who has a role.
- That the draw favors no page, even when the same score is locked again and again.
- That the list leaves out none of someone's scores, and that a grader is shown their own unfinished grades as they gave them.
- That every route asks who is calling, and that no other reply gives away a hidden grade, even to a new editor, a former one, or a manager who is the editor.
- That no other query, mutation or picture gives the draw away to the engraver (src/hidden_draw.tests).
- That estimates sort among the fees, stay out of the other totals, and that all five totals fit on a phone (src/overview.tests).
- Everything else on the page, including its figures, and the uploads and the history, and that each step is mailed, with just its news, the title and the link.
- A score of 2,000 pages, with and without a hold, on the built server (test/longest_score.py).

Whoever can read the server's data folder can read every grade and every draw. An editor or a manager could still tell the engraver the draw, and an engraver who is made an admin could see it by inviting a second account of their own as a manager. Nothing checks that a picture shows the page that it's sent for.

## Stet's parts
The page uses the starter's look, data_table, zoomable, uploads, icons, avatar, dialog, drafts, toasts, combobox, shortcuts and relative_time. It leaves out:
- data_table's grid, since a grader looks at one page at a time, and the pages' tiles are a map and not a table. People is the starter's list.
- tabs, so that a fee and the pages behind it can be read or printed together.
- menus and tooltips, since there are few enough buttons to show, and the desk always shows what each grade means: on its button, or on a phone just under the row of them.
- panes, since zooming the picture does more for it than a wider column would.

## Putting it online
Stet's pages are experimental.

For a hosting service, run `stet release --verify --target x86_64-linux-gnu` and then `stet deploy docker`, which adds a Dockerfile and out/backup. Ship everything in out/, and give it these settings. `stet doc DEPLOY BACKUPS` has the rest.
- HOST=0.0.0.0 serves other machines, and PORT is 8080 by default. HOSTS lists the names that people call it by, separated by commas, such as notes.example.com or a router's nas.lan or nas.fritz.box. The server refuses any other, apart from an address or a local name such as localhost.
- STET_BEHIND_PROXY=https says that a proxy in front of it handles TLS. With no proxy, as on a local network, set it to `none`. Passwords and cookies then travel unencrypted.
- DATA is the folder that it saves in, which has to be on a disk that lasts. After the first start, set DATA_THERE=1, so that it won't start empty if that disk is missing. Back it up with `out/backup --from FOLDER --to NEW_FOLDER`, and never with cp.
- ADMIN_EMAIL and ADMIN_PASSWORD add an admin. Use an address that's yours, since its mail can reset the password. If no admin can sign in, a new address adds another. Any admin can demote or disable the others.
- SMTP is the mail relay's HOST:PORT, and SMTP_LOGIN is user:password@HOST if it needs a login. MAIL_FROM is the sender's address, and SITE_URL is where a mail's links lead. Without them the server starts, but nobody can join or be invited. SMTP=log prints each mail instead.
