# Fair Copy

Fair Copy is a web app with which a music publisher settles the fees of its freelance engravers, who typeset its sheet music. A crowded page pays more than a simple one, and the app saves the publisher from checking every page.

A manager commissions a score. Its engraver grades every page from A (open) to E (crowded), and locks those grades. The app draws a few pages without telling the engraver which, and an editor grades them without seeing the engraver's grades. The whole fee is then scaled by the editor's value for those pages over the engraver's. The engraver accepts that fee, or has the editor grade every page and gets the exact sum.

A score can also be commissioned with a tolerance. If the two graders are further apart than that on the sample, the fee is held until a manager releases it or orders a full grading, or the engraver asks for one.

Graders work from pictures of the pages, or from their own proofs. While a score is being graded, the list has an estimate in place of its fee. Engravers and editors are emailed when a score reaches them, engravers when its page count changes, and managers when a fee is held. NOTES.md has the rules in full.

## From starting it to a paid fee
Run this in the project's folder. It builds the app, and keeps its data in data/.

    ADMIN_EMAIL=you@example.com ADMIN_PASSWORD=a-long-password stet run

When it prints `ready 8080`, open http://127.0.0.1:8080. You'll play three people in turn, in one browser.

1. Sign in as you@example.com, with the password a-long-password. You're the admin, and so also a manager.
2. Under **People**, invite Ann at ann@example.com as an engraver, and Ed at ed@example.com as an editor. The server prints each invitation in place of mailing it. Each has a link that begins `http://127.0.0.1:8080/reset#`.
3. Under **Scores**, press **Commission a score**. Give it the title Trio, 6 pages, and 2 pages to draw for checking, and leave the tolerance blank. Type ann@example.com as its engraver and ed@example.com as its editor, and press **Commission**.
4. Open Ann's link, and set a password such as a-long-password. Press **Sign in with it**, and sign in as ann@example.com.
5. Open Trio, press **Open the desk**, and press the D key six times. A dense page starts at €26, so the desk says "Worth €156.00". Press **Lock my grades**, and then **Lock and draw**.
6. Open Ed's link, set a password, and sign in as ed@example.com. Open Trio and its desk, which has just the two pages that were drawn. Press the C key and then the D key, which come to €18 + €26 = €44. Press **Finish the sample**, and then **Hand in**.
7. Sign out, sign in as Ann, and open Trio. Whichever two pages were drawn, she valued them at €52, so she's offered €156 × 44 ÷ 52 = €132. Press **Accept €132.00**, and then **Accept**.
8. Sign out, sign in as you@example.com, and open Trio. Press **Record the payment**, and then **Mark as paid**. The screen says "The fee has been paid", and shows €132.00. The app sends no money, and only records that you have.

## Limits to know before real use
A fee can be unfair in these ways:
- **False grades can pay on average, and a larger sample curbs that.** The scaled fee has no ceiling, and an engraver can keep a lucky sample and appeal an unlucky one. On 100 pages that are all truly C, and so worth €1,800, the best mix of false A's and E's averages €3,488 with a sample of 1, €2,269 with 5, and €1,961 with 20. It can be more if the pages vary.
- **A tolerance curbs false grades, but doesn't end them.** A lucky sample can still fall within it. With that sample of 5, a tolerance of 25% and every held fee fully graded, the average falls to about €1,960.
- **With a tolerance, one manager can set a fee alone.** They can become the score's editor, grade the sample so that the fee is held, order a full grading, and grade the rest.
- **Insiders can get round the secrecy.** Whoever can read the server's data folder can read every grade and every draw, and an editor or a manager could tell the engraver the draw. An engraver who is made an admin could invite a second account of their own as a manager. With that they could see the draw, release their own fee, or grade their own sample.

Take care over people and their accounts:
- **Go by a person's address, and read all of it, since addresses can look alike.** Anyone can join under any name, but has to show that the address is theirs. That doesn't stop a stranger from getting bo@examp1e.com, or one with a letter from another alphabet that looks just like Bo's. Typing the address that you know chooses that very account.
- **A sample waits unnoticed on an editor who never accepted their invitation,** since that score isn't counted as needing an editor.
- **An admin's invitations still work after that admin has been removed.**
- **A manager can enable an editor whom an admin has disabled.**

Pictures, remarks and estimates may surprise you:
- **Pictures are passed on as they came,** to everyone on the score. That includes a file's name, and any place that a phone recorded in it. They're optional and have no quota, so a score of 2,000 pages can take 16 GB.
- **A picture that's cut off is accepted,** and nothing checks that a picture shows the page that it's sent for.
- **The last number in a file's name gives its page,** so "Trio-03 v2.png" is for page 2. Files that are chosen together have no order, so if several name the same page, none of those is sent, and the desk says which. Choose a page's pictures in one tab, since between two tabs the last to arrive stands.
- **A "Remark for the engraver" is seen by everyone on the score,** as every remark is. So keep bank details out of it.
- **An estimate counts only the grades that its reader may see,** so two people's can differ. Until the sample is finished, a manager's has every page at C, unless they grade that score themselves.

## What's proved
The compiler proves these for every input. The proofs start from what's saved, and stop at what the server sends. They go by accounts, so they don't stop one person from using two. They take Stet's store, accounts and random bytes on trust, and say nothing of timing, of a call that panics, or of data that another release saved.

Every change that the server can save keeps these rules (src/rules.stet):
- The sample is drawn once, when the engraver locks a grade for every page. It has the agreed number of different pages of the score, or all of them if there are fewer. After that the engraver's grades, the pictures and the page count never change, and the score can't be withdrawn.
- Only a grader changes their own grades, and only in their turn. An editor who has been demoted can't save grades or hand them in.
- Each step is taken once and in order. Only the engraver locks, accepts or asks for a full grading, and only the editor finishes a grading. Only a manager who isn't the engraver reviews a held fee or records a payment.
- A score starts with the rate card's prices. It keeps those, its sample size, its tolerance and its engraver, and is never erased. Once it's settled or withdrawn, it keeps its editor too.
- A score's history is only added to. Each commission, step, correction and change of editor adds one line, with the right deed, person and time. That line has the old and new page counts just when the count has changed.
- The fee that's held or on offer is scaled from just the grades that were handed in, and an accepted fee is that one. After a full grading the fee is the sum of the editor's page prices. A settled fee never changes.
- Finishing the sample holds the fee exactly when the score has a tolerance, its gap is greater, and some page wasn't drawn. Nothing else holds one, so a released fee isn't held again.
- A held fee is never accepted or paid unless it has been released, unchanged. The house can order a full grading only of a held fee, with a reason that isn't blank, and the history never calls that the engraver's request.

The figures are worked out rightly (src/fees.stet, src/figures.stet, src/estimates.stet):
- Each grade gets its own price, and a more crowded page always pays more.
- A scaled fee is right to the nearest cent. It's just what the engraver claimed if the two value the sample alike, and never less than the editor's value for the drawn pages.
- The gap is the sum of the drawn pages' differences, as a percentage of the editor's value for them, rounded up. It's 0 only if the two agree on every one.
- The list and a score's screen are sent the saved fee, in the score's own currency. The screen is also sent the saved tolerance. Once the sample is finished, it's sent the fee's working, the grades that were handed in, and the gap if there's a tolerance.
- A score in the list has an estimate exactly when it has no fee and isn't withdrawn.
- An estimate counts each page once, at the score's own price for the editor's grade, else the engraver's, else C. So it's between what the score would cost at all A and at all E.
- An estimate counts only grades that its reader may see. Until the sample is finished, even the engraver's locked grades count for nobody else.
- "In progress" adds up exactly the list's estimates, currency by currency (site/src/overview_screen.stet).

Grades and the draw are kept secret:
- The list, a score's screen and the desk tell nobody anything of another grader's grades. The engraver's come out when the editor finishes the sample, and the editor's when they're handed in (src/secrecy.stet).
- Nor does doing anything else to a score give those grades away, by a reply, a refusal or what's saved on the score (src/blind_writes.stet).
- Commissioning, the rate card, accounts and mail can't read grades that are still private, though they could tell that someone has begun grading. The same goes for any request that's added later, unless it's listed in src/main.stet.
- During the sample, a score's screen, the desk and the estimate tell its engraver nothing of which pages were drawn, whatever their role is by then (src/hidden_draw.stet). For everyone else, the score's screen is sent the pages that really were.
- Each draw starts from fresh random bytes, and the sample that's saved is the one that was drawn (src/sampling.stet). It doesn't depend on the engraver's grades, so it can't give the editor a hint of them.

People may do just what their part allows:
- The server's check of who is asking lets only a score's engraver, its editor or a manager see it (src/access.stet). It lets someone grade, take a step or alter a score exactly when NOTES.md does (src/permissions.stet). So it always lets an engraver accept a fee that's on offer, and a held fee is the turn of just the managers who didn't engrave it.
- Someone is asked to choose a new editor for exactly the scores that need one, and whose editor they may change (src/vacancies.stet).
- Mail about a score is sent only for an account that may see that score, and isn't disabled (src/notices.stet).
- A picture or a removal that the server accepts takes effect, unless that page has already had one with a higher number from the same tab. Then it changes nothing, and nor does one that's refused (src/pictures.stet). The server never forgets or lowers such a number (src/rules.stet).
- The query for a score's engraver's address gives a manager that account's address, and anyone else none (src/addresses.stet).

## What's only tested
Tests try these on chosen and generated cases, and nothing proves them.

These are tested of requests and fees:
- Each request makes the right check of who is asking, so the server accepts fair requests and refuses unfair ones. Every request about a score is tried by each kind of person at every stage (src/permissions.tests), and some through races, lost replies, crashes and restarts.
- No generated run of requests panics or breaks a rule, including those that review a held fee, ask for a full grading and finish one (src/access.tests). That search never gets as far as deleting an invitation or setting a password, which have scenes of their own.
- What's saved is what someone entered, such as a page's grade or a commission's terms.
- A score is paid what a plain model of the brief says, and each person's estimate on the way is the model's, through drawn runs of regrading, corrected page counts, changes of editor, holds, reviews and restarts (src/whole_runs.tests).
- The draw favors no page, even when the same score is locked again and again.
- Nothing that a manager can ask for changes who has a role.
- A score of 2,000 pages is settled on the built server, with and without a hold (test/longest_score.py).
- Scores from before there were tolerances open at every stage, with the same fee and history. A correction from before the history had page counts keeps its line, and mail that an earlier release queued is still sent (src/old_data.tests).

These are tested of secrets:
- Every route asks who is calling. Beyond what's proved, no other reply gives away a hidden grade, even to a new editor, a former one, or a manager who is the editor (src/secrecy.tests).
- No other query, mutation or picture gives the draw away to the engraver (src/hidden_draw.tests), and no other reply gives an address away.

These are tested of the desk:
- The editor's desk has just the pages that were drawn, and a grader is shown their own unfinished grades as they gave them.
- Grades are handed in just as the screen showed them. A hand-in is stopped once after a change from elsewhere or a grade that couldn't be saved, and not by the grader's own grades and pictures (src/looking_again.tests).
- A tab numbers its pictures in the order that they were chosen. So a page is locked with its last good one, through drawn runs of late and lost requests, and the editor is sent that very file. Files that share a page aren't sent (src/picture_order.tests).

These are tested of the other screens:
- The page shows what it's sent, including its figures, the uploads, the history, and the "about" that tells an estimate from a fee. The example above is played as it's written (src/first_fee.tests).
- The list leaves out none of someone's scores, and the server finds the reader's own unfinished grades for an estimate. Estimates sort among the fees and stay out of the other totals. Those totals are right, and all five fit on a phone (src/overview.tests).
- An unpaid score is somebody's turn, whether its editor is disabled or demoted. The server goes by up-to-date accounts for that, gives a manager the right reason, and tells others only that the score is waiting (src/vacancies.tests).
- No name hides an address or comes before it where a manager chooses or pays someone, in a wide window or on a phone (src/addresses.tests).
- An offer speaks of a full grading just when one can be had (src/settling.tests). No screen, refusal or mail says that the engraver asked for one that the house ordered (src/reviews.tests).
- An unsent remark comes back to its own score and step (src/remarks.tests).

These are tested of mail:
- Each step, hold, release and order is mailed to those who are due it, by up-to-date accounts and scores. A mail goes to their address, with just its news, the title and the link (src/notices.tests).
- A change of the page count is mailed, and shown in the history (src/recounts.tests).

## Working on it
The server is in src/, the page in site/, and what both use in share/. Start reading at src/score.stet, then src/rules.stet and src/access.stet. AGENTS.md says what to keep in mind when you change it. A change has to pass both of these:

    stet prove --thorough
    stet test --thorough --scripts

With `--watch`, `stet run` rebuilds as you edit, and serves the page at http://127.0.0.1:8081. The links that it prints still have 8080, so change that when you open one. It and the tests need Node 22.15 or later.

## Stet's parts
The page uses the starter's look, data_table, zoomable, uploads, icons, avatar, dialog, drafts, toasts, combobox, shortcuts and relative_time. It leaves out:
- data_table's grid, since a grader looks at one page at a time, and the pages' tiles are a map and not a table. People is the starter's list.
- combobox's SearchableSelect, since it shows the one chosen only in a one-line field, which can cut an address off. The picker is a plain Combobox, with that person shown under it.
- tabs, so that a fee and the pages behind it can be read or printed together.
- menus and tooltips, since there are few enough buttons to show, and the desk always shows what each grade means: on its button, or on a phone just under the row of them.
- panes, since zooming the picture does more for it than a wider column would.

## Putting it online
Stet's pages are experimental.

For a hosting service, run `stet release --verify --target x86_64-linux-gnu` and then `stet deploy docker`, which adds a Dockerfile and out/backup. Ship everything in out/, and give it these settings. `stet doc DEPLOY BACKUPS` has the rest.
- HOST=0.0.0.0 serves other machines, and PORT is 8080 by default. HOSTS lists the names that people call it by, separated by commas, such as notes.example.com or a router's nas.lan or nas.fritz.box. The server refuses any other, apart from an address or a local name such as localhost.
- STET_BEHIND_PROXY=https says that a proxy in front of it handles TLS. With no proxy, as on a local network, set it to `none`. Passwords and cookies then travel unencrypted.
- DATA is the folder that it saves in, which has to be on a disk that lasts. After the first start, set DATA_THERE=1, so that it won't start empty if that disk is missing. Back it up with `out/backup --from FOLDER --to NEW_FOLDER`, and never with cp.
- ADMIN_EMAIL and ADMIN_PASSWORD add an admin. Use an address that's yours, since its mail can reset the password. If no admin can sign in, a new address adds another. Any admin can demote or disable the others.
- SMTP is the mail relay's HOST:PORT, and SMTP_LOGIN is user:password@HOST if it needs a login. MAIL_FROM is the sender's address, and SITE_URL is where a mail's links lead. Without them the server starts, but nobody can join or be invited. SMTP=log prints each mail instead.
