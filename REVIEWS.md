# Reviews

## 2027-01-09, at e275a54
Two bugs, both where an engraver sends pictures. No fee, estimate or total was wrong, and no hidden grade or draw was given away.

### Bugs
**1. A page's earlier picture can replace the one that was sent after it, and is then locked.**
- *Input.* An engraver is at the desk, on a link that uploads 5 Mbit/s. On page 1 they press "Add this page's picture" and choose wrong.png (4.3 MB). Two seconds later they press it again and choose right.png (270 KB). When both have gone, they grade every page and lock.
- *Right answer.* Page 1 has right.png. NOTES.md says that "the last one that was sent for a page is locked with the grades".
- *What it did.* Page 1 had right.png for five seconds, and then wrong.png, with no message. After the lock, the editor was sent wrong.png. It can't be changed by then, and if that page is drawn, the fee is scaled by a grade for the wrong picture. The first press of "Lock and draw" was refused, but that's no warning, since bug 2 does it after any picture.
- *Also seen.* "Remove picture", pressed while a "Replace" was still being sent, removed the picture, and the page had one again a few seconds later. And on a link with no limit, choosing old-1.png (6.8 MB) and then new-1.png (166 bytes) in one "Add pictures" kept old-1.png, three times out of three.

**2. After an engraver adds a picture, their first lock is refused for a change that nobody else made.**
- *Input.* One engraver, in one tab, opens the desk of a new score of 3 pages. They add one picture, wait until it shows, and grade the three pages. They press "Lock my grades", and then "Lock and draw".
- *Right answer.* The grades are locked, since they and the picture are just as the screen shows them. NOTES.md has a grader look again only if something has changed meanwhile.
- *What it did.* It said "That wasn't saved, because this has changed since you opened it. Please check it and try again.", and the score stayed with the engraver. A second press locked it, so nothing is lost. But that's the ordinary way to work with pictures, and it teaches engravers to press through the one message that warns of a real change.
- It happened in all ten tries: with either button, with one picture or three, and with the picture added before or after the grades. It didn't happen with no picture, or after a reload.

### For the owner to decide
Each of these follows the rules as they're written, and could still hurt someone.
- **An engraver who is made an admin can set their own fee.** README.md says only that they could see the draw. Ann invited a second address of her own as a manager. With it she read her draw, released her held fee, made it the editor of her other score, and graded that sample E, for a fee of 228.00. The history shows only the second account's name.
- **False grades can pay more than README.md's figures,** which are right for 100 pages that are all truly C. Take 40 A's, 40 C's and 20 E's, which are also worth €1,800. Worked out by the rules, false grades average at least €4,480 with a sample of 1 and €2,494 with 5, or €2,005 with 5 and a tolerance of 25%.
- **A file's name can put its picture on another page, over the right one, with no message.** "Trio-05 (1).png", as a browser names a second download, replaced page 1's picture. Six files from "Trio-01 v2.png" to "Trio-06 v2.png" all went to page 2. The desk says that the last number counts, but not on a phone.
- **Any file that begins like a picture is taken for one.** A PNG that was cut off after 30 bytes was accepted, and so can be locked in.
- **Pictures go to everyone on the score as they came,** with the file's name and whatever else is in it, and there's no quota.
- **A disabled engraver's offer can never be settled or withdrawn,** unless they're enabled again. A manager's screen goes on saying "Ann is considering the fee".
- **An editor's unsent remark stays in the browser's storage after they sign out.** The next person to sign in isn't shown it, but could read it there, and it may name a drawn page and its grade.
- **A manager's estimate has every page at C until the sample is finished.** That's the open question in NOTES.md.

### What was tried
All of it was on the built server, by direct calls and in Chromium.
- Every stage's screen for the engraver, the editor and a manager. Fees, gaps, estimates and the five totals, in four currencies and on a phone. Sorting and searching the list.
- A stranger and a visitor. A demotion and a change of editor under an open desk. Races between a lock and a withdrawal, and among a release, an order, a request and an acceptance. Two managers editing the same details or prices. Killing and restarting the server.
- Held keys, double clicks and taps, keys in fields and dialogs, and grading on a slow link and offline.
- Prices written in three languages' ways, titles with line breaks and odd characters, blank reasons, and pictures that were empty, not pictures, or at and over 8 MB.
- A mail relay that refused some addresses, and one that was down across a restart.
- A list of 1,500 scores, and a score of 2,000 pages with a picture for each. Sending those 2,000 tiny pictures took 155 s with the desk open and 32 s from another screen. Grading went on meanwhile, so that isn't counted as a bug. Nor is it that a title of 120 letters with no space makes its screen scroll sideways on a phone.

## 2027-01-09, a second review, at cee32e5
Two more bugs, one in choosing an engraver and one only of wording. No fee or total was wrong, and no hidden grade or draw was given away. The code hasn't changed since the review above, so its two bugs are still open.

### Bugs
**1. A stranger can pose as an engraver, address and all, and be given their commission.**
- *Input.* A stranger joins as stranger@example.net. Their name is "Bo Berg (bo@example.com)" and then 76 em spaces (U+2003). The house then invites the real Bo Berg, at bo@example.com. In a window 1,280 pixels wide, a manager commissions a score, types "bo@example.com" under Engraver, and takes the first choice.
- *Right answer.* The score goes to the owner of that address, or the manager is plainly shown that it won't. Anyone can join under any name, so the address is all that tells a manager who they're hiring.
- *What it did.* It offered two choices that both read "Bo Berg (bo@example.com)", with the stranger first. Their real address was off the list's right edge, and cut off in the field once they were chosen. The only signs were a scroll bar, a stray character at the edge, and a "…". The stranger got the score, graded it and accepted the fee, and Bo never saw it. The manager was then asked "Has Bo Berg (bo@example.com) been paid €156.00?" The real address is under People, but nowhere on the score's screen.

**2. An offer's screen promises a full grading that can't be had.**
- *Input.* A score of 3 pages has a sample of 3. The editor finishes it, and a manager opens the score.
- *Right answer.* It says only that the engraver can accept. NOTES.md says that if the sample was the whole score, "a full grading can't be asked for".
- *What it did.* It said "Only the engraver can accept it, or ask for every page to be graded." The server rightly refused that request, so no fee is affected.

### For the owner to decide
Each of these follows the rules as they're written, and could still hurt someone.
- **Two engravers with one name can't be told apart once they're commissioned.** With two Anns, the list, the score's screen and "Has Ann been paid €156.00?" gave only the name. A manager could pay the wrong one, and the record can't be undone.
- **A sample can wait for ever on an editor who never accepted their invitation.** One who was invited at a mistyped address could be chosen like any other, and that address was mailed the score's title. The screen said "Flo is grading the sample". After 20 days the invitation had expired, and still no manager had a turn, since that isn't counted as needing an editor.
- **One manager can set a fee alone, if the score has a tolerance.** Ann locked six D's, worth €156.00. A manager made themselves the editor, graded the sample A, ordered a full grading of the held fee, and graded the rest A. That settled it at €48.00, with no choice for Ann and nobody else's review.
- **A cut in the page count is easy to miss.** A manager corrected a fully graded score from 100 pages to 80. The engraver got no mail, and the history said only "edited the details". The lock asked about "these 80 pages" and went through, and the count can't be put back after that.
- **A "Remark for the engraver" goes to the editor too.** A bank account in a payment's remark was sent to the editor. NOTES.md says so, but the form's label suggests otherwise.
- **Removing an admin doesn't end their invitations.** One invited a spare address as an admin, and was then disabled. The link still worked.
- **A manager can enable an editor whom an admin has disabled.**

### What was tried
It was on the built server, by direct calls and in Chromium, apart from the long waits, which were in scenes.
- Accounts: joining by the form, odd and repeated addresses, inviting again, old reset links, changing a password, a new ADMIN_EMAIL, and two admins demoting each other at once, 60 times.
- Sessions: one that ends under an open desk, another person signing in on the same browser, Back after signing out, and ten tabs at once. Signing out, reloading or leaving with grades still unsent, which either sent them or warned first.
- Double clicks and taps under People. A held Enter on the buttons that lock, withdraw, release and accept. Going back to another score under an open dialog. Modifier keys and other keyboard layouts.
- Page counts and tolerances written in odd ways, sorting and printing a long sample, and fees whose total passes 2^53 cents, which was exact. 1,400 draws showed no favored page.
- Pictures: the same file on two pages, odd file names, wide and tall pages, and uploads of up to four minutes on a slow link.
- Plain HTTP under a local network's name, with a mail relay. A data file that was cut short, a data folder reached through a link, and two servers on one folder. After the relay had been down for eight days, a waiting sample's mail was never sent, which is the server library's way.

Backups weren't tried, since `stet deploy docker` needs a tool that wasn't installed.
