# Notes

## Open questions about the spec
None.

## Rules that must always hold
Who may see and do what:
- An **engraver** sees the scores that were commissioned from them. Only they grade those scores' pages for the lock, choose the pictures, lock, and accept a fee. If they're disabled, their turns wait.
- An **editor** sees the scores that they've been given to check. Only they grade the sample, and the other pages in a full grading. One who is made an engraver can no longer see or grade those scores, and gets no more mail about them.
- A **manager** sees every score, sets the rate card, commissions scores, chooses their editors, reviews held fees, records payments and invites engravers. A manager may also be a score's editor. An **admin** is a manager who also gives out roles. Only an admin invites anyone but an engraver, deletes such an invitation, or changes a role by inviting someone again.
- Anyone else can't tell that a score exists.
- Nobody checks or manages a score that they engraved.
- No name can hide an account's address from a manager, or pass for it. Wherever they choose a person, under People, and for the engraver on a score's screen and when recording a payment, they're shown the whole address, first and apart from the name. Nobody else is sent another's address.
- A manager can change a score's editor until it's settled or withdrawn. The sample and any grades that were handed in stay, and unfinished grades aren't passed on.
- A score *needs an editor* when it's neither settled nor withdrawn, and its editor is disabled or has become an engraver. Every such score is shown to every manager who can give it one, and no other score is shown so.
- No score is ever erased, and none can be withdrawn once its sample is drawn.
- Everyone on a score sees its history, which is only added to. It says who took each step or changed the details or the editor, and when. A page count never changes without the history saying from what, and to what.

The grades:
- An engraver can't lock their grades until every page has one. Grades that have been locked or handed in never change.
- The picture that's locked for a page is the last that its engraver chose in that tab, of those accepted. A removal is a choice too, and a file that's refused changes nothing. Between two tabs, the last to arrive stands.
- The sample is drawn once, at random, as the grades are locked. It has as many different pages of the score as was agreed, or all of them if there are fewer.
- Until the sample is finished, the engraver can't tell which pages were drawn, unless all of them were, even if they've since become a manager or an admin. They see how many. The editor and the other managers see which.
- Nobody else can see the engraver's grades until the sample is finished, or the editor's until they're handed in. The same goes for any figure that's made from them, such as their sum or an estimate.

The fee:
- A more crowded page is always worth more than a simpler one, and no page is worth nothing.
- A score keeps the prices, the sample size and the tolerance that it was commissioned with. A *tolerance* is a whole percentage from 0 to 100, or none.
- The scaled fee is the engraver's value for the whole score, times the editor's value for the sample, over the engraver's value for the sample. It's rounded once, to the nearest cent, and half a cent goes to the engraver. It has no ceiling, so it can be more than the whole score would cost at the top grade.
- The *gap* is the sum, over the drawn pages, of the higher of the two graders' prices less the lower, as a percentage of the editor's value for the sample. It's rounded up to a whole number.
- Finishing the sample holds the fee exactly when the score has a tolerance, its gap is greater, and some page wasn't drawn. Nothing else holds a fee.
- A held fee is never accepted or paid unless a manager who didn't engrave the score has released it, unchanged. That manager may be its editor.
- An engraver can always accept a fee that's on offer, and an accepted fee is final.
- A full grading can be had only if some page wasn't drawn, and in just two ways. The engraver may ask for one while the fee is held or on offer. A manager may order one only while it's held, with a reason that isn't blank. No screen or mail calls an order the engraver's request.
- Of a release, an order, a request and an acceptance, the first that's saved stands, and one that no longer fits is refused, saying why.
- A full grading gives up the scaled fee for good. The sample's grades stand, the editor grades the other pages, and the fee is exactly the sum of the editor's page prices, even if that's lower.
- Only a settled fee is paid, and its payment is recorded once and for good.

The estimate:
- A score has an *estimate* while it's with its engraver, in its sample check or in a full grading, and at no other time.
- An estimate counts each of the score's pages exactly once, at one of that score's own prices. Of the grades that its reader may see, that's the price of the editor's, else the engraver's, else C. Nothing is scaled. A grade past the last page doesn't count, and nor do the unfinished grades of an editor who has been replaced.
- An estimate is never shown as a fee, and never changes what's held, offered, settled or paid, or those totals.
- "In progress" is exactly the sum of the estimates in that list, currency by currency.

## Other rules that a user would notice
People:
- Someone who joins starts as an engraver with no scores. Everyone who is signed in can read the rate card.
- A score can be commissioned only from someone whose role is engraver.
- An engraver or an editor is found by name or address, and chosen by picking them or typing their whole address, with A to Z in either case. An address that's exactly what was typed is the first choice.
- A manager may disable any editor, even the editor of a score that they engraved before they were promoted.
- Someone who was invited can't be deleted while a score is theirs, but can be disabled.
- A score that needs an editor is under "Your turn" as "Choose a new editor", and its screen tells those managers why. During the sample or a full grading, it tells everyone else only that it's waiting for a new editor. The engraver's own turns go on. All this ends when it gets another editor, or the old one is restored, and an open screen follows within two seconds.

A score's terms and details:
- A score has 1 to 2,000 pages, a sample has 1 to 50, and a page's price is from 0.01 to 10,000 in euros, pounds, dollars or francs.
- Until the lock, a manager can correct a score's title, composer and page count. The engraver's grades and pictures stay with their page numbers, even past the new last page.
- A correction is one line of the history. If the page count changed, the line gives just the two counts, whatever else was corrected with it. Otherwise it says "edited the details", as does a line from a release that saved no counts.

The desk:
- Grading a page turns to the next. A held key, a double click or a double tap grades only one page.
- Grades are handed in only as the screen showed them. If another tab or a manager has changed them, the pictures or the page count since the desk was opened, the grader is asked once to look again. So they are if a grade that they gave couldn't be saved, and has gone back. Their own changes in that tab never stop them, and nothing can be handed in while one is being saved.
- A picture is a PNG, JPEG, GIF or WebP of up to 8 MB.
- A picture that arrives after a later choice for its page is dropped with no message. "Try again" sends the same choice again, so it doesn't undo a later one. A tab is still the same one after a reload, and a browser's duplicate of it counts as that tab too.
- A full grading needn't be blind. The editor can look up the engraver's grades by then, though the desk doesn't show them.

A score's screen:
- Everyone on a score sees its tolerance among the terms, with what it can lead to, and its gap and the working from when the sample is finished. A score with no tolerance shows neither.
- Everyone on a held score sees all that an offer shows, and why it's held. Before a manager orders a full grading, they're shown the least and the most that it could come to.
- An offer speaks of a full grading only if one can be had.
- No offer or hold has a deadline.
- A remark that hasn't been sent stays on its writer's device, even after they sign out, until they send or discard it or leave it for six months.

The list:
- A held fee is under "Your turn" as "Review the fee" for every manager but its engraver, who has no turn. If the score also needs an editor, they're shown both.
- Only the list shows an estimate. It's in the Fee column, after "about" and in quieter type, and sorts among the fees by its amount.
- Someone whose role is editor has no totals. For anyone else, held fees are totaled apart from those on offer whenever there are any, and different currencies aren't added together. All five totals fit on a phone.
- "In progress" comes before the other totals, begins with "about", and has a sentence that says how estimates are made. Both are shown only while the list has an estimate.

Mail:
- Mail about a score has only its title, its news and a link. Nobody is mailed about their own deed, and a manager is mailed as such only about a hold.
- A hold is mailed to the engraver, in place of the offer, and once to each manager who may review it. Someone who becomes a manager later has the turn, but no mail. A release is mailed to the engraver as an offer. An order is mailed to the engraver, the editor and any later editor.
- Of the corrections, just a change of the page count is mailed, to the engraver and without the counts. If the relay holds that up, it's still sent after the lock, but not after a withdrawal.
