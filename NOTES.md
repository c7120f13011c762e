# Notes

## Open questions about the spec
None.

## Rules that must always hold
Who may see and do what:
- An **engraver** sees the scores that were commissioned from them. They grade those scores' pages, lock the grades, and then accept the fee or ask for every page to be graded. Nobody can do that for them, except that the house may order a full grading of a held fee. If they're disabled, their turns wait, and nobody takes them in their place.
- An **editor** sees the scores that they've been given to check. They grade the sample, and the other pages in a full grading. Nobody can do that for them.
- A **manager** sees every score, sets the rate card, commissions scores, chooses their editors, reviews held fees, records payments and invites people. A manager may also be a score's editor. An **admin** is a manager who also gives out roles.
- Anyone else can't tell that a score exists.
- No name can hide an account's address from a manager, or pass for it. Wherever they choose a person, and for the engraver on a score's screen and when recording a payment, they're shown the whole address, first and apart from the name. Nobody else is sent another's address.
- Nobody checks or manages a score that they engraved.
- An editor who has been demoted can't grade, and a settled or withdrawn score keeps its editor.
- A score *needs an editor* when it's neither settled nor withdrawn, and its editor is disabled or has become an engraver. Every such score is shown to every manager who can give it one, and no other score is shown so.
- A score's history is only added to, and says who took each step or changed its details or its editor, and when.
- A page count never changes without the history saying from what, and to what.

The grades:
- An engraver can't lock their grades until every page has one, and locked grades never change.
- The picture that's locked for a page is the last that its engraver chose in that tab, of those accepted. A removal is a choice too, and a file that's refused changes nothing. Between two tabs, the last to arrive stands.
- The sample is drawn once, at random, as the grades are locked. It has as many different pages of the score as was agreed, or all of them if there are fewer.
- Until the sample is finished, the engraver can't tell which pages were drawn, unless all of them were, even if they've since become a manager or an admin. They see how many. The editor and the other managers see which.
- Until the editor has finished the sample, nobody but the engraver can see the engraver's grades, or what they add up to.
- Nobody but the editor can see the editor's grades until they're handed in, and after that they never change.

The fee:
- A more crowded page is always worth more than a simpler one, and no page is worth nothing.
- A score keeps the prices, the sample size and the tolerance that it was commissioned with. A *tolerance* is a whole percentage from 0 to 100, or none.
- The scaled fee is the engraver's value for the whole score, times the editor's value for the sample, over the engraver's value for the sample. It's rounded once, to the nearest cent, and half a cent goes to the engraver. It has no ceiling, so it can be more than the whole score would cost at the top grade.
- The engraver chooses once. An accepted fee is final, and asking for a full grading gives up the scaled fee for good.
- The sample's grades stand in a full grading, and the editor grades the other pages.
- After a full grading, the fee is exactly the sum of the editor's page prices, even if that's lower.
- Only a settled fee is paid, and its payment is recorded once.
- No score is ever erased, and none can be withdrawn once its sample is drawn.

The hold:
- The *gap* is the sum, over the drawn pages, of the higher of the two graders' prices less the lower, as a percentage of the editor's value for the sample. It's rounded up to a whole number.
- Finishing the sample holds the fee exactly when the score has a tolerance, its gap is greater, and some page wasn't drawn. Nothing else holds a fee.
- A held fee is never accepted or paid unless a manager who didn't engrave the score has released it, unchanged. That manager may be its editor.
- The house can order a full grading only of a held fee, so an engraver can always accept a fee that's on offer. An order needs a reason that isn't blank.
- The engraver may ask for a full grading of a held fee. Of that, a release and an order, the first that's saved stands, and one that no longer fits is refused, saying why.
- No screen or mail says that the engraver asked for a full grading that the house ordered.

The estimate:
- A score has an *estimate* while it's with its engraver, in its sample check or in a full grading, and at no other time.
- An estimate counts each of the score's pages exactly once, at one of that score's own prices. That's the price of the editor's grade, else the engraver's, else C. Nothing is scaled, and a grade past the last page doesn't count.
- It counts only grades that its reader may see, so two people's estimates of one score can differ. The engraver's grades count for the engraver alone until the sample is finished, and the editor's for the editor alone until they're handed in. So until the sample is finished, a manager's has every page at C, unless they grade that score themselves.
- An estimate is never shown as a fee, and never changes what's held, offered, settled or paid, or those totals.
- "In progress" is exactly the sum of the estimates in that list, currency by currency.

## Other rules that a user would notice
- Anyone can join, and starts as an engraver with no scores. Everyone who is signed in can read the rate card.
- An engraver or an editor is found by name or address, and chosen by picking them or typing their whole address, with A to Z in either case. An address that's exactly what was typed is the first choice. People also gives each address first. The list of scores and the history have only names.
- Managers can invite only engravers. An admin invites or appoints editors, managers and admins. Only an admin can change a role by inviting someone again, or delete the invitation of anyone but an engraver.
- A score can be commissioned only from someone whose role is engraver. An editor who is made an engraver loses sight of the scores that they were checking, and gets no more mail about them.
- A manager may disable any editor, even the editor of a score that they engraved before they were promoted. That score then goes to the other managers.
- A score that needs an editor is under "Your turn" as "Choose a new editor" for those managers, and its screen tells them why. During the sample or a full grading, it tells everyone else only that it's waiting for a new editor. The engraver's own turns go on. All this ends when it gets another editor, or the old one is restored, and an open screen follows within two seconds.
- Everyone on a score sees its tolerance among the terms, with what it can lead to, and its gap and the working from when the sample is finished. A score with no tolerance shows neither.
- Everyone on a held score sees all that an offer shows, and why it's held. The list totals held fees apart from those on offer, whenever it has any.
- Only the list shows an estimate. It's in the Fee column, after "about" and in quieter type, and sorts among the fees by its amount. The unfinished grades of an editor who has been replaced count in nobody's estimate.
- "In progress" comes before the other totals, begins with "about", and has a sentence that says how estimates are made. Both are shown only while the list has an estimate, and not to someone whose role is editor, who has no totals. All five totals fit on a phone.
- A held fee is under "Your turn" as "Review the fee" for every manager but its engraver, who has no turn. If the score also needs an editor, they're shown both. Before ordering a full grading, they're shown the least and the most that it could come to.
- A hold is mailed to the engraver, in place of the offer, and once to each manager who may review it. Someone who becomes a manager later has the turn, but no mail. A release is mailed to the engraver as an offer. An order is mailed to the engraver, the editor and any later editor. Nobody is mailed about their own deed.
- Managers aren't mailed when a payment is due, and nobody is mailed because a score needs an editor.
- A score has 1 to 2,000 pages, a sample has 1 to 50, and a page's price is from 0.01 to 10,000 in euros, pounds, dollars or francs. Totals in different currencies aren't added together.
- Until the lock, a manager can correct a score's title, composer and page count. The engraver's grades and pictures stay with their page numbers, even past the new last page.
- A correction is one line of the history. If the page count changed, the line gives just the two counts, whatever else was corrected with it. Otherwise it says "edited the details", as does a line from a release that saved no counts.
- Each change of the page count is mailed to the engraver, without the counts. Mail that the relay holds up is still sent after the lock, but not after a withdrawal. No other correction is mailed.
- Until the fee is settled, a manager can change the editor. The sample and any grades that were handed in stay, and unfinished grades aren't passed on.
- If the sample was the whole score, its fee is already the exact sum, so a full grading can't be asked for, and the offer doesn't speak of one.
- A full grading needn't be blind. The editor can look up the engraver's grades by then, though the desk doesn't show them.
- Grading a page turns to the next. A held key, a double click or a double tap grades only one page.
- Grades are handed in only as the screen showed them. If another tab or a manager has changed them, the pictures or the page count since the desk was opened, the grader is asked once to look again. So they are if a grade that they gave couldn't be saved, and has gone back. Their own changes in that tab never stop them, and nothing can be handed in while one is being saved.
- Pictures are optional, have no quota, and are passed on as they came. Each is a PNG, JPEG, GIF or WebP of up to 8 MB, and everyone on the score can see it.
- A picture that arrives after a later choice for its page is dropped with no message. "Try again" sends the same choice again, so it doesn't undo a later one. A tab is still the same one after a reload, and a browser's duplicate of it counts as that tab too.
- Everyone on a score sees its history, with any remarks. Mail has only the score's title, its news and a link.
- A remark that hasn't been sent stays on its writer's device, even after they sign out, until they send or discard it or leave it for six months.
- There are no deadlines. An offer stands until the engraver chooses, and a hold until it's reviewed or the engraver asks for a full grading.
- Recording a payment sends no money, and can't be undone.
- Someone who was invited can't be deleted while a score is theirs, but can be disabled.
