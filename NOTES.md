# Notes

## Open questions
The brief leaves these open. Each says what the app does until the owner decides otherwise.

- **What is the walk-away point?** It's an amount in the terms. The deal is off when the deductions for failed claims add up to that amount *or more*. An offer may leave it out, and then the sale always goes ahead, even at a price of zero.
- **Can someone back out after accepting?** Yes, until the ticks are confirmed, since people fail to turn up and disagree about what held. Calling it off ends the deal and never changes its terms. The same two people can then start a new one. So a seller who dislikes the ticks can call off at no cost, and their record doesn't show it. It could count deals that they called off after ticks.
- **What if the two disagree about the ticks?** The other side sends their own in place of confirming, and then the first has to confirm those. Nobody arbitrates.
- **Which currency?** US dollars, from $0 to $1,000,000. The app takes no payments.
- **Should a deal keep the photos that its buyer saw?** It doesn't. They're fixed while the item is reserved, but a seller can swap them between an offer and its acceptance, and the buyer isn't told. That matters for a claim such as "It matches the photos". If deals kept them, a seller could never take one back.
- **How much may one member send?** A buyer can start 20 deals on a listing, a number that's only a guess. Listings and messages have no limit, and staff take listings down one at a time. So a script can bury the board, slow every search and fill the server's memory. A daily quota would stop that, and would also stop a dealer with a large stock.
- **May staff read a withdrawn listing?** They can, by taking it down, even if it has been edited since it was public. If they couldn't take it down, a seller could dodge them by withdrawing it for a while.
- **Should every change of meeting be mailed?** One that comes within 15 minutes of the same person's last line isn't, so someone who has already read the first plan may miss the second. Nor is a message that follows ticks, though those weren't mailed either.

## Rules that must always hold
### Who may see and do what
- A **visitor** can read the board and its listings, and can change nothing.
- A **member** can list things, and make offers on other people's. Only its seller can edit a listing.
- Only **a deal's buyer and seller** can see it or act on it. That covers its amounts, its ticks, its messages and where they meet.
- **Staff** can also take a listing down and restore it, and manage accounts. They can't see other people's deals. A seller can't put back what staff have taken down.
- Members see each other's names, and never their email addresses.

### Deals
- The final price is the agreed price less the deductions for the claims that failed. It's never below zero, and never above the agreed price.
- There's no sale if the walk-away point was reached, and no walk-away if it wasn't.
- Nobody makes an offer, ticks or ends a deal in someone else's name.
- Nobody accepts their own offer, or an offer other than the one that they saw.
- Terms can't change after acceptance.
- A deal is about the claims that the buyer saw when they first offered, whatever happens to the listing later.
- Nobody confirms their own ticks, and a confirmation counts only for the exact ticks that the person saw.
- A finished deal never changes, and no deal is ever deleted. Nor is a deal's history ever rewritten.
- Each move and each plan to meet adds a true line to the end of the deal's history. Only its two sides add lines, each in their own name.
- An item is never promised or sold to two buyers at once.

## Other rules that a user would notice
- A listing makes from 1 to 12 claims, and is refused if two have the same id. An offer needs a deduction for each, which may be $0.
- A buyer has one unfinished deal on a listing at a time, and can start 20 on it in all. Counters don't count toward that.
- Before acceptance, either side can replace the offer on the table, even their own.
- An offer marks each amount that differs from the other side's last offer, however long ago that was. If they've made none, it's compared with the deal's first.
- If the other side replaces their offer or their ticks while a deal is open on someone's screen, that person's next answer is stopped once, and they're told why.
- Answers that haven't been sent are kept if the other side's ticks arrive first, and "Tick differently" brings them back. Cancel or a reload drops them.
- Accepting an offer reserves the item and takes it off the board. Other offers on it can't be accepted or countered until that deal is called off or walked away from, which puts the item back.
- Either side can set or change the meeting's place and time, from acceptance until the deal is over. The time can't be in the past. Ticks needn't wait for it.
- Messages can be sent even after a deal is over. A deal shows its latest 500 moves and messages.
- A listing can't be edited or withdrawn while it's reserved, or once it's sold. Listings are never deleted.
- While a listing is withdrawn or taken down, only its seller can read it, and staff if they took it down. Its offers wait. A deal that was already accepted goes on.
- Anyone can see whether a listing is reserved or sold, and at how many of its seller's confirmed meetings every claim held. A deal that was called off doesn't count in that, even if it had ticks.
- A listing has up to 6 photos, and a member up to 600, or 200 MB. A seller can't add or remove photos while the listing is reserved, and can again after a sale.
- The other side is mailed about an offer, an acceptance, a meeting, a message or an ending, unless they've turned that off. An offer, a meeting or a message isn't mailed if the deal's last line is the same person's, and is under 15 minutes old.
- A line break, a control character or a mark that changes the direction of text is shown as a space in a name, and in a title or an area that's inside one of the site's own sentences.
- Disabling a member leaves their listings and deals as they are, so staff take those listings down separately.
