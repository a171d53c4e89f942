# Notes

## Open questions
- A counter to every buyer makes each buyer's added claims part of the seller's offer, even ones that her tab has never shown, and that buyer can accept at once. Should such a deal be left out? For now it isn't.
- Does a row in Deals, or in a listing's Offers, count as showing an offer? It has the price, and not each claim's deduction. For now only a deal's own page counts.

## Rules that must always hold
### Who may see and do what
- A **visitor** can read the board and its listings, and can change nothing.
- A **member** can list things, and make offers on other people's. Only its seller can edit a listing.
- Only **a deal's buyer and seller** can see it or act on it. That covers its amounts, its added claims, its ticks, its messages and where they meet. No mail has an added claim's wording or deduction.
- **Staff** can also take a listing down and restore it, and manage accounts. They can't see other people's deals. Only staff can put back what staff have taken down, and they may restore even their own listing.
- Members see each other's names, and never their email addresses.

### Deals
- The final price is the agreed price less the deductions for the claims that failed, listed or added. It's never below zero, and never above the agreed price.
- There's no sale if the walk-away point was reached, and no walk-away if it wasn't.
- Nobody makes an offer, ticks or ends a deal in someone else's name.
- Nobody accepts their own offer, or an offer other than the one that they saw.
- Once a tab has shown the other side's offer or ticks and they replace them, its next answer in that deal is stopped once, whatever came between. That covers accepting, confirming, countering, ticking and ending.
- Terms can't change after acceptance. Added claims are part of them, so none is added, removed or changed after that.
- A deal's listed claims are those that the buyer saw when they first offered, whatever happens to the listing later. Added claims belong to their deal alone, whoever typed them. They never change the listing, and a counter that's typed in another deal never changes them.
- The claims that are ticked and priced are exactly the deal's listed ones and the added ones that the accepter saw, word for word, each with its own deduction.
- No offer is typed with an added claim that repeats another of its claims, listed or added, and no new text reads as blank where blank text is refused.
- An added claim that fails never counts against its seller's record of meetings.
- Nobody confirms their own ticks, and a confirmation counts only for the exact ticks that the person saw.
- A finished deal never changes, and no deal is ever deleted. Nor is a deal's history ever rewritten.
- Each move and each plan to meet adds a true line to the end of the deal's history. Only its two sides add lines, each in their own name.
- No other buyer is sent a counter unless the seller ticked the box, and then only on that listing. Each of its deductions stays with the claim that it was typed for.
- A counter to every buyer never replaces another buyer's own offer at a higher price.
- One press gives each deal one counter at most, even if it's sent again, and what the seller is told about who was sent it is true.
- An item is never promised or sold to two buyers at once.
- No limit ever stops someone accepting, confirming or ending a deal, and nothing that the other side sends uses up their allowance.
- Every change of meeting is mailed to the other side, unless they've turned mail off or been disabled.
- A seller's count of deals called off never goes down, and tells an outsider nothing about which claims were ticked.

## Other rules that a user would notice
- Amounts are US dollars, from $0 to $1,000,000.
- The walk-away point is an optional amount. It's reached when the deductions for failed claims add up to that or more. Without one, the sale always goes ahead, even at a price of zero.
- Either side may call off until the ticks are confirmed, and the same two people can then start a new deal. Nobody arbitrates: someone who disagrees with the ticks sends their own, for the other to confirm.
- A listing makes from 1 to 12 claims, and is refused if two have the same id. An offer needs a deduction for each, which may be $0.
- A first offer, or a counter from either side, may add up to 6 claims, however many are listed. Each has a wording of up to 120 characters that isn't blank, and a deduction, which starts blank and may be $0.
- The terms, the checklist and the receipt show added claims after the listed ones, in the order sent, under "Added to this deal". With none to show, there's no such heading. Each needs a tick, and counts like a listed one toward the walk-away point, the Deal-breaker badge, the worst case and every total.
- A claim repeats another if they differ only in case, in white space at the ends or in their runs of white space, in any script. An accented letter is the same however it was typed. I, i, İ and ı are one letter, and ' and ’ are one mark. Two listed claims that repeat each other stop no offer. A refusal says what's wrong, saves nothing, and leaves what was typed in the form.
- Characters that Unicode calls default-ignorable count for nothing in whether a claim is a repeat, or whether a name, a title, an area, a claim, a message or a place is blank. Text is still saved as typed.
- Text that was saved before it counted as blank or as a repeat stays, and its deal can be accepted, finished or sent a counter to every buyer. A counter that's typed in that deal, or an edit to that listing, is refused until the text is mended.
- If the seller edits the listing's claims while a first offer is being filled in, the form starts over, added claims included.
- A counter starts from the added claims on the table, and may add, remove, reword or reprice any of them. That alone makes it a counter. One that only changes their order is refused, like one that changes nothing, and the refusal ends "Change something first."
- A seller's form for a counter, or for changing their own offer, has a box: "Send this to my 2 other buyers too". It counts the listing's other deals that are on offer, whoever's offer that is, and starts unticked each time that the form is opened. There's no box at zero, and a buyer is sent neither the box nor the count.
- With it ticked, the counter also goes to each deal that's on offer there when it arrives, as an ordinary counter, and replaces even an offer that the seller hasn't read. Those deals get the price, the listed claims' deductions and the walk-away point. Each keeps the added claims on its own table, with their deductions, and a line under the box says so. If this deal's counter is refused, nobody is sent anything, and the box stays ticked.
- Another deal is left as it was, and doesn't stop the rest, if its buyer's own offer has a higher price, it already has the terms that it would get, the seller has reached its daily limit, or its listed claims aren't word for word those of this deal, in the same order. Other edits to the listing make no difference.
- The seller is then told, by name, who else was sent it, and who wasn't and why. A higher offer comes before any other reason, and is given with its price. That stays, whatever becomes of the deal, until they dismiss it, leave the page or send another counter to every buyer, whose report takes its place. It gives the counter's price, and calls it "earlier" while this deal has other terms.
- A buyer has one unfinished deal on a listing at a time, and can start 20 on it in all. Counters don't count toward that.
- In any 24 hours, a member may add 50 listings. Withdrawing one, selling it or having it taken down frees no place, and edits don't count.
- In any 24 hours, each side of a deal may send 10 plans to meet, 100 messages, 100 counters and 100 sets of ticks in it. Each kind is counted apart. The first offer isn't a counter, but replacing one's own offer is, and a plan that changes nothing is still a plan.
- Something stops counting toward those limits when it's exactly 24 hours old. One too many is refused with a sentence that gives the limit, and what was typed stays in the form. A refusal saves nothing, mails nothing and doesn't count.
- Before acceptance, either side can replace the offer on the table, even their own.
- An offer marks each amount that differs from the other side's last offer, however long ago that was. If they've made none, it's compared with the deal's first.
- Added claims are compared with that same offer, by their exact wording, wherever they stand. One that it lacked is marked "New", and one whose deduction differs "was $15". One that's gone is struck through and marked "Removed", after the rest, and counts for nothing. That's shown under the heading even if none is left, and only while the deal is on offer.
- The question before accepting says how many added claims the terms have, unless there are none.
- A stopped answer keeps what was typed, and the person is told why. An answer is also stopped once if the deal has had a move since its form or its question was opened. Otherwise taking turns stops nobody. So a tab that shows someone's own answer to a replacement, which they sent from elsewhere, no longer warns of it.
- A counter to every buyer is also stopped once if the tab has shown another buyer's offer, and they've since replaced it with one whose added claims differ.
- Answers that haven't been sent are kept if the other side's ticks arrive first, and "Tick differently" brings them back. Cancel or a reload drops them.
- Accepting an offer reserves the item and takes it off the board. Other offers on it can't be accepted or countered until that deal is called off or walked away from, which puts the item back. A counter's form that's open in one of those is lost, with what was typed and ticked in it.
- Either side can set or change the meeting's place and time, from acceptance until the deal is over. The time can't be in the past. Ticks needn't wait for it.
- Messages can be sent even after a deal is over. A deal shows its latest 500 moves and messages.
- A listing can't be edited or withdrawn while it's reserved, or once it's sold. Listings are never deleted.
- While a listing is withdrawn or taken down, only its seller can read it, and staff if they took it down. So staff may read a withdrawn listing by taking it down. Its offers wait. A deal that was already accepted goes on.
- Anyone can see whether a listing is reserved or sold, and at how many of its seller's confirmed meetings every listed claim held, even if an added one caused a walk-away. A deal that was called off doesn't count in that, even if it had ticks.
- Under that, anyone can see how many deals the seller called off once either side had sent ticks, whatever those said. Nothing is shown at zero. A buyer's calling off doesn't count, nor does one from before the app kept this count. The question before calling off says "This will show on your listings." just when it would count.
- "Older listings" and "Newest listings" bring the new page's first listing into view.
- A listing has up to 6 photos, and a member up to 600, or 200 MB. A seller can't add or remove photos while the listing is reserved, and can again after a sale.
- A deal doesn't keep photos. While it's unfinished, and the listing's photos aren't exactly those that it had when the deal began, both sides are told so above the terms. A counter or an acceptance doesn't clear that, and it stops no move. A picture that's removed and uploaded again is a new photo. A deal from before the app noted photos shows no such notice.
- The other side is mailed about an offer, an acceptance, a meeting, a message or an ending, unless they've turned that off. An offer or a message isn't mailed if the deal's last line is the same person's, and is under 15 minutes old.
- A deal's first plan to meet is mailed as "A meeting has been set", and one that changes the place or the time as "The meeting has changed", whatever line came before it. One that changes neither isn't mailed. No mail names a place or a time.
- A line break, a control character or a mark that changes the direction of text is shown as a space in a name, and in a title or an area that's inside one of the site's own sentences.
- Disabling a member leaves their listings and deals as they are, so staff take those listings down separately.
