# Notes

## Rules that must always hold
### Who may see and do what
- A **visitor** can read the board and its listings, and can change nothing.
- A **member** can list things, and make offers on other people's. Only its seller can edit a listing.
- Only **a deal's buyer and seller** can see it or act on it. That covers its amounts, its added claims, its ticks, its messages and where they meet. No mail has an added claim's wording or deduction, or a meeting's place or time.
- **Staff** can also take a listing down and restore it, and manage accounts. They can't see other people's deals. Only staff can put back what staff have taken down, and they may restore even their own listing.
- Members see each other's names, and never their email addresses.

### Deals
- The final price is the agreed price less the deductions for the claims that failed, listed or added. It's never below zero, and never above the agreed price. There's no sale exactly when the walk-away point was reached.
- Nobody offers, ticks, ends a deal or adds to its history in someone else's name.
- Nobody accepts their own offer or confirms their own ticks, and either counts only for the exact offer or ticks that the person saw.
- Once a tab has shown the other side's offer or ticks and they replace them, its next answer in that deal is stopped once, whatever came between. That covers accepting, confirming, countering, ticking and ending.
- Terms can't change after acceptance, and added claims are part of them. The claims that are ticked and priced are exactly the deal's listed ones and the added ones that the accepter saw, word for word, each with its own deduction.
- A deal's listed claims are those that the buyer saw when they first offered, whatever happens to the listing later. Added claims belong to their deal alone, whoever typed them. They never change the listing, and a counter that's typed in another deal never changes them.
- No offer is typed with an added claim that repeats another of its claims, listed or added. No new name, title, area, claim, message or place reads as blank.
- A counter goes to other buyers only if the seller ticked the box, and then only on that listing, with each deduction beside the claim that it was typed for. It never replaces another buyer's own offer at a higher price. One press gives each deal one counter at most, even if it's sent again, and the seller's report of it is true.
- An item is never promised or sold to two buyers at once.
- A finished deal never changes, and no deal or listing is ever deleted. Each move and each plan to meet adds a true line to the end of the deal's history, which is never rewritten.
- No limit ever stops someone accepting, confirming or ending a deal, and nothing that the other side sends uses up their allowance.
- Every change of meeting is mailed to the other side, unless they've turned mail off or been disabled.
- An added claim that fails never counts against its seller's record. Their count of deals called off never goes down, and tells an outsider nothing about which claims were ticked.

## Other rules that a user would notice
### Listings
- A listing makes from 1 to 12 claims, and is refused if two have the same id.
- A listing has up to 6 photos, and a member up to 600, or 200 MB. A seller can't add or remove photos while the listing is reserved, and can again after a sale.
- Staff may read a withdrawn listing by taking it down. A deal that was already accepted goes on if its listing is taken down.
- Disabling a member doesn't take down their listings or end their deals.
- A search finds the listings that have all of its words in their title, area, description or claims, whatever the case or accents. Only its first 100 bytes count.
- "Older listings" and "Newest listings" bring the new page's first listing into view.
- Anyone can see whether a listing is reserved or sold, and its seller's record. That says at how many of their confirmed meetings every listed claim held, even if an added one caused a walk-away. A deal that was called off isn't among those, even if it had ticks.
- The record also says how many deals the seller called off once either side had sent ticks, whatever those said, unless that's zero. A buyer's calling off doesn't count, nor does one from before the app kept this count. The question before calling off says "This will show on your listings." just when it would count.

### Offers and counters
- Amounts are US dollars, from $0 to $1,000,000. An offer needs a deduction for each claim, which starts blank and may be $0.
- Without a walk-away point, the sale always goes ahead, even at a price of zero.
- A buyer has one unfinished deal on a listing at a time, and can start 20 on it in all. Counters don't count toward that.
- If the seller edits the listing's claims while a first offer is being filled in, the form starts over, added claims included.
- Before acceptance, either side can replace the offer on the table, even their own. The form starts from that offer, and adding, removing, rewording or repricing an added claim is a counter by itself. One that changes nothing, or only the added claims' order, is refused, and the refusal ends "Change something first."
- An offer may add up to 6 claims, however many are listed, each of up to 120 characters. The terms, the checklist and the receipt show them after the listed ones, in the order sent, under "Added to this deal", a heading that's left out if there's nothing to show. Each needs a tick, and counts like a listed one toward the walk-away point, the Deal-breaker badge, the worst case and every total. The question before accepting says how many there are, unless there are none.
- While a deal is on offer, it marks what differs from the other side's last offer, however long ago that was, or from the deal's first if they've made none. A changed amount is marked as in "was $15". Added claims are matched by their exact wording, wherever they stand. One that's new is marked "New". One that's gone comes after the rest, even if none is left, is struck through and marked "Removed", and counts for nothing.
- Accepting an offer reserves the item and takes it off the board. Other offers on it can't be accepted or countered until that deal is called off or walked away from, which puts the item back. A counter's form that's open in one of those loses what was typed and ticked in it, and comes back with the item.

### A counter to every buyer
- A seller's form for a counter, or for changing their own offer, has a box: "Send this to my 2 other buyers too". It counts the listing's other deals that are on offer, whoever's offer that is, and starts unticked each time that the form is opened. There's no box at zero, and a buyer is sent neither the box nor the count.
- With it ticked, each deal that's on offer there when it arrives gets an ordinary counter, with this price, the listed claims' deductions and the walk-away point. Each keeps its own added claims and their deductions, as a line under the box says. If this deal's counter is refused, nobody is sent anything, and the box stays ticked.
- Another deal is left out, and doesn't stop the rest, for the first of these reasons that's true: its buyer's own offer has a higher price; its listed claims aren't word for word this deal's, in the same order; it already has the terms that it would get; or the seller has reached its daily limit.
- The seller's report says, by name, who else was sent it, and who wasn't and why, with a higher offer's price. It gives the counter's price, and calls it "earlier" while this deal has other terms. It stays, whatever becomes of the deal, until they dismiss it, leave the page or get a newer one.

### Stopped answers
- Besides a replaced offer or replaced ticks, two things stop an answer once. One is any move in the deal since the answer's form or question was opened. The other, for a counter to every buyer, is that another buyer has replaced an offer that the tab showed with one whose added claims differ. The person is told why, and what they typed is kept. Otherwise taking turns stops nobody, so a tab that shows someone's own answer to a replacement, sent from elsewhere, no longer warns of it.

### The meeting
- Either side can set or change the meeting's place and time, from acceptance until the deal is over. The time can't be in the past. Ticks needn't wait for it.
- Nobody arbitrates: someone who disagrees with the ticks sends their own, for the other to confirm. Ticks that haven't been sent are kept if the other side's arrive first, and "Tick differently" brings them back. Cancel or a reload drops them.
- Either side may call off until the ticks are confirmed, and the same two people can then start a new deal.
- A deal doesn't keep photos. While it's unfinished, and the listing's photos aren't exactly those that it had when the deal began, both sides are told so above the terms. A counter or an acceptance doesn't clear that, and it stops no move. A picture that's removed and uploaded again is a new photo. A deal from before the app noted photos shows no such notice.

### Messages and mail
- Messages can be sent even after a deal is over. A deal shows its latest 500 moves and messages.
- The other side is mailed about an offer, an acceptance, a message or an ending, unless they've turned that off. An offer or a message isn't mailed if the deal's last line is the same person's, and is under 15 minutes old.
- A deal's first plan to meet is mailed as "A meeting has been set", and one that changes the place or the time as "The meeting has changed", whatever line came before it. One that changes neither isn't mailed.

### Text
- Text reads as blank if it has only white space and characters that Unicode calls default-ignorable. Two claims repeat each other if they differ only in such characters, in case, or in white space at the ends or in their runs of it, in any script. An accented letter is the same however it was typed, I, i, İ and ı are one letter, and ' and ’ are one mark. Two listed claims that repeat each other stop no offer. Text is saved as it was typed.
- A deal whose saved text now counts as blank or as a repeat can be accepted, finished or sent a counter to every buyer. A counter that's typed in that deal, or an edit to such a listing, is refused until the text is mended.
- A line break, a control character or a mark that changes the direction of text is shown as a space in a name, and in a title or an area that's inside one of the site's own sentences.

### Daily limits and refusals
- In any 24 hours, a member may add 50 listings. Withdrawing one, selling it or having it taken down frees no place, and edits don't count.
- In any 24 hours, each side of a deal may send 10 plans to meet, 100 messages, 100 counters and 100 sets of ticks in it. Each kind is counted apart. The first offer isn't a counter, but replacing one's own offer is, and a plan that changes nothing is still a plan.
- Something stops counting toward those limits when it's exactly 24 hours old.
- A refusal says what's wrong, or gives the limit, and leaves what was typed in the form. It saves nothing, mails nothing and counts toward no limit.
