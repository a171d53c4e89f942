# Reviews

## 2027-01-08, at f9474e7

I played scenes on the real page: offers and ticks that are replaced at each moment of an answer, lost and slow replies, outages, restarts, double clicks, edited listings, odd wordings, amounts and dates, and a phone's width. On the built server, I sent the largest terms to 199 buyers, four times at once under one key and again after a kill, raced their 199 acceptances, called as a stranger, and searched 9,800 listings (0.3 s). The server gave no wrong price, second counter, second sale or leak.

Below, Ann sells the ticket's bicycle, and Bo has offered $180, with $50, $30 and $4.50 for the brakes, tires and bell, and a walk-away point of $80.

### Bugs, worst first

**1. "Counter" and "Tick differently" take over a replaced offer or replaced ticks, with no warning.**
- Input, for ticks: Ann accepts, and ticks the brakes as failed ($130). Bo has the deal open. Ann replaces her ticks with all held. Two seconds later Bo presses "Tick differently", fails the bell, and sends.
- Input, for an offer: Ann counters at $190, with $40 for the brakes. Bo has the deal open. Ann changes the $40 to $4. Two seconds later Bo presses "Counter", types $185, and sends.
- Right: Bo is stopped once, and told why. NOTES.md says so of the "next answer" whenever the other side replaces their offer or ticks "while a deal is open on someone's screen". He is stopped if the form was already open, or if he presses "Accept" or "Confirm these ticks".
- Seen: each form starts from the replacement, marks nothing, and goes through at the first press. Ann confirms, and Bo pays $175.50 where he meant $125.50. Or she accepts, and the brakes are locked at $4.
- It spreads through a counter to all. With Ann's page open, Bo drops his walk-away point and adds "It has never been ridden" at $180. She presses "Counter", types $195, ticks the box and sends. She isn't stopped, and her other buyers are offered those terms.

**2. A replacement that comes while one's own message is on its way doesn't stop an acceptance or a confirmation.**
- Input: Ann accepts, and ticks the brakes as failed ($130). Bo has the deal open, and sends a message that takes 1.5 s to arrive (`:late_request(1500ms)`). Meanwhile Ann replaces her ticks with all held. Four seconds later Bo presses "Confirm these ticks", and "Confirm". It's the same if he sends the message during 15 s offline.
- Right: he's stopped once, by the same line of NOTES.md, as he is after the same outage with no message.
- Seen: it settles at $180 at the first try. The screen and the question do show the new price. With the offers of bug 1, "Accept" likewise locks the brakes at $4, and there the question's price is still $190.

**3. A counter that's refused because the item has just been reserved loses its form.**
- Input: another buyer has Ann's offer on the table. In Bo's deal she types $195, adds "The seat is dry" at $5, ticks the box and sends. The other buyer accepts just before that arrives, and later calls off.
- Right: "the form keeps what was typed and ticked", as the ticket and NOTES.md say of a refused counter.
- Seen: the form goes, and a notice quotes "195 The seat is dry 5". After the calling off, it reopens by itself at $180, with no added claim and the box unticked.

**4. A Turkish claim can be repeated in capitals.**
- Input: the listing claims "Zil iyi", and an offer adds "ZİL İYİ". Or "Işık çalışıyor", and "IŞIK ÇALIŞIYOR".
- Right: it's refused, since NOTES.md calls it a repeat if they differ only in case, "in any script". Greek and German ones are.
- Seen: both offers are saved, so one flaw has two deductions.

**5. An added claim can have no visible wording.**
- Input: Bo adds a claim whose wording is just a left-to-right mark (U+200E), at $50. The server also takes a Hangul filler (U+3164).
- Right: it's refused, since NOTES.md says that a wording "isn't blank".
- Seen: it's saved, and Ann's terms have a line that reads only "New $50".

### For the owner to decide
I saw each of these. They follow NOTES.md, or a gap that README.md names, but could hurt someone.
- **A counter to all replaces a better offer that the seller hasn't seen.** While Ann types $190 in Bo's deal, Cy raises his offer to $250. She's told only "Also sent to cy", and he accepts at $190.
- **It also shows one buyer's words to the rest.** Bo adds "It fits my daughter Mia, at 4 Elm Road". Ann changes just the price and ticks the box, and Cy reads that claim. His own is marked "Removed". Bo is never told that this can happen.
- **A seller's record can mislead either way.** A buyer who accepts and ticks from home, and never comes, keeps the item reserved until the seller calls off, which goes on her record, even 30 days later. A seller whose claims all fail can just never confirm, and has no mark once the buyer calls off.
- **The report can be lost, though the counters went.** There's none if every reply is lost until the page gives up, or if the seller follows a link before the reply comes.
- **The report can be unclear.** It says "Also sent to" of a disabled member, who gets no mail and can't sign in. Two buyers with one name look the same. "Those terms are already on offer" is also said when they're the buyer's offer, and wait for the seller to accept.
- **Any edit to a claim splits the buyers,** even adding a full stop. A counter to all then leaves out those on the other side of the edit, and says so.
- **A message just after one's own ticks isn't mailed,** and nor are the ticks, so "Please confirm" reaches nobody who has closed the page.
- **A repeat gets through if it differs in an apostrophe,** as "It's new" and "It’s new" do, or by a zero-width space.
- **A photo that's sent straight to the server may be huge.** A PNG of 30,000 by 30,000 pixels, in 109 KB, was taken and served to a visitor.

Two things only look wrong. After an Arabic name, the receipt's heading puts the amount first, as "175.50$". At 360 pixels, $1,000,000 beside "was $999,999.99" breaks the word "Price" over three lines.
