# Reviews

Of the bugs below, 1, 2 and 4 to 8 have been fixed, and the owner has kept 3 as it is. NOTES.md has today's rules.

## 2027-01-08, at f9474e7

I played scenes on the real page: offers and ticks that are replaced at each moment of an answer, lost and slow replies, outages, restarts, double clicks, edited listings, odd wordings, amounts and dates, and a phone's width. On the built server, I sent the largest terms to 199 buyers, four times at once under one key and again after a kill, raced their 199 acceptances, called as a stranger, and searched 9,800 listings (0.3 s). The server gave no wrong price, second counter, second sale or leak.

Below, Ann sells the ticket's bicycle, and Bo has offered $180, with $50, $30 and $4.50 for the brakes, tires and bell, and a walk-away point of $80.

### Bugs, worst first

**1. "Counter" and "Tick differently" take over a replaced offer or replaced ticks, with no warning.**
- Input, for ticks: Ann accepts, and ticks the brakes as failed ($130). Bo has the deal open. Ann replaces her ticks with all held. Two seconds later Bo presses "Tick differently", fails the bell, and sends.
- Input, for an offer: Ann counters at $190, with $40 for the brakes. Bo has the deal open. Ann changes the $40 to $4. Two seconds later Bo presses "Counter", types $185, and sends.
- Right: Bo is stopped once, and told why. NOTES.md says so of the "next answer" whenever the other side replaces their offer or ticks "while a deal is open on someone's screen". He is stopped if the form was already open, or if he presses "Accept" or "Confirm these ticks".
- Seen: each form starts from the replacement, marks nothing, and goes through at the first press. Ann confirms, and Bo pays $175.50 where he meant $125.50. Or she accepts, and the brakes are locked at $4.
- It spreads through a counter to all. With Ann's page open, Bo drops his walk-away point and adds "It has never been ridden" at $180. She presses "Counter", types $195, ticks the box and sends. She isn't stopped, and her other buyers are offered those terms.

**2. A replacement that comes while one's own message is on its way doesn't stop an acceptance or a confirmation.**
- Input: Ann accepts, and ticks the brakes as failed ($130). Bo has the deal open, and sends a message that takes 1.5 s to arrive (`:late_request(1500ms)`). Meanwhile Ann replaces her ticks with all held. Four seconds later Bo presses "Confirm these ticks", and "Confirm". It's the same if he sends the message during 15 s offline.
- Right: he's stopped once, by the same line of NOTES.md, as he is after the same outage with no message.
- Seen: it settles at $180 at the first try. The screen and the question do show the new price. With the offers of bug 1, "Accept" likewise locks the brakes at $4, and there the question's price is still $190.

**3. A counter that's refused because the item has just been reserved loses its form.**
- Input: another buyer has Ann's offer on the table. In Bo's deal she types $195, adds "The seat is dry" at $5, ticks the box and sends. The other buyer accepts just before that arrives, and later calls off.
- Right: "the form keeps what was typed and ticked", as the ticket and NOTES.md say of a refused counter.
- Seen: the form goes, and a notice quotes "195 The seat is dry 5". After the calling off, it reopens by itself at $180, with no added claim and the box unticked.

**4. A Turkish claim can be repeated in capitals.**
- Input: the listing claims "Zil iyi", and an offer adds "ZİL İYİ". Or "Işık çalışıyor", and "IŞIK ÇALIŞIYOR".
- Right: it's refused, since NOTES.md calls it a repeat if they differ only in case, "in any script". Greek and German ones are.
- Seen: both offers are saved, so one flaw has two deductions.

**5. An added claim can have no visible wording.**
- Input: Bo adds a claim whose wording is just a left-to-right mark (U+200E), at $50. The server also takes a Hangul filler (U+3164).
- Right: it's refused, since NOTES.md says that a wording "isn't blank".
- Seen: it's saved, and Ann's terms have a line that reads only "New $50".

### For the owner to decide
I saw each of these. They follow NOTES.md, or a gap that README.md names, but could hurt someone.
- **A counter to all replaces a better offer that the seller hasn't seen.** While Ann types $190 in Bo's deal, Cy raises his offer to $250. She's told only "Also sent to cy", and he accepts at $190.
- **It also shows one buyer's words to the rest.** Bo adds "It fits my daughter Mia, at 4 Elm Road". Ann changes just the price and ticks the box, and Cy reads that claim. His own is marked "Removed". Bo is never told that this can happen.
- **A seller's record can mislead either way.** A buyer who accepts and ticks from home, and never comes, keeps the item reserved until the seller calls off, which goes on her record, even 30 days later. A seller whose claims all fail can just never confirm, and has no mark once the buyer calls off.
- **The report can be lost, though the counters went.** There's none if every reply is lost until the page gives up, or if the seller follows a link before the reply comes.
- **The report can be unclear.** It says "Also sent to" of a disabled member, who gets no mail and can't sign in. Two buyers with one name look the same. "Those terms are already on offer" is also said when they're the buyer's offer, and wait for the seller to accept.
- **Any edit to a claim splits the buyers,** even adding a full stop. A counter to all then leaves out those on the other side of the edit, and says so.
- **A message just after one's own ticks isn't mailed,** and nor are the ticks, so "Please confirm" reaches nobody who has closed the page.
- **A repeat gets through if it differs in an apostrophe,** as "It's new" and "It’s new" do, or by a zero-width space.
- **A photo that's sent straight to the server may be huge.** A PNG of 30,000 by 30,000 pixels, in 109 KB, was taken and served to a visitor.

Two things only look wrong. After an Arabic name, the receipt's heading puts the amount first, as "175.50$". At 360 pixels, $1,000,000 beside "was $999,999.99" breaks the word "Price" over three lines.

## 2027-01-08, a second look, at 7a4bd32

The code is the same, so the bugs above still stand. I looked where that review didn't. In scenes, I tried Back, reloads, ended sessions and long waits, two tabs editing a listing, invitations, staff, search, sorting, time zones, and amounts typed in German and French. On the built server, with Chromium, I tried rotated and broken photos, markup in a title, a mail relay that's down across a restart, a journal cut short, a seller with 2,000 deals, and 20 tabs searching 5,000 long listings during a deal. I found no wrong sum, lost save or leak, and nothing slow.

Ann, Bo and the bicycle are as above.

### Bugs, worst first

**6. A replaced offer or replaced ticks can be accepted or confirmed with no warning, in three more ways.**
- Input, with a link: Ann counters at $190, with $40 for the brakes. While Bo has the deal open, she changes the $40 to $4. He presses "See the listing" and Back, or reloads. Then he presses "Accept", and "Accept the terms".
- Input, with a plan: Ann accepts, and ticks the brakes as failed ($130). While Bo has the deal open, she replaces her ticks with all held. Eleven minutes later he sets the meeting, and presses "Confirm these ticks", and "Confirm".
- Input, with a sign-in: Bo has those first ticks open, and changes his password on another device. While his tab says "Your session has ended", Ann replaces them. He signs in there, with no reload, and confirms.
- Right: he's stopped once, and told why, as NOTES.md says of his "next answer". He is stopped if he stays on the page, if he sets the meeting after nine minutes or not at all, or if she replaces them before his session ends.
- Seen: each goes through at the first try. The brakes are locked at $4, or he pays $180 where he had read $130. The link does it to ticks too, and the sign-in to an offer. The screen does show the new figures, but the question before accepting still says $190.

**7. "Older listings" opens the next page at its end, so nearly all of it is skipped.**
- Input: Ann lists "Bike 0" to "Bike 49". At 360 by 740 pixels, a visitor scrolls to the foot of the board, whose last is Bike 26, and presses "Older listings".
- Right: they see Bike 25, which is the next one.
- Seen: the page stays scrolled down, by 8,723 pixels, and shows Bike 3 and Bike 2. The other 22 are above the screen, with no sign of that, so someone who keeps pressing sees 2 listings in 24. At 1280 by 800, it's 8 in 24.

**8. A member can have no visible name.** This is like bug 5, in another field.
- Input: Bo joins, on the page, with just a left-to-right mark (U+200E) as his name, and makes an offer. The server also takes U+202E.
- Right: it's refused with "Enter a name of up to 100 characters.", as a blank one is.
- Seen: his row in the listing's Offers has no name, and its only link is 0 pixels wide, so Ann can't click through from there. With U+202E, I also opened the deal, which is headed "'s offer".

### For the owner to decide
I saw each of these. An owner could have wanted them, but they could hurt someone.
- **A listing can change just before a first offer, and the buyer is never told.** While Bo fills in the form, which shows no photos, Ann swaps the photo. His offer goes through, and the deal has no notice. It's the same if she adds "Frame is cracked" to the description while he has the listing open, and he then presses "Make an offer". The deal doesn't show its description.
- **An old counter can reserve a different item.** Ann counters at $150, and withdraws the listing. After 90 days she edits it into a piano at $3,000, and puts it back. Bo accepts the bicycle's counter, and the piano is "Reserved".
- **One friend can give a seller a perfect record, with nothing sold.** Bo adds "It flies" at the walk-away point, Ann accepts, and they fail it, 20 times. The bicycle is still for sale, and her record is that every listed claim held at 20 of 20 meetings.
- **A seller who is staff can restore their own listing** after an admin has taken it down. NOTES.md says that staff can restore one, but also that "a seller can't put back what staff have taken down". Any seller can simply list it again.
- **Nobody is told when a reserved listing is taken down.** Ann's page says only "Reserved". Bo's deal looks as before, so he may still meet her, and "See the listing" no longer gives him its photos or description. A disabled seller's listing likewise still says "Make an offer".
- **"See the listing" drops unsent work.** After Back, the checklist's answers are gone with no notice, though NOTES.md names only Cancel and a reload. A counter, or a first offer with an added claim, is only quoted, as "190 40 Seat is dry 5".
- **A stopped counter doesn't show what changed.** The person is told "Please check it", but the form hides the offer. Only its price and total are in the history, and a second press replaces it.
- **More news goes unmailed.** After Bo's first message, ten more at 14 minutes apart and then an offer of $250 brought Ann no mail. Her "You left your lock", just after confirming, brought him none. Nor are waiting buyers mailed when a reserved item comes back.
- **Anyone can be called "Admin" or "You".** The first is the real admin's name. With the second, Ann's history says "You proposed $180" of the buyer's offer.
- **A meeting's time has no zone.** Bo sets 1:30 AM in New York, and Ann, whose browser is in UTC, reads only "5:30 AM".
- **Search is strict.** "trek," and "bikes" don't find "Kid’s Trek bike" in Bikes, and nor does "trek bike" in quotes.
