# Price It As Described

A used goods board where nobody haggles on the doorstep. A seller lists something with plain claims. A buyer offers a price, a deduction for each claim, and a walk-away point, and the two counter until one accepts. Either may add up to 6 claims of their own to an offer, which belong to that deal alone. A seller with several offers can send one counter to every buyer. When they meet, one ticks which claims held and the other confirms. Both then see the same receipt: the final price, or no sale.

Listings have photos and search, and each deal has messages, a plan to meet and mail. The app takes no payments. NOTES.md has its rules.

    stet run --watch    # serves it at http://127.0.0.1:8081, and prints the code that it would mail you to join
    stet test           # needs Node 22.15 or later, and Chromium
    stet prove

Anyone can browse and join. Staff take listings down and disable members, and admins also give roles, and can demote or disable each other. ADMIN_EMAIL, below, adds the first admin.

## What's proved
These hold on the server for every input. Those in `State.rules` cover every mutation and job, even one that's added later, and are also checked on each change.

| Rule | Where |
|-|-|
| The final price is the agreed price less the deductions for the failed claims, listed or added, and is never below zero or above the agreed price. There's no sale exactly when the walk-away point is reached. If every claim held, it sells at the full price. | share/terms.stet, and `State.rules` for what's saved |
| The list from which the checklist and the receipt are drawn has the deal's listed claims and then its added ones, word for word, each with the deduction that its tick takes off. | share/terms.stet |
| An added claim is marked new exactly when the earlier offer lacks its wording, and removed exactly when the later one does. One with no mark was there at the same deduction, and "was" gives the one that it had. | share/marks.stet |
| No offer is saved with an added claim that repeats another, or one that the deal began with, and none is refused as a repeat otherwise. Which wordings count as the same is only tested. | src/repeats.stet, src/deals.stet, `State.rules` |
| An offer or a counter saves the terms that were sent, added claims included, and ticking saves the ticks that were. An acceptance is of just the terms that were sent with it, and a confirmation of just the ticks that were. | src/deals.stet |
| An offer, a counter, an acceptance, ticks, a confirmation and an ending each go through exactly when they're allowed, so a counter that only reorders the added claims doesn't. None does if the deal, or for a first offer the item, differs from the one that was sent as seen. No limit stops an acceptance, a confirmation or an ending. | src/deals.stet |
| An ordinary counter changes no other deal. A counter to all goes through only for the seller, and only if this deal's own counter may. It gives this deal, and each that it reports as sent, one counter from the seller with those terms and one line, and touches no other deal. | src/deals.stet, src/other_buyers.stet |
| Its report has each of that listing's other deals on offer once, and no others. A deal is sent it exactly when it has the same listed claims, word for word and in order, has other terms and is under its limit, and otherwise the reason that's given is true. | src/other_buyers.stet |
| A buyer is sent 0 as the count of other buyers. The seller's count is only tested. | src/deal_pages.stet |
| Either side can always open a deal, and is sent its own claims, terms and ticks, whatever the listing now says. | src/deal_pages.stet |
| A new deal notes which photos its listing has, and that never changes. Each side is sent the notice exactly when the deal is unfinished and the listing's photos differ from those. | `State.rules`, src/deal_pages.stet |
| A buyer can't start a deal on a listing if they have an unfinished one there, or have had 20. | src/deals.stet, src/access.stet, and `State.rules` for the 20 |
| Each move raises the deal's revision, so ticks that are changed and changed back don't pass for the old ones. | `State.rules` |
| Nothing changes terms or added claims after acceptance, changes a deal's people or listed claims, changes a finished deal or deletes a deal. There's one tick for each claim, listed or added. | `State.rules` |
| Only its two sides can make a move in a deal. Nobody offers, ticks or ends it in the other's name, accepts their own offer or confirms their own ticks. | `State.rules` |
| Each change to a deal adds a line to the end of its history, with what happened and when. Only its two sides add lines, each in their own name, and no line is ever rewritten. | `State.rules` |
| Either side can send a message whenever they're under the daily limit, and it's saved as it was sent. A plan to meet goes through exactly when it's allowed. | src/history.stet |
| A plan that sets or changes the meeting queues a mail to the other side, unless they've turned mail off. | src/history.stet |
| Whether every listed claim held at a meeting goes by the listed claims' ticks alone. Counting those meetings for a seller's record is only tested. | src/state.stet |
| A deal that's called off says whether it had ticks. A seller's count of those can't go down, given that finished deals never change. | `State.rules`, src/board.stet |
| No listing, plan, message, counter or set of ticks is saved once its count has reached the daily limit, and the limit refuses none before that. | `State.rules`, src/listings.stet, src/history.stet, src/deals.stet |
| The listings that are counted are just that member's from the last 24 hours, whatever has become of them. In a deal, nothing is counted that's the other side's or another deal's. | src/limits.stet |
| Of the deals on one listing, at most one is accepted, ticked or sold. | src/promises.stet, `State.rules` |
| No offer is made, countered or accepted while its listing is reserved, sold, withdrawn or taken down. | `State.rules` |
| Only its seller edits a listing, and only staff take one down or restore it. One that's reserved or sold isn't edited or withdrawn, apart from a sold one's photos. No listing is given two claims with the same id. | `State.rules` |
| Only staff set someone else's name, and nobody turns someone else's mail on or off. | `State.rules` |
| Anyone but a deal's two sides who tries to open it, move in it, write in it or plan its meeting gets the same refusal, whatever is in it and whether or not it exists. | src/privacy.stet |
| Outside the rules and the indexes, three functions can look inside a deal or its history. They give an outsider nothing, and the lines and the earlier terms that they give are that deal's own. | src/main.stet, src/access.stet |
| Looking up a listing finds it for anyone if it isn't withdrawn or taken down. Otherwise only its seller finds it, and staff if it's taken down. | src/access.stet |

### Where the proofs stop
- They trust Stet's own store and sign-in, and say nothing of a call that panics or a disk that fails.
- `State.rules` is about this build's changes, and not about rows that an earlier one saved. A listing that already has two claims with the same id keeps them until it's edited.
- The limit of 20 deals goes by an index, and the rule about photos by whether a listing is called reserved or sold. That the index counts the right deals, and which of those two it's called, are only tested.
- For the daily limits, it's only tested that nothing is counted twice, which kind a line is, and that a deal's count has all of the last 24 hours and nothing older.
- That a counter to all does go through when this deal's may, whatever the other deals are like, is only tested, on generated mixes in src/mixed_buyers.tests. So are its mails, and that a repeat of the call sends nothing and gets the same report. If every reply is lost until the page gives up, the seller is told to check, and gets no report.
- That a seller's count leaves out no deal that they called off after ticks is only tested. So are a mail's subject, and its being sent once it's queued.
- src/privacy.stet covers the calls that it lists, so add each new one that takes a deal's id. It's only tested that the other queries ask as the real caller, and that they leave out hidden listings.
- Nothing is proved of the page, apart from what it calls in share/. That it sends the terms and ticks that it showed, warns when they've been replaced, and counters to all only when the box is ticked, is only tested.

## What's checked at run time
That a name, or a title in a mail, has no line break or change of direction left in it is checked each time that one is shown (share/inline_text.stet). That a new deal's id has no history yet is checked at each first offer, and that a listing's deals have one seller at each counter to all.

## What's only tested
Everything else. That includes every screen and its figures, which earlier offer a counter's marks compare with, the warning before calling off, that a history shows its latest lines in order, when an edit to a listing goes through, search, and the rest of a seller's record, photos and mail. The scenes cover screens and questions that are out of date, two people acting at once, lost replies, strangers and crashes. Each rule in `State.rules` is also broken on purpose, to see that it objects. src/limits.tests compares the daily limits with a plain list, to the millisecond. src/old_data.tests starts this build on a journal that was saved before there were added claims.

src/access.tests plays scenes that differ only in a secret, and finds no difference in what an outsider is sent. The secrets are an offer's amounts, an added claim's wording and deduction, a message, ticks (even in a deal that's called off), a final price, a meeting's place, whether a counter went to other buyers too, a withdrawn listing and an email address.

It's the page that removes a photo's location and shrinks it, so one that's sent straight to the server keeps its location, and may have any number of pixels. The daily limits are for each account or deal, so they don't stop someone who has many.

## Reading the code
Start with share/terms.stet, which works out the price, and src/moves.stet, which says who may do what to a deal. src/state.stet has the saved data and, with src/deal_rules.stet, its rules. src/access.stet says who may see what, and src/limits.stet how much they may send. The page starts in site/src/app.stet.

The page uses Stet's look, data_table, zoomable, uploads, icons, dialog, toasts, tabs and tooltips. These parts were left:
- data_table for the terms and the receipt, which are a form and a sum in a fixed order, and not rows to sort.
- diff_view for counters, since it marks changed words, and a counter's marks are for amounts and whole claims.
- toasts for the report of a counter to all, since that's two lists, and has to go when the seller leaves the page.
- sortable, since the order of claims means nothing to the price, and photos stay in the order that they were added.
- combobox, menus and shortcuts, since every choice is short enough to show at once.

## Putting it online
Stet's pages are experimental. The server starts with no settings, but nobody can join until it can send mail, or has SMTP=log to print it. After changing a saved type, run `stet accept`.

For a hosting service, run `stet release --verify --target x86_64-linux-gnu` and then `stet deploy docker`, which adds a Dockerfile and out/backup. Ship everything in out/, and give it these settings. `stet doc DEPLOY BACKUPS` has the rest.
- HOST=0.0.0.0 serves other machines, and PORT is 8080 by default. HOSTS lists the names that people call it by, separated by commas, such as notes.example.com or a router's nas.lan or nas.fritz.box. The server refuses any other, apart from an address or a local name such as localhost.
- STET_BEHIND_PROXY=https says that a proxy in front of it handles TLS. With no proxy, as on a local network, set it to `none`. Passwords and cookies then travel unencrypted.
- DATA is the folder that it saves in, which has to be on a disk that lasts. After the first start, set DATA_THERE=1, so that it won't start empty if that disk is missing. Back it up with `out/backup --from FOLDER --to NEW_FOLDER`, and never with cp.
- ADMIN_EMAIL and ADMIN_PASSWORD add an admin. Use an address that's yours, since its mail can reset the password. If no admin can sign in, a new address adds another.
- SMTP is the mail relay's HOST:PORT, and SMTP_LOGIN is user:password@HOST if it needs a login. MAIL_FROM is the sender's address, and SITE_URL is where a mail's links lead.
