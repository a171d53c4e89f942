# Price It As Described

A used goods board where nobody haggles on the doorstep. A seller lists something with plain claims. A buyer offers a price, a deduction for each claim, and a walk-away point, which is the total of deductions at which there's no sale. The two counter until one accepts. Either may add up to 6 claims of their own to an offer, which belong to that deal alone. A seller with several offers can send one counter's amounts to every buyer. When they meet, one ticks which claims held and the other confirms. Both then see the same receipt: the final price, or no sale.

Listings have photos and search, and each deal has messages, a plan to meet and mail. The app takes no payments. NOTES.md has its rules.

    stet run --watch    # serves it at http://127.0.0.1:8081, and prints the code that it would mail you to join
    stet test           # needs Node 22.15 or later, and Chromium
    stet prove

Anyone can browse and join. Staff take listings down and disable members, and admins also give roles, and can demote or disable each other. ADMIN_EMAIL, below, adds the first admin.

## What's proved
These hold for every input. They're about the server, and the code in share/ that the page also runs. Those in `State.rules` (src/state.stet) cover every change to the saved data, even by code that's added later, and are also checked on each change.

| The price and the terms | Where |
|-|-|
| The final price is the agreed price less the deductions for the failed claims, listed or added. It's never below zero or above the agreed price. | share/terms.stet, `State.rules` |
| There's no sale exactly when the walk-away point is reached. If every claim held, it sells at the full price. | share/terms.stet, `State.rules` |
| Each claim, listed or added, gets one tick. The list behind the checklist and the receipt has each claim's own wording and deduction. | share/terms.stet, `State.rules` |
| Terms can't change after acceptance, added claims included. A deal's people and listed claims never change. A finished deal never changes, and no deal is deleted. | `State.rules` |
| An offer is refused as a repeat only if an added claim repeats a listed one or another added one, and no new repeat is saved. Which wordings count as the same is only tested. | src/repeats.stet, src/deals.stet, `State.rules` |
| Given two offers, the added claims that are new, removed or repriced are marked so, and no others are. Choosing the earlier offer, and the marks on the other amounts, are only tested. | share/marks.stet |

| Moves: offering, countering, accepting, ticking, confirming and ending | Where |
|-|-|
| Only a deal's two sides can move in it, each in their own name. Nobody accepts their own offer or confirms their own ticks. | `State.rules` |
| No screen sends an acceptance, a confirmation, a counter, ticks or an ending without passing the page's check for a replaced offer or replaced ticks. What that check decides is only tested. | site/src/app.stet |
| Offers and ticks are saved as they were sent. An acceptance or a confirmation counts only for the terms or ticks that the page sent with it. | src/deals.stet |
| A move is refused if the deal has had another since the version that the page sent, even one that was then undone. A first offer is refused if the listing's text or price has changed. | src/deals.stet, `State.rules` |
| A counter has to change something, and reordering the added claims doesn't count. | src/deals.stet |
| No offer is made, countered or accepted while its listing is reserved, sold, withdrawn or taken down. | `State.rules` |
| An item is never promised or sold to two buyers at once. | src/promises.stet, `State.rules` |
| A buyer can't start a deal on a listing if they have an unfinished one there, or have had 20. | src/deals.stet, src/access.stet, `State.rules` |
| A move that's in turn and breaks no rule goes through, as does such a message or plan to meet. No daily limit stops accepting, confirming or ending. | src/deals.stet, src/history.stet |

| A counter to every buyer | Where |
|-|-|
| An ordinary counter changes no other deal. Only the seller can send one to every buyer, and nobody gets it if it's refused in the deal where it was typed. | src/deals.stet, src/other_buyers.stet |
| That deal gets one counter with those terms, and each that's reported as sent it gets one with those amounts. Each gets one line of history, and no other deal changes. | src/other_buyers.stet |
| No other deal gains, loses or changes an added claim. | src/other_buyers.stet |
| It never replaces another buyer's own offer at a higher price. | src/other_buyers.stet |
| The report lists each of the listing's other deals on offer once, and no others. Looking up their buyers' names is only tested. | src/other_buyers.stet |
| A deal is left out exactly when its buyer has offered more, its listed claims differ, it already has those amounts or the seller is at its daily limit. The reason that's given is true, and so is a higher offer's price. | src/other_buyers.stet |

| History, listings and limits | Where |
|-|-|
| Each change to a deal adds a true line to the end of its history, with its time. Only its two sides add lines, each in their own name. A message is saved as it was sent, and no line is rewritten. | `State.rules`, src/history.stet |
| Setting or changing the meeting queues a mail to the other side, unless they've turned mail off. Its subject and its delivery are only tested. | src/history.stet |
| Only its seller edits a listing, and only staff take one down or restore it. One that's reserved or sold isn't edited or withdrawn, apart from a sold one's photos. No listing is given two claims with the same id. | `State.rules` |
| No new name, title, area, claim, message or place reads as blank. Which text reads so is only tested. | `State.rules` |
| Both sides are told that the photos have changed exactly when their deal is unfinished and the listing's photos aren't those that it began with. Deals from before the app noted photos get no notice. | `State.rules`, src/deal_pages.stet |
| A failed added claim doesn't stop a meeting from being one where every listed claim held. A seller's count of deals called off after ticks never goes down. | src/state.stet, src/board.stet, `State.rules` |
| A listing is refused for the daily limit exactly when its seller has 50 from the last 24 hours, whatever has become of them. | `State.rules`, src/listings.stet, src/limits.stet |
| A plan, message, counter or set of ticks is refused for its daily limit exactly when the sender's count has reached it. Nothing from the other side or another deal is in that count. | `State.rules`, src/history.stet, src/deals.stet, src/limits.stet |

| Who sees and sets what | Where |
|-|-|
| Either side can always open a deal, and is sent its own claims, terms and ticks, whatever the listing now says. | src/deal_pages.stet |
| Anyone else who tries to open it, move in it, write in it or plan its meeting gets the same refusal, whether or not it exists. | src/privacy.stet |
| Apart from the store's rules and indexes, only three functions can read a deal or its history. They give an outsider nothing, and never give another deal's lines or terms. | src/main.stet, src/access.stet |
| A buyer's deal doesn't come with the number of other buyers. | src/deal_pages.stet |
| Anyone can look up a listing unless it's withdrawn or taken down. Then only its seller can, and staff if it's taken down. | src/access.stet |
| Only staff set someone else's name, and nobody turns someone else's mail on or off. | `State.rules` |

### Where the proofs stop
- **What the screens show isn't proved.** It's only tested that the page sends what it showed, and counters to every buyer only when the box is ticked. The page updates by itself, so what it sends may be newer than what the person read. Its warning about that is only tested, and has the limits below.
- **Most counting is only tested.** That covers a seller's record, their number of other buyers, a buyer's 20 deals, and that no listing is counted twice. It also covers whether a daily count in a deal has all that the sender sent of that kind in the last 24 hours, and nothing more. Telling a reserved listing from a sold one, which decides whether its photos may change, is only tested too.
- **A counter to every buyer is proved right when it goes through.** It's only tested that no other deal can stop it, that it's mailed, and that sending it again after a lost reply adds nothing and gets the same report. If every reply is lost, or the seller leaves the page first, they get no report.
- **Privacy is proved for reading a deal, and not for what's copied out of one,** as into a mail or a count. It's only tested that the board and the lists go by the real caller, and leave out hidden listings. src/privacy.stet covers the calls that it lists, so add each new one that takes a deal's id.
- **The proofs trust Stet's own store and sign-in,** and say nothing of a call that panics or a disk that fails. Nor do they cover rows that an earlier build saved, so an old listing may have two claims with the same id until it's edited, and old text may read as blank or as a repeat.

### Limits
- **A tab warns of a replaced offer or replaced ticks only if it showed the earlier version,** on the deal's own page. A row in Deals or in a listing's Offers doesn't count, and a new tab or another device doesn't warn. Each tab keeps a version number for each deal in its own storage, so if the browser refuses that, a reload drops the warning.
- **A counter to every buyer compares only prices.** It replaces an offer at the same price or less, even one whose deductions or walk-away point suit the seller better. It also takes over each deal's added claims, even unread, and that buyer can accept at once. The tab warns of a swap in those only if it showed that deal, and the swap came before the press.
- **Other look-alikes are allowed.** Blanks and repeats ignore Unicode's default-ignorable characters, and repeats also take I, i, İ and ı as one, and ' and ’. A Cyrillic "а" for a Latin "a", or a blank Braille cell, gets through.

## What's checked at run time
That a name, or a title in a mail, has no line break or change of direction left in it is checked each time that one is shown (share/inline_text.stet). That a new deal's id has no history yet is checked at each first offer, and that a listing's deals have one seller at each counter to all.

## What's only tested
Everything else. That includes every screen and its figures, the warning before calling off, that a history shows its latest lines in order, when an edit to a listing goes through, search, and the rest of photos and mail. The scenes cover screens and questions that are out of date, two people acting at once, lost replies, strangers and crashes. Each rule in `State.rules` is also broken on purpose, to see that it objects. src/limits.tests compares the daily limits with a plain list, to the millisecond. src/mixed_buyers.tests sends a counter to generated mixes of other buyers. src/swap_model.tests compares the warning about replaced offers and ticks with a model, across reloads, links, outages and sign-ins. src/old_data.tests starts this build on journals from before there were added claims, and from before unseen text was refused.

src/access.tests plays scenes that differ only in a secret, and finds no difference in what an outsider is sent. The secrets are an offer's amounts, an added claim's wording and deduction (even in a counter to every buyer), a message, ticks (even in a deal that's called off), a final price, a meeting's place, whether a counter went to other buyers too, a withdrawn listing and an email address.

It's the page that removes a photo's location and shrinks it, so one that's sent straight to the server keeps its location, and may have any number of pixels. The daily limits are for each account or deal, so they don't stop someone who has many.

## Reading the code
Start with share/terms.stet, which works out the price, and src/moves.stet, which says who may do what to a deal. src/state.stet has the saved data and, with src/deal_rules.stet, its rules. src/access.stet says who may see what, and src/limits.stet how much they may send. The page starts in site/src/app.stet, and sends each answer in a deal through site/src/answers.stet.

The page uses Stet's look, data_table, zoomable, uploads, icons, dialog, toasts, tabs and tooltips. These parts were left:
- data_table for the terms and the receipt, which are a form and a sum in a fixed order, and not rows to sort.
- diff_view for counters, since it marks changed words, and a counter's marks are for amounts and whole claims.
- toasts for the report of a counter to all, since that's two lists, and has to go when the seller leaves the page.
- sortable, since the order of claims means nothing to the price, and photos stay in the order that they were added.
- combobox, menus and shortcuts, since every choice is short enough to show at once.

## Putting it online
Stet's pages are experimental. The server starts with no settings, but nobody can join until it can send mail, or has SMTP=log to print it. After changing a saved type, run `stet accept`.

For a hosting service, run `stet release --verify --target x86_64-linux-gnu` and then `stet deploy docker`, which adds a Dockerfile and out/backup. Ship everything in out/, and give it these settings. `stet doc DEPLOY BACKUPS` has the rest.
- HOST=0.0.0.0 serves other machines, and PORT is 8080 by default. HOSTS lists the names that people call it by, separated by commas, such as notes.example.com or a router's nas.lan or nas.fritz.box. The server refuses any other, apart from an address or a local name such as localhost.
- STET_BEHIND_PROXY=https says that a proxy in front of it handles TLS. With no proxy, as on a local network, set it to `none`. Passwords and cookies then travel unencrypted.
- DATA is the folder that it saves in, which has to be on a disk that lasts. After the first start, set DATA_THERE=1, so that it won't start empty if that disk is missing. Back it up with `out/backup --from FOLDER --to NEW_FOLDER`, and never with cp.
- ADMIN_EMAIL and ADMIN_PASSWORD add an admin. Use an address that's yours, since its mail can reset the password. If no admin can sign in, a new address adds another.
- SMTP is the mail relay's HOST:PORT, and SMTP_LOGIN is user:password@HOST if it needs a login. MAIL_FROM is the sender's address, and SITE_URL is where a mail's links lead.
