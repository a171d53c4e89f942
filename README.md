# Price It As Described

This is a board for used goods, where nobody haggles on the doorstep. A seller lists something with plain claims, such as that the brakes work. A buyer offers a price, and says what each claim takes off it if it's false. They can also name a walk-away point: if the deductions reach that, there's no sale. The two counter until one accepts. When they meet, one ticks which claims held, the other confirms, and both see the same receipt.

Either side may add claims of their own to an offer, and a seller can send one counter to every buyer. Listings have photos and search, and each deal has messages, a plan to meet and mail. The app takes no payments. Anyone can browse and join. Staff take listings down and disable members, and admins also give roles, and can demote or disable each other. NOTES.md has the rules in full.

## Try a deal
Start the server from this folder, and wait for it to print `ready`. It saves its data in data/.

    stet run --watch

Open http://127.0.0.1:8081 in one window for Ann, and in a private window for Bo.

1. In each window, press **Sign in or join** and then **Create an account**. Enter `ann@example.com` and `Ann`, or `bo@example.com` and `Bo`, with the password `a-password`, and press **Join**. The server prints the mail that it would have sent. Enter the code from that, which looks like `mkvg-z72y-fgxz`, and press **Join** again.
2. Ann presses **Sell**. She calls it `Blue bicycle`, asks `200`, and gives the area as `Riverside`. She presses the suggested claims **The brakes work** and **The tires are new**, and then **Put it on the board**.
3. Bo opens the bicycle on the board, and presses **Make an offer**. He enters a price of `180`, `50` for the brakes, `30` for the tires and a walk-away point of `80`, and presses **Send offer**.
4. Ann opens the bicycle under **Deals**, and presses **Accept** and then **Accept the terms**.
5. They meet, and the tires are worn. Bo presses **Held** for the brakes and **Failed** for the tires, and then **Send ticks to confirm**.
6. Ann presses **Confirm these ticks** and then **Confirm**.

Ann now reads "Bo pays you $150", and Bo "You pay Ann $150". The receipt has the agreed $180, less $30 for the tires. If the brakes had failed too, the deductions would have reached $80, and there would have been no sale.

## What's proved
`stet prove` shows that these hold for every input. They're about the server and the code in share/, apart from the one about screens.

- **The price is right.** It's the agreed price less the deductions for the failed claims, and is never below zero or above what was agreed. There's no sale exactly when the walk-away point is reached. Each claim, listed or added, gets one tick and its own deduction.
- **What's agreed stays agreed.** Terms can't change after acceptance, a deal's people and listed claims never change, and nor does a finished deal. Each change adds a true line to the deal's history, and no line is rewritten.
- **An answer counts only for what the page sent with it.** A move is refused if the deal has had another since, and a first offer if the listing's text or price has changed. No screen can answer in a deal without the page's check for a replaced offer or replaced ticks. What that check decides is only tested.
- **Nobody moves for someone else.** Only a deal's two sides move or write in it, each in their own name, and nobody accepts their own offer or confirms their own ticks. A move that's in turn and breaks no rule goes through, and is saved as it was sent.
- **An item goes to one buyer.** It's never promised or sold to two at once, and its offers wait while it's off the board. Only its seller edits or withdraws a listing, and not while it's reserved or sold, though a sold one's photos may change. Only staff take one down or restore it.
- **A counter to every buyer does what its report says,** when it goes through. The report has each of the listing's other deals on offer once, with a true reason for any that's left out. The rest get one counter each, and keep their own added claims. A buyer's higher offer in another deal is never replaced.
- **A deal is private.** Only its two sides can read it, and anyone else who asks for it or acts on it gets the same refusal, whether or not it exists. A buyer's deal doesn't come with the number of other buyers. Only its seller can look up a listing that's withdrawn or taken down, and staff if it's taken down.
- **New text isn't blank, and an added claim doesn't repeat another.** Which text reads as blank, and which wordings count as the same, is only tested.
- **A daily limit refuses something exactly when the sender's count has reached it.** The other side adds nothing to that count, and no limit stops accepting, confirming or ending. The rest of the counting is only tested.
- **Changes are flagged.** An unfinished deal comes with a notice exactly when its listing's photos differ from those that it noted when it began. A new or changed meeting queues a mail to the other side, unless they've turned mail off. Given two offers, just the added claims that differ are marked.

The proofs trust Stet's own store and sign-in. They say nothing of a call that panics, a disk that fails, or rows that an earlier build saved. The store's rules also cover code that's added later, and are checked again on each change. Three more things are checked on every call, and aren't proved: that a name, or a title in a mail, has no line break or change of direction left in it, that a new deal has no history, and that a listing's deals have one seller.

## What's only tested
Everything else is only tested, by `stet test`, which needs Node 22.15 or later and Chromium.

- **The screens.** Scenes read back their figures, and check that the page sends what it showed, and counters to every buyer only when the box is ticked. They include the deal above, two people acting at once, lost replies, crashes and data from earlier releases. The warning about replaced offers and ticks is also compared with a model.
- **Most counting.** That covers a seller's record, their number of other buyers, a buyer's 20 deals on a listing, and what a daily count includes. It also covers telling a reserved listing from a sold one, which decides whether its photos may change.
- **Privacy of what's copied out of a deal,** as into a mail, a list or a count. src/access.tests plays scenes that differ only in a secret, and finds no difference in what an outsider is sent. It's also only tested that the board leaves out hidden listings.
- **The rest of a counter to every buyer.** No other deal can stop it, it's mailed, and sending it again after a lost reply adds nothing and gets the same report.
- **Search, photos, the wording and delivery of mail,** and the choice of which earlier offer the marks compare with.

## Limits
- **A tab warns of a replaced offer or replaced ticks only if it showed the earlier version,** on the deal's own page. A row in Deals or in a listing's Offers doesn't count, and a new tab or another device doesn't warn. If the browser refuses to store anything, a reload drops the warning.
- **A counter to every buyer doesn't leave out a deal because its added claims are unread.** They become part of the seller's offer, which that buyer can accept at once. The tab warns of a swap in them only if it showed that deal, and the swap came before the press.
- **That counter compares only prices.** It replaces an offer at the same price or less, even an unread one whose deductions or walk-away point suit the seller better. If every reply is lost, or the seller leaves the page first, they get no report.
- **Some look-alikes get through.** A Cyrillic "а" for a Latin "a" isn't a repeat, and a blank Braille cell isn't blank. Text from an earlier release may read as blank or as a repeat, and an old listing may have two claims with the same id until it's edited.
- **It's the page that shrinks a photo and removes its location.** One that's sent straight to the server keeps its location, and may have any number of pixels.
- **The daily limits are for each account or deal,** so they don't stop someone who has many.

## Reading the code
Start with share/terms.stet, which works out the price, and src/moves.stet, which says who may do what to a deal. src/state.stet has the saved data, and its `State.rules` lists the store's rules by subject. src/access.stet says who may see what, src/limits.stet how much they may send, and share/blanks.stet what text is refused as blank. When you add a call that takes a deal's id, list it in src/privacy.stet, whose proof covers only those.

The page starts in site/src/app.stet, and sends each answer in a deal through site/src/answers.stet. The tests are beside the code, and share the helpers in src/helpers/. src/example.tests plays the deal above, and src/swaps.tests tests the warning about replaced offers and ticks.

The page uses Stet's look, data_table, zoomable, uploads, icons, dialog, toasts, tabs and tooltips. It leaves out these parts:
- data_table for the terms and the receipt, which are a form and a sum in a fixed order, and not rows to sort.
- diff_view for counters, since it marks changed words, and a counter's marks are for amounts and whole claims.
- toasts for the report of a counter to all, since that's two lists, and has to go when the seller leaves the page.
- sortable, since the order of claims means nothing to the price, and photos stay in the order that they were added.
- combobox, menus and shortcuts, since every choice is short enough to show at once.

## Putting it online
Stet's pages are experimental. The server starts with no settings, but nobody can join until it can send mail, or has SMTP=log to print it. After changing a saved type, run `stet accept`.

For a hosting service, run `stet release --verify --target x86_64-linux-gnu` and then `stet deploy docker`, which adds a Dockerfile and out/backup. Ship everything in out/, and give it these settings. `stet doc DEPLOY BACKUPS` has the rest.
- HOST=0.0.0.0 serves other machines, and PORT is 8080 by default. HOSTS lists the names that people call it by, separated by commas, such as notes.example.com or a router's nas.lan or nas.fritz.box. The server refuses any other, apart from an address or a local name such as localhost.
- STET_BEHIND_PROXY=https says that a proxy in front of it handles TLS. With no proxy, as on a local network, set it to `none`. Passwords and cookies then travel unencrypted.
- DATA is the folder that it saves in, which has to be on a disk that lasts. After the first start, set DATA_THERE=1, so that it won't start empty if that disk is missing. Back it up with `out/backup --from FOLDER --to NEW_FOLDER`, and never with cp.
- ADMIN_EMAIL and ADMIN_PASSWORD add an admin. Use an address that's yours, since its mail can reset the password. If no admin can sign in, a new address adds another.
- SMTP is the mail relay's HOST:PORT, and SMTP_LOGIN is user:password@HOST if it needs a login. MAIL_FROM is the sender's address, and SITE_URL is where a mail's links lead.
