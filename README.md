# Price It As Described

A used goods board where nobody haggles on the doorstep. A seller lists something with plain claims. A buyer offers a price, a deduction for each claim, and a walk-away point, and the two counter until one accepts. When they meet, one ticks which claims held and the other confirms. Both then see the same receipt: the final price, or no sale.

Listings have photos and search, and each deal has messages, a plan to meet and mail. The app takes no payments. NOTES.md has its rules, and the questions that the brief left open.

    stet run --watch    # serves it at http://127.0.0.1:8081, and prints the code that it would mail you to join
    stet test           # needs Node 22.15 or later, and Chromium
    stet prove

Anyone can browse and join. Staff take listings down and disable members, and admins also give roles, and can demote or disable each other. ADMIN_EMAIL, below, adds the first admin.

## What's proved
These hold on the server for every input, trusting Stet's own store and sign-in.

| Rule | Where |
|-|-|
| The final price is the agreed price less the failed claims' deductions, and is never below zero or above the agreed price. There's no sale exactly when the walk-away point is reached. If every claim held, it sells at the full price. | share/terms.stet, and `State.rules` for what's saved |
| A confirmation settles on just the ticks that were sent with it, and an acceptance on just the terms that were. That the page sends the ones that it showed is only tested. | src/deals.stet |
| No mutation changes terms after acceptance, changes a deal's people or claims, changes a finished deal, deletes a deal or rewrites its history. | `State.rules` |
| Only its two sides can make a move in a deal. Nobody offers or ticks in the other's name, accepts their own offer or confirms their own ticks. | `State.rules` |
| An offer isn't accepted while another deal holds the item. Which deals count as holding it is only tested. | `State.rules` |
| Only its seller edits a listing, and only staff take one down or restore it. | `State.rules` |
| A query can only open a deal for its buyer or its seller, and asking for its history gives anyone else nothing. It's only tested that each query asks as the real caller, that a history has just its own deal's lines, and that nothing leaks in another way. | src/access.stet, src/main.stet |

## What's only tested
Everything else. That includes that the mutations let a fair move through, every screen and its figures, who can read a hidden listing, who can write a message, search, a seller's record, photos and mail. The scenes cover screens that are out of date, two people acting at once, lost replies, strangers and crashes.

It's the page that removes a photo's location, so a photo that's sent straight to the server keeps it. Nothing limits how many listings, offers or messages a member sends, so staff have to disable one who floods the board.

## Reading the code
Start with share/terms.stet, which works out the price, and src/moves.stet, which says who may do what to a deal. src/state.stet has the saved data and, with src/deal_rules.stet, its rules. src/access.stet says who may see what. The page starts in site/src/app.stet.

The page uses Stet's look, data_table, zoomable, uploads, icons, dialog, toasts, tabs and tooltips. These parts were left:
- data_table for the terms and the receipt, which are a form and a sum in a fixed order, and not rows to sort.
- diff_view for counters, since it compares text, and a counter only changes amounts.
- sortable, since the order of claims means nothing, and photos stay in the order that they were added.
- combobox, menus and shortcuts, since every choice is short enough to show at once.

## Putting it online
Stet's pages are experimental. The server starts with no settings, but nobody can join until it can send mail, or has SMTP=log to print it. After changing a saved type, run `stet accept`.

For a hosting service, run `stet release --verify --target x86_64-linux-gnu` and then `stet deploy docker`, which adds a Dockerfile and out/backup. Ship everything in out/, and give it these settings. `stet doc DEPLOY BACKUPS` has the rest.
- HOST=0.0.0.0 serves other machines, and PORT is 8080 by default. HOSTS lists the names that people call it by, separated by commas, such as notes.example.com or a router's nas.lan or nas.fritz.box. The server refuses any other, apart from an address or a local name such as localhost.
- STET_BEHIND_PROXY=https says that a proxy in front of it handles TLS. With no proxy, as on a local network, set it to `none`. Passwords and cookies then travel unencrypted.
- DATA is the folder that it saves in, which has to be on a disk that lasts. After the first start, set DATA_THERE=1, so that it won't start empty if that disk is missing. Back it up with `out/backup --from FOLDER --to NEW_FOLDER`, and never with cp.
- ADMIN_EMAIL and ADMIN_PASSWORD add an admin. Use an address that's yours, since its mail can reset the password. If no admin can sign in, a new address adds another.
- SMTP is the mail relay's HOST:PORT, and SMTP_LOGIN is user:password@HOST if it needs a login. MAIL_FROM is the sender's address, and SITE_URL is where a mail's links lead.
