# Office Lunch With Backups

This is a web app for an office's daily lunch order. Everyone names backups along with their first choice, so a sold-out dish is settled without chasing anyone down.

A coordinator posts the day's menu with a cutoff, and each coworker picks a first choice and up to two backups. The coordinator then phones the restaurant with the call sheet open. As they mark dishes sold out or limited, the app redoes the list to read aloud, and flags the lines that they have to say again. Scarce portions go out in the order that people submitted.

Once the order is placed, everyone sees what they're getting and what to pay. Bills go on a running tab with whoever first placed the order, and people can pay any amount at any time. The app moves no money, so a coordinator enters each payment or refund. They can also void a mistake, or move a payment to the person who really paid.

## Your first lunch

With Stet installed, start the server from this folder. It saves its data in data/.

    ADMIN_EMAIL=you@example.com ADMIN_PASSWORD=a-long-password stet run --watch

1. Open http://127.0.0.1:8081, and sign in with that address and password. You're called Admin until you change that under **Your account**.
2. Press **Post a menu**, and type `Thai Garden` for the restaurant. Press **Paste a list**, paste these two lines, and press **Add these dishes** and then **Post menu**.

       Pad thai 12.50
       Green curry 14.25

3. Open the same address in a private window, which will be Ann's. Press **Create an account**, enter `ann@example.com`, `Ann` and a password, and press **Join**. The server prints a code in your terminal, in place of mailing it. Enter that, and press **Join** again.
4. In your own window, open **People** and press **Let in**.
5. In Ann's window, press **Green curry**, then **Pad thai**, and then **Submit my picks**. The curry is her first choice, and the Pad thai is her backup.
6. In your window, open **Today**. Under **Manage**, choose **Close picks now**, and confirm it. Then open **Call sheet**, which reads "1 × Green curry".
7. Say that the restaurant has no curry, and press **Mark sold out**. The list now reads "1 × Pad thai", and Ann is listed as getting a backup.
8. Type `2.00` for delivery and tip, and press **I've placed the order**. Ann's window says that she's getting Pad thai, and "Pay Admin $14.50".
9. When she has paid you, open **Bills** and press **Collect $14.50**. Her window now says "Paid $14.50".

An admin can make others coordinators under People, and can demote or disable any other admin. Prices are in dollars, which share/money.stet can change. NOTES.md has all of the rules.

## Its limits

These are meant to stay as they are.

- Pasting a menu takes a line's last number for its price, even in "Combo 2". So check the dishes before you post them.
- The first screen doesn't warn that another lunch's picks are about to close.
- Old unsent picks can return on a device, if picks were submitted and then withdrawn on another.
- After an order is reopened, only the browser tab that pressed Reopen knows what the restaurant has already heard. History hides the bill meanwhile, though it's still owed. The menu editor has the paying instructions of whoever is paid, and doesn't say whose they are.
- Bills gives the paying instructions from that tab's latest lunch, even if the coordinator has since changed them.
- A moved payment takes its note along, and a coordinator can move one to their own tab. A payment to a former coordinator can only move to a tab that's already open.
- If someone was really refunded a payment that wasn't theirs, their tab can't show that they owe it back.

## What's proved, and what's only tested

To check it all, run `stet prove --thorough` and then `stet test --thorough --scripts`. They take about 15 minutes, and need Node 22.15 or later, Chromium and Python 3.

**These are proved of the server, for every input.** The claims in the files that are named say them exactly, and add some smaller points.

- Nobody can change someone else's picks, and no picks change at or after the cutoff. Changing your dishes sends you to the back of the line, and changing only a note doesn't. Valid picks that come in time, from a page that's up to date, are saved as they were sent (src/rules.stet and src/picking.stet).
- Each person gets their highest choice that those ahead of them have left, and no dish goes over its limit. The list to read aloud has each of those meals once, with its note, give or take capitals and spaces (src/portions.stet and src/calling.stet).
- An order is only placed once picks have closed, and only if the list that the coordinator's page sends is still right. It then doesn't change until it's reopened (src/ordering.stet and src/rules.stet).
- Placing an order bills each person for their own dish, and a share of delivery and tip that's even to within a cent. Nobody is billed if they get no lunch, or if it's canceled. Whoever first placed the order stays the one who is paid (src/ordering.stet and src/rules.stet).
- A tab's balance is its bills, less its payments, plus its refunds, leaving out what was voided or moved away. What was paid covers the oldest bills first, provided that no bill is below zero and refunds don't exceed payments (src/saved_tabs.stet and src/ledger.stet).
- Only a coordinator enters, voids or moves a payment, and none is ever removed or otherwise altered. A move changes two balances by just its amount, and no other tab (src/rules.stet and src/move_balances.stet).
- The code that reads picks and bills gives a bill, a note for the kitchen, or who is at a place in line, only to that person or a coordinator. A coworker gets only their own statements, and isn't told whose tab a payment was moved to or from (src/access.stet and src/tabs.stet).

The proofs take Stet's store and sign-in on trust. They don't cover the page, or a request that panics, and data that an earlier release saved isn't checked against them.

**These are checked each time something is saved,** and a change that would break one is refused. A placed order's saved bills add up to its total, a tab's refunds don't exceed its payments, and only a coordinator sets someone else's name.

**The rest is only tested.** The tests play several people at once, with stale pages, lost replies and crashes, and compare the server with a plain model on generated days.

- Nothing on the page is proved. That includes unsent picks, the ticks on the call sheet, and that a press acts on what was showing when it began.
- The lists in Hand out, Bills and History are only tested, and so is the list of who missed out. So are accounts, the names that are shown, a lunch's date, which lunch the first screen has, closing picks early and what a new menu suggests.
- Only tests show that no bill is on a tab twice, that a retried payment counts once, that every change to a tab puts older pages out of date, and that earlier releases' data opens with the same balances.
- That nothing else gives away a coworker's picks or tabs is only tested too. Everyone can see how many portions of a limited dish are left, which in a very short line can give away who has one.

## The code

Start with src/portions.stet, which shares out the dishes, and src/state.stet, which has what's saved. src/access.stet says who may see what, and src/ledger.stet what a tab comes to. The page is in site/src/. The tests are in src/, by subject, and src/helpers/ has the office in which they play. AGENTS.md says how to add to it.

The page uses Stet's look, data_table, sortable, icons, avatar, dialog, toasts, tabs, menus, combobox and relative_time. These parts might have fitted, and were left:
- **data_table, for the list to read aloud and the menu editor.** The first is a script whose order mustn't change, and the second is a form whose rows are saved together.
- **data_table, for your own tabs and the settled ones.** Each is a short list of links.
- **relative_time, for a cutoff that's under a day away.** It gives only the largest unit.
- **combobox, for dishes.** People browse a menu for its prices and descriptions, so each dish is a card.
- **tooltips and shortcuts.** The app is used for a minute a day, often on a phone.

## Putting it online
Stet's pages are experimental, and `stet doc KNOWN.pages` lists their known bugs.

For a hosting service, run `stet release --verify --target x86_64-linux-gnu` and then `stet deploy docker`, which adds a Dockerfile and out/backup. Ship everything in out/, and give it these settings. `stet doc DEPLOY BACKUPS` has the rest.
- HOST=0.0.0.0 serves other machines, and PORT is 8080 by default. HOSTS lists the names that people call it by, separated by commas, such as notes.example.com or a router's nas.lan or nas.fritz.box. The server refuses any other, apart from an address or a local name such as localhost.
- STET_BEHIND_PROXY=https says that a proxy in front of it handles TLS. With no proxy, as on a local network, set it to `none`. Passwords and cookies then travel unencrypted.
- DATA is the folder that it saves in, which has to be on a disk that lasts. After the first start, set DATA_THERE=1, so that it won't start empty if that disk is missing. Back it up with `out/backup --from FOLDER --to NEW_FOLDER`, and never with cp.
- The first start of a release that has tabs moves what was paid on each bill to its tab. Take a backup before it, since an earlier release won't start on that data.
- Once a payment has been moved, a release from before moves won't start on that data. Don't force it to, since it would count the payment on both tabs.
- ADMIN_EMAIL and ADMIN_PASSWORD add an admin. Use an address that's yours, since its mail can reset the password. If no admin can sign in, a new address adds another.
- SMTP is the mail relay's HOST:PORT, and SMTP_LOGIN is user:password@HOST if it needs a login. MAIL_FROM is the sender's address, and SITE_URL is where a mail's links lead.
