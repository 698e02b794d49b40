# Office Lunch With Backups

A daily office lunch order in which everyone names backups, so a sold-out dish is settled without chasing anyone down.

1. A coordinator **posts a menu** and a cutoff. They can type it, paste it or reuse an earlier one.
2. Coworkers **pick** a first choice and up to two backups, with a note for each.
3. The coordinator phones the restaurant with the **call sheet** open. As they mark dishes sold out or limited, the list is redone, and flags each line that they've ticked and now have to say again.
4. Everyone sees **what they're getting and what to pay**. The coordinator hands out the food and records payments, and unpaid bills stay listed until they're settled.

## Starting it

    ADMIN_EMAIL=you@example.com ADMIN_PASSWORD=a-long-password stet run --watch

Open http://127.0.0.1:8081, sign in, set your name under Your account, and post a menu. Others create an account, with a code that `stet run` prints in place of mailing it, and you let them in under People. There an admin also makes coordinators, and can demote or disable any other admin. Prices are in dollars, which share/money.stet can change.

To check it, run `stet prove --thorough` and `stet test --thorough --scripts`. They need Node 22.15 or later, Chromium and Python 3.

## What's proved, and what's tested

NOTES.md has the rules and the open questions.

**Proved of every change that the server can make** (src/state.stet and src/rules.stet), taking Stet's store and sign-in on trust:
- Nobody makes, changes or withdraws someone else's picks.
- No picks change at or after the cutoff, and a cutoff that has passed isn't moved.
- New picks, and picks whose dishes have changed, go to the back of the line. They're dishes from that lunch's menu.
- Only a coordinator or an admin changes a lunch or a bill.
- A placed order's menu and portions don't change unless it's reopened.

**Proved of the function that decides,** for every input:
- Given the line, each person gets their highest choice that's left, and goes without only if none is. No dish goes over its limit, and nobody gets a dish that they didn't pick, or loses one to someone behind them (src/portions.stet).
- Given the dishes' prices, the charges add up to those plus delivery and tip, which is shared evenly to within a cent (src/bill.stet).
- A bill, a note, or who is in a place in line, is given out only to its owner or a coordinator (src/access.stet).

Feeding those functions the right rows, and showing their answers to the right person, is only tested.

**Checked on every change, and not proved:** a placed order's saved bills add up to its total, and a picked dish isn't removed or renamed.

**Only tested:** the list to read aloud, payments and refunds, that newcomers see no lunches, and everything on the page. The tests play several people at once, with stale pages, lost replies, crashes and random requests. Others compare a coworker's replies in two worlds, to show that they can't learn another's picks or payments. Once a dish is limited, everyone can see how many portions are left, which in a very short line can give away who has one.

## The code

Start with src/portions.stet, which shares out the dishes, and src/state.stet, which has what's saved. src/access.stet says who may see what. The page is in site/src/, and src/office.tests sets up the office in which the tests play.

The page uses Stet's look, data_table, sortable, icons, avatar, dialog, toasts, tabs, menus and relative_time. These parts might have fitted, and were left:
- **data_table, for the list to read aloud and the menu editor.** The first is a script whose order mustn't change, and the second is a form whose rows are saved together.
- **combobox.** People browse a menu for its prices and descriptions, so each dish is a card.
- **tooltips and shortcuts.** The app is used for a minute a day, often on a phone.

## Putting it online
Stet's pages are experimental, and `stet doc KNOWN.pages` lists their known bugs.

For a hosting service, run `stet release --verify --target x86_64-linux-gnu` and then `stet deploy docker`, which adds a Dockerfile and out/backup. Ship everything in out/, and give it these settings. `stet doc DEPLOY BACKUPS` has the rest.
- HOST=0.0.0.0 serves other machines, and PORT is 8080 by default. HOSTS lists the names that people call it by, separated by commas, such as notes.example.com or a router's nas.lan or nas.fritz.box. The server refuses any other, apart from an address or a local name such as localhost.
- STET_BEHIND_PROXY=https says that a proxy in front of it handles TLS. With no proxy, as on a local network, set it to `none`. Passwords and cookies then travel unencrypted.
- DATA is the folder that it saves in, which has to be on a disk that lasts. After the first start, set DATA_THERE=1, so that it won't start empty if that disk is missing. Back it up with `out/backup --from FOLDER --to NEW_FOLDER`, and never with cp.
- ADMIN_EMAIL and ADMIN_PASSWORD add an admin. Use an address that's yours, since its mail can reset the password. If no admin can sign in, a new address adds another.
- SMTP is the mail relay's HOST:PORT, and SMTP_LOGIN is user:password@HOST if it needs a login. MAIL_FROM is the sender's address, and SITE_URL is where a mail's links lead.
