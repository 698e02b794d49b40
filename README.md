# Office Lunch With Backups

A daily office lunch order in which everyone names backups, so a sold-out dish is settled without chasing anyone down.

1. A coordinator **posts a menu** with a cutoff and, if they like, a lunchtime. They can type it, paste it or reuse an earlier one.
2. Coworkers **pick** a first choice and up to two backups, with a note for each.
3. The coordinator phones the restaurant with the **call sheet** open. As they mark dishes sold out or limited, the list is redone, and flags each line that they've ticked and now have to say again.
4. Everyone sees **what they're getting and what to pay** whoever first placed the order. The coordinator hands out the food.
5. Each person has a **running tab** with each coordinator whom they pay, and can pay any amount at any time. Coordinators enter payments and refunds, which cover the oldest lunches first, and every tab has a statement. There they can void a mistake, or **move a payment** to the person who really paid.

It has two limits that are meant to stay.
- If someone was really refunded a payment that wasn't theirs, their tab can't show that they owe it back.
- Pasting a menu takes a line's last number for its price, even in "Combo 2". So check the dishes before you post them.

## Starting it

    ADMIN_EMAIL=you@example.com ADMIN_PASSWORD=a-long-password stet run --watch

Open http://127.0.0.1:8081, sign in, set your name under Your account, and post a menu. Others create an account, with a code that `stet run` prints in place of mailing it, and you let them in under People. There an admin also makes coordinators, and can demote or disable any other admin. Prices are in dollars, which share/money.stet can change.

To check it, run `stet prove --thorough` and `stet test --thorough --scripts`. They need Node 22.15 or later, Chromium and Python 3.

## What's proved, and what's tested

NOTES.md has the rules and the open questions. The proofs take Stet's store and sign-in on trust. They stop at the server's replies, so they don't cover the page, and they say nothing of a request that panics.

**Proved of every change that the server can make,** and checked as it's saved (src/state.stet and src/rules.stet). Of data that another release saved, only the last rule in this list is checked, as the server starts.
- Nobody makes, changes or withdraws someone else's picks.
- No picks change at or after the cutoff, and a cutoff that has passed isn't moved. Lunchtime has no say in either, and is never put before the cutoff.
- New picks, and picks whose dishes have changed, go to the back of the line.
- Picks are dishes from that lunch's menu, which can't then be removed or renamed.
- Only a coordinator or an admin changes a lunch or a bill. Neither is ever removed, and who posted a lunch never changes.
- No order is placed before its cutoff. A placed order doesn't change until it's reopened, and reopening changes nothing else and doesn't reopen picks. Canceling is final.
- The coordinator who first places an order is the one who is paid for it, and nothing else changes who that is.
- A bill is only made for someone in line. What's due changes only as an order is placed or canceled.
- Only a coordinator makes an entry, meaning a payment or a refund, and it records who and when. Only payments that are carried over from before tabs have no author. No entry is between a person and themselves.
- An entry is never removed or altered, except that a coordinator can void it or move it, once, which records who and when.
- Only a payment is moved. It leaves one tab and arrives on someone else's with the same coordinator, once, with the same amount and note. Neither half is saved alone, and each names the other.
- Picks, bills and entries belong to the person they're filed under.

**Proved of today's queries and mutations,** for every input. One that's added later needs claims of its own. A request that's "accepted" here still has to pass the checks in the next list.

*Picking* (src/picking.stet and src/menus.stet)
- Valid picks that come before the cutoff, from a page that's up to date, are accepted and saved as sent, with that page's prices. A withdrawal from such a page is accepted too.
- Changing only a note keeps your place.
- Closing picks early changes nothing about that lunch but its cutoff. That it does close them is only tested.

*Who gets what* (src/access.stet, src/portions.stet, src/order.stet and src/calling.stet)
- The line has everyone who has picked, once, in order, with the dishes that they picked.
- Each person gets their highest choice that's left, and goes without only if none is. No dish goes over its limit, and nobody gets a dish that they didn't pick, or loses one to someone behind them.
- The list to read aloud has each meal exactly once, with the note that its owner wrote for that dish, give or take capitals and spaces at its ends.
- Until the order is placed, a coordinator's limit for a dish is saved as sent, but only if their page had the limit that it replaces. Nothing else about any lunch changes.

*Ordering* (src/ordering.stet)
- Once picks are closed, an order with something on it is accepted just if the coordinator's page has the list as it stands, and knows whether they're covering for the poster. If they are, their instructions for paying replace the poster's.
- Placing an order bills each person for their own dish, and a share of delivery and tip that's even to within a cent. Someone with no lunch is billed nothing, and so is everyone in line for a canceled lunch.
- A coordinator can reopen a placed order just if their page has its list.

*Tabs* (src/access.stet, src/ledger.stet and src/tabs.stet)
- A tab has each of that person's bills to that coordinator, oldest first, each entry between the two, and nothing else. Nobody has one with themselves. That no bill is on it twice, and the order of ties, are only tested.
- Its balance is its bills, less its payments, plus its refunds, leaving out what's voided or moved away.
- What's left of its bills adds up to what's owed, and nothing goes to one while an older is unpaid. This assumes that no bill is below zero, and that refunds don't exceed payments.
- A statement has that balance, each bill with what's left of it, and each entry with who made, voided or moved it, and when.

*Entering, voiding and moving* (src/entries.stet and src/move_balances.stet)
- A coordinator's page has to have the tab's current balance and its revision, which is a count of its changes. That the count goes up with each new bill, entry, void and move is only tested, and so is that a retry counts once.
- From such a page, an entry is accepted just if the tab is open or may be opened, and any refund is within the credit. It's saved as sent, and no other entry changes.
- An entry that still counts can be voided just if the tab's refunds wouldn't then exceed its payments.
- A payment can be moved on the same terms, to anyone else whose tab with that coordinator is open or may be opened. Only a coordinator can move one.
- A move raises the first balance and lowers the second by exactly the payment's amount, and no other tab changes. A refused one changes nothing.

*What each person sees* (src/lunches.stet, src/access.stet, src/tabs.stet and src/privacy.stet)
- A lunch's screen is sent your own picks, meal and bill, what's left of that bill, who is paid, your balance with them, and the menu. If your dish's price has changed since you last sent your picks, it also gets the earlier price, where that was saved.
- The first screen leaves out a canceled lunch that's over a day away, and no other lunch that was found for it.
- The code that reads picks and bills gives a bill, a note for the kitchen, or who is at a place in line, only to that person or a coordinator.
- A coworker gets only their own statements. What's on their tabs doesn't depend on anyone else's bills or entries, and their lunch's screen doesn't depend on anyone else's bill, even when it's refused.
- A statement tells a coordinator whose tab a payment was moved to or from, and doesn't tell a coworker. But the payment's note goes with it as typed, even if it names someone.

**Checked on every change, and not proved of all of them:**
- A placed order's saved bills add up to its total. The arithmetic is proved (src/bill.stet), but not the sum of what's saved.
- Each person is billed for their own lunch, whichever mutation places or cancels it.
- A tab's refunds don't exceed its payments, and its entries are numbered with no gaps.
- Only a coordinator sets someone else's name.

**Only tested:**
- Hand out, Bills and History, including the amounts on them, and the call sheet's list of who missed out. src/model.tests compares these, and the proved replies, with a plain model on generated days.
- That the right name is shown for each person, the right lunch is found for a screen, and a statement has each bill's day and restaurant.
- That lunches are dated, sorted and chosen by their lunchtimes, and which canceled ones get a notice. The proofs above take a lunch's date as given. src/calendar.tests tries generated calendars.
- What a new menu suggests. src/suggestions.tests tries generated menus, which are corrected, canceled and covered.
- That earlier releases' data opens with the same bills and balances, and that what was paid on each bill becomes one payment (test/restart.sh and src/carry_over.tests).
- That a valid menu, an early close or a cancellation is accepted, and that newcomers see no lunches.
- That nothing else in a coworker's replies gives away another's picks or tabs. These tests compare a coworker's replies in two worlds. Once a dish is limited, everyone can see how many portions are left, which in a very short line can give away who has one.
- Accounts, and everything on the page. That includes sending back just what it showed, warning a coordinator who is covering, and which people Move offers. The tests play several people at once, with stale pages, lost replies, crashes and random requests. src/phone_call.tests plays generated calls, and checks how many of each dish the restaurant ends up with. src/any_press.tests holds a mouse, a finger or the space bar down while the list changes, and checks that the press acts on what was showing when it began. src/unsent_picks.tests compares unsent picks with a plain model, across screens, tabs and devices. src/namesakes.tests looks for an address wherever a coordinator is told whom a tab is with.

## The code

Start with src/portions.stet, which shares out the dishes, and src/state.stet, which has what's saved. src/access.stet says who may see what, and src/ledger.stet what a tab comes to. The page is in site/src/, and src/office.tests sets up the office in which the tests play.

The page uses Stet's look, data_table, sortable, icons, avatar, dialog, toasts, tabs, menus, combobox and relative_time. These parts might have fitted, and were left:
- **data_table, for the list to read aloud and the menu editor.** The first is a script whose order mustn't change, and the second is a form whose rows are saved together.
- **data_table, for your own tabs and the settled ones.** Each is a short list of links.
- **relative_time, for a cutoff that's under a day away.** It gives only the largest unit.
- **combobox, for dishes.** People browse a menu for its prices and descriptions, so each dish is a card.
- **tooltips and shortcuts.** The app is used for a minute a day, often on a phone.

## Putting it online
Stet's pages are experimental, and `stet doc KNOWN.pages` lists their known bugs.

For a hosting service, run `stet release --verify --target x86_64-linux-gnu` and then `stet deploy docker`, which adds a Dockerfile and out/backup. Ship everything in out/, and give it these settings. `stet doc DEPLOY BACKUPS` has the rest.
- HOST=0.0.0.0 serves other machines, and PORT is 8080 by default. HOSTS lists the names that people call it by, separated by commas, such as notes.example.com or a router's nas.lan or nas.fritz.box. The server refuses any other, apart from an address or a local name such as localhost.
- STET_BEHIND_PROXY=https says that a proxy in front of it handles TLS. With no proxy, as on a local network, set it to `none`. Passwords and cookies then travel unencrypted.
- DATA is the folder that it saves in, which has to be on a disk that lasts. After the first start, set DATA_THERE=1, so that it won't start empty if that disk is missing. Back it up with `out/backup --from FOLDER --to NEW_FOLDER`, and never with cp.
- The first start of a release that has tabs moves what was paid on each bill to its tab. Take a backup before it, since an earlier release won't start on that data.
- Once a payment has been moved, a release from before moves won't start on that data. Don't force it to, since it would count the payment on both tabs.
- ADMIN_EMAIL and ADMIN_PASSWORD add an admin. Use an address that's yours, since its mail can reset the password. If no admin can sign in, a new address adds another.
- SMTP is the mail relay's HOST:PORT, and SMTP_LOGIN is user:password@HOST if it needs a login. MAIL_FROM is the sender's address, and SITE_URL is where a mail's links lead.
