# Notes

## Open questions
None.

## Rules that always hold

### Who may see and do what
- A visitor can only join or sign in. Someone who has joined sees no lunches until a coordinator lets them in.
- A coworker sees the menus, how many people are in line, how many scarce portions are left, and their own picks, lunch, bills and tabs. They never see another person's picks, notes or bill, and never learn anything of another person's tab.
- A coordinator orders lunch like anyone else. They also post menus, mark dishes as sold out or limited, place the order and let people in, and they see everyone's picks, bills and tabs.
- Only a coordinator makes or voids an entry, or moves a payment. They may on any tab, including their own with another coordinator.
- An admin is a coordinator who also gives out roles.

### Picks
- Picks are a first choice and up to two backups. They're different dishes from that lunch's menu, and each has its own note.
- Nobody can make, change or withdraw someone else's picks, not even an admin.
- Nobody's picks change at or after the cutoff, even from a page that was opened earlier. The server's clock decides.
- A cutoff that has passed can't be moved.
- Lunchtime is never before the cutoff, and setting or changing it never lets picks change after the cutoff.
- Nobody jumps the line. Changing the dishes or their order goes to the back of it, even to add a backup. Changing only a note doesn't.
- A lunch's unsent picks are the same however it's reached, and never turn up on another lunch or for another person.
- A dish that someone has picked can't be removed or renamed.

### Who gets what
- Portions go out in the order that people submitted. Each person gets their highest choice that's still available, or is listed as having no lunch.
- No dish is ordered more often than the restaurant has portions.
- Nobody gets a dish that they didn't pick, or loses one to someone behind them in line.

### Money
- A person pays for the dish that they get, and an even share of delivery and tip. Someone with no lunch pays nothing.
- The bills add up to the order's total, to the cent.
- A bill belongs to one person in line, and is owed to the coordinator who first placed the order. That coordinator's own bill counts as paid and is on no tab, and the poster is billed like anyone else. An order from before the app recorded who placed it is owed to its poster.
- Once an order has been placed, who is paid for it never changes, and every screen that says whom to pay names that person.
- A coordinator who is first to place someone else's lunch is told beforehand that everyone will pay them, and is asked how. Their answer replaces the poster's instructions, even if it's blank.
- What's due changes only as an order is placed or canceled.

### Tabs
- A person has a tab with each coordinator whom they pay. Its balance is always its bills, less its payments, plus its refunds, to the cent, leaving out entries that were voided or moved away. Below zero it's credit.
- Tabs never offset each other. Money paid to one coordinator never covers another's bill.
- A tab's payments, less its refunds, cover its bills oldest first, by the lunch's date and time. If a bill changes or is canceled, the entries stay, and cover the bills afresh.
- An entry is a payment or a refund of 0.01 to 99,999.00, with a note of up to 200 characters, and says who made it and when.
- No entry is ever lost, altered or counted twice, whatever happens to a lunch. A mistake is voided, for good, and the entry then says by whom and when.
- A payment may exceed the balance, or open a tab between anyone who has been let in and a current coordinator other than themselves. Disabling or demoting someone leaves their tabs, which can still be settled.
- A refund can't exceed the credit, and no entry is voided or moved if the tab's refunds would then exceed its payments.
- A move raises one balance and lowers another by exactly the payment's amount, or changes nothing. No other tab changes. The amount, the note and the coordinator who was paid stay the same.
- Any payment that still counts can be moved, even one from before tabs, to anyone else for whom a payment to that coordinator could be entered. That may open their tab, where it's a payment like any other. A refund can't be moved.
- A moved payment stays on the first statement, where it can't be voided or moved again. Both statements say who moved it and when, and tell only a coordinator whose the other tab is. A coworker reads "another tab".
- Nobody makes or voids an entry from a page that's out of date about that tab. A move needs a page that's up to date about the tab that the payment leaves.
- What was paid on each bill before there were tabs is one payment on its tab, with no author.

### Orders
- Only a coordinator can change a lunch or a bill, and neither is ever removed.
- Nobody replaces a dish's limit, or places or reopens an order, without having been shown it as it stands.
- No order is placed, and no line is ticked as said, other than as the coordinator saw it when they began to press, however long the press lasts.
- An order is placed only once the cutoff has come.
- While an order stands as placed, its dishes, prices and portions don't change. Reopening it changes none of those, and doesn't reopen picks.
- Canceling is final, and nobody is charged for a canceled lunch.

## Other rules that a user would notice
- A menu may have a lunchtime, which can be corrected whenever the rest of it can. Reusing a menu doesn't copy it.
- A lunch is dated and sorted by its lunchtime, or by its cutoff if it has none. A cutoff on another day is shown with its date. Times are shown in each reader's own zone.
- The first screen has the earliest lunch that by that time is still to come or under 12 hours ago, and links to any others. It passes over a canceled one, and leaves one out until a day before it.
- When the first screen passes over a canceled lunch to show one that's no earlier, a notice at its top gives the canceled one's restaurant and day.
- A cutoff that's under a day away is given in hours and minutes, counting a part of a minute as a whole one.
- A coordinator can close picks early, which brings the cutoff forward for good, and doesn't move lunchtime.
- A menu has 1 to 100 dishes, with different names and prices of up to 9,999. Prices are taken to include tax. A note has up to 200 characters.
- The restaurant, descriptions and prices can be corrected until the order is placed, and people pay the corrected price.
- If the dish that someone is getting costs more or less than when they last sent their picks, even to change a note, the lunch's screen has both prices beside what they pay. Picks that were saved without their prices show only the current one. Bills, History and statements don't repeat both prices.
- A pasted price that has a mark for thousands, such as 1,250, is left for the coordinator to type.
- A dish can be marked sold out from its own line of the list to read aloud, by a button that says "Mark sold out".
- Turning off "Sold out" gives the dish the number that was typed over its 0, or no limit if there's none. Turning it on wins over a number that was just typed.
- Dishes can be marked sold out or limited before the cutoff too. A sold-out dish can still be picked, in case it comes back. A renamed dish keeps its limit.
- An earlier person's backup comes before a later person's first choice.
- Withdrawing gives up your place in line. A disabled account's picks still count, and its bills stay.
- Notes that differ only in capitals or in spaces at their ends are read aloud together.
- The list to read aloud holds still while anything on the call sheet is being pressed, and catches up as the press ends.
- Ticks on the call sheet are only in that browser tab, and last until it's closed. A dish that was ticked stays listed so that it can be called off, even if it has left the menu.
- Unsent picks come back when their lunch is next opened on that device, and an unsent menu when its screen is. Signing out erases them.
- A device has one set of unsent picks for each lunch. A second tab offers to carry on with them, and picking afresh there replaces them.
- Submitting, withdrawing or discarding picks ends any older unsent ones on that device. Another device drops its own whenever the saved picks aren't the ones that they began from, so they can only return there if picks were submitted and then withdrawn, or a note was changed back.
- A coordinator's lists show each person's email address, since names needn't differ. Bills and statements also show a coordinator the address of whoever a tab is with, and Bills can be searched and filtered by it. The toast after an entry has it only if someone else has that name. Coworkers are shown none of these.
- An order can be placed only if someone gets a lunch. The odd cents of delivery and tip go to the front of the line.
- Until an order is placed, the poster is named as the one who is ordering. While it's reopened, the menu editor has the instructions of whoever is paid.
- Suggestions for a new menu go by when each menu was posted, whatever its date, and even if it was canceled.
- A new menu suggests the instructions that its coordinator wrote on the last one that they posted, whoever placed it, and however many others have been posted since.
- It offers up to 10 restaurants, from the last 60 menus that were posted. Each has the dishes of the last menu that anyone posted for it, as corrected.
- A placed order has to be reopened before it's canceled. Its bills stand while it's reopened.
- Of two lunches with the same date and time, the one that was posted first is covered first.
- Bills has a row for each tab that isn't at zero, with the paying instructions from its latest lunch that wasn't canceled. Credit isn't taken off the totals owed. Tabs at zero are folded away below, with their statements.
- A statement lists every bill, even one of 0.00 for a lunch that was canceled or missed.
- A lunch's screen shows your bill, what's left of it and your whole balance with that coordinator. With no bill, it shows the balance unless that's zero.
- In Hand out and Bills, one press collects a tab's whole balance or refunds its whole credit. Undo voids that entry, unless the tab has changed since. Hand out offers this once the lunch has bills, and its totals are those of its own lunch.
- A page is out of date about a tab once its balance has changed, it has a new bill, or an entry has been made, voided or moved.
- On its new tab, a moved payment is listed as of the move. Who first entered it, and when, stay on the first statement. Its note goes with it, and the coordinator is told so first. A move has no Undo, since the payment can be moved back.
- A disabled coworker counts as having been let in. A disabled coordinator isn't a current one.
- A demoted coordinator no longer sees the tabs that are owed to them, which the others settle.
- A coordinator opens a new tab from Bills, by entering its first payment on its empty statement.
- A tab of over 99,999.00 is settled in parts, and no tab is opened with someone whose invitation is still out.
