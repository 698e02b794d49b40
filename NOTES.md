# Notes

## Open questions
None.

## Rules that always hold

### Who may see and do what
- A visitor can only join or sign in. Someone who has joined sees no lunches until a coordinator lets them in.
- A coworker sees the menus, how many people are in line, how many scarce portions are left, and their own picks, lunch, bills and tabs. They never see another person's picks, notes or bill, and never learn anything of another person's tab, even one that was owed to them as a coordinator.
- A coordinator orders lunch like anyone else, lets people in, and sees everyone's picks, bills and tabs. An admin is a coordinator who also gives out roles.
- Only a coordinator posts or changes a lunch, changes a bill, or makes, voids or moves an entry. They may on any tab, including their own with another coordinator.

### Picks
- Picks are a first choice and up to two backups. They're different dishes from that lunch's menu, and each has its own note. A dish that someone has picked can't be removed or renamed.
- Nobody can make, change or withdraw someone else's picks, not even an admin.
- Nobody's picks change at or after the cutoff, by the server's clock, even from a page that was opened earlier. A cutoff that has passed can't be moved. Lunchtime is never before the cutoff, and has no say in when picks close.
- Nobody jumps the line. Withdrawing gives up your place, and changing the dishes or their order goes to the back, even to add a backup. Changing only a note doesn't.
- A device has one set of unsent picks for each lunch, however the lunch is reached. They never turn up on another lunch or for another person.

### Who gets what
- Portions go out in the order that people submitted, so an earlier person's backup comes before a later person's first choice. Each person gets their highest choice that's still available, or is listed as having no lunch.
- No dish is ordered more often than the restaurant has portions. Nobody gets a dish that they didn't pick, or loses one to someone behind them in line.

### Orders
- An order is placed only once the cutoff has come, and only if someone gets a lunch.
- Nobody replaces a dish's limit, or places or reopens an order, without having been shown it as it stands. A press on the call sheet acts on what was showing when it began, however long it lasts.
- While an order stands as placed, its dishes, prices and portions don't change, and it can't be canceled. Reopening it changes none of those, leaves its bills standing, and doesn't reopen picks.
- Canceling is final, and nobody is charged for a canceled lunch. No lunch or bill is ever removed.

### Money
- A bill belongs to one person in line, and is for the dish that they get and an even share of delivery and tip. Someone with no lunch pays nothing. The bills add up to the order's total, to the cent, and change only as an order is placed or canceled.
- Bills are owed for good to the coordinator who first placed the order, or to its poster if it's from before the app recorded that. Every screen that says whom to pay names that person. Their own bill counts as paid and is on no tab, and everyone else is billed alike, even the poster.
- A coordinator who is first to place someone else's lunch is told beforehand that everyone will pay them, and is asked how. Their answer replaces the poster's instructions, even if it's blank.

### Tabs
- A person has a tab with each coordinator whom they pay, and tabs never offset each other. A tab's balance is its bills, less its payments, plus its refunds, to the cent, leaving out entries that were voided or moved away. Below zero it's credit.
- A tab's payments, less its refunds, cover its bills oldest first, by the lunch's date and time and then by the order of posting. If a bill changes or is canceled, the entries stay, and cover the bills afresh.
- An entry is a payment or a refund of 0.01 to 99,999.00, with a note of up to 200 characters, and says who made it and when. What was paid on each bill before there were tabs is one payment, with no author.
- No entry is ever lost, altered or counted twice, whatever happens to a lunch. A mistake is voided, for good, and the entry then says by whom and when.
- A payment may exceed the balance. It may open a tab between anyone who has been let in, even if they've since been disabled, and a current coordinator other than themselves, who mustn't be disabled. Neither may have an invitation that's still out. Disabling or demoting someone leaves their tabs, which can still be settled.
- A refund can't exceed the credit, and no entry is voided or moved if the tab's refunds would then exceed its payments.
- Any payment that still counts, but no refund, can be moved to anyone else for whom a payment to that coordinator could be entered. A move raises one balance and lowers the other by exactly the payment's amount, or changes nothing. The note and the coordinator who was paid stay the same, and no other tab changes.
- A moved payment is a payment like any other on its new tab. It stays on the first statement, where it can't be voided or moved again. Both statements say who moved it and when, and tell only a coordinator whose the other tab is.
- Nobody makes, voids or moves an entry from a page that's out of date about its tab. A page is out of date once the balance has changed, the tab has a new bill, or an entry has been made, voided or moved.

## Other rules that a user would notice

### Menus
- A menu has 1 to 100 dishes, with different names and prices of up to 9,999, which are taken to include tax. A note has up to 200 characters.
- The restaurant, lunchtime, descriptions and prices can be corrected until the order is placed, and people pay the corrected price.
- A pasted price that has a mark for thousands, such as 1,250, is left for the coordinator to type.
- A new menu's suggestions go by the order of posting, whatever a menu's date, and even if it was canceled. It has the paying instructions that its coordinator wrote on the last one that they posted, whoever placed it. It offers up to 10 restaurants from the last 60 menus, each with the dishes of the last menu that anyone posted for it, as corrected, and with no lunchtime.

### Dates and the first screen
- A lunch is dated and sorted by its lunchtime, or by its cutoff if it has none. Times are shown in each reader's own zone.
- A cutoff on another day is shown with its date. One that's under a day away is given in hours and minutes, counting a part of a minute as a whole one.
- Closing picks early brings the cutoff forward for good, and doesn't move lunchtime.
- The first screen has the earliest lunch that's still to come or under 12 hours ago, and links to any others. It leaves a canceled one out until a day before it, and passes over it if there's another. If that other is no earlier, a notice at the top gives the canceled one's restaurant and day.
- Until an order is placed, the poster is named as the one who is ordering.

### Picking
- A sold-out dish can still be picked, in case it comes back. A disabled account's picks still count.
- If the dish that someone is getting costs more or less than when they last sent their picks, even to change a note, the lunch's screen has both prices beside what they pay. Picks that were saved without their prices show only the current one.
- Unsent picks come back when their lunch is next opened on that device, and a second browser tab offers to carry on with them. They end with picking afresh there, submitting, withdrawing, discarding or signing out. They're hidden whenever the saved picks aren't the ones that they began from, as after a change on another device, and so return if a note there is changed back.
- An unsent menu comes back when its screen is next opened on that device, until signing out erases it.

### The call sheet
- Dishes can be marked sold out or limited before the cutoff too, and a renamed dish keeps its limit. Each line of the list to read aloud has a button that says "Mark sold out".
- Turning off "Sold out" gives the dish the number that was typed over its 0, or no limit if there's none. Turning it on wins over a number that was just typed.
- Notes that differ only in capitals or in spaces at their ends are read aloud together.
- The list to read aloud holds still while anything on the call sheet is being pressed, and catches up as the press ends.
- Ticks are only in that browser tab, and last until it's closed. A dish that was ticked stays listed so that it can be called off, even if it has left the menu.
- The odd cents of delivery and tip go to the front of the line.

### Bills and statements
- A coordinator's lists show each person's email address, since names needn't differ. Bills and statements also show a coordinator the address of whoever a tab is with, and Bills can be searched and filtered by it. The toast after an entry has it only if someone else has that name. Coworkers are shown none of these.
- Bills has a row for each tab that isn't at zero, and credit isn't taken off the totals owed. Tabs at zero are folded away below, with their statements. A canceled lunch never supplies a tab's paying instructions.
- A statement lists every bill, even one of 0.00 for a lunch that was canceled or missed.
- A lunch's screen shows your bill, what's left of it and your whole balance with that coordinator. With no bill, it shows the balance unless that's zero.
- In Hand out and Bills, one press collects a tab's whole balance or refunds its whole credit, unless that's over 99,999.00 and has to go in parts. Undo voids that entry, unless the tab has changed since. Hand out offers this once the lunch has bills, and its totals are those of its own lunch.
- A coordinator opens a new tab from Bills, by entering its first payment on its empty statement.
- Before a move, the coordinator is shown the note that will go with it. The new tab lists the payment as of the move, and only the first statement says who entered it. A coworker reads "another tab" for the other end. A move has no Undo, since the payment can be moved back.
