# Reviews

## 2027-01-08, of ca28fc8

Two bugs, both small. None was found in who gets what, the cutoff, the balances, moving a payment or who may see what.

### Bugs

**1. A new menu suggests old paying instructions, and old prices.**
- Input: Dana posts Thai Garden for next year by mistake, with "Venmo @old" and Pad thai at 12.50, and cancels it. On each of the next five days she posts Thai Garden with "Cash only" and Pad thai at 15.00. Then she opens Post a menu, and presses Thai Garden.
- Right answer: How to pay is "Cash only", since NOTES.md says that it's what she "wrote on the last one that they posted". Pad thai is 15.00, as on the five menus that she has posted since.
- What it did: it filled in "Venmo @old" and 12.50. Unless she notices each time, people are told to pay the wrong account, and the wrong price. A canceled lunch can't be corrected or removed.
- It needs no mistake. If she posts Friday's lunch with "Venmo @old" and then Monday's with "Cash only", she's offered "Venmo @old". And once Eli has posted 60 later lunches, she's offered nothing.

**2. Unsent picks don't come back if their lunch is reached another way.**
- Input: Monday's and Tuesday's lunches are both open. On Monday, Ann follows the link to Tuesday's, presses Green curry, types the note "No peanuts", and closes the tab without submitting. On Tuesday at 9:00 she opens the app on the same device, and its first screen is that lunch.
- Right answer: her pick and its note are there. NOTES.md says that "unsent picks and menus come back when their screen is next opened on that device".
- What it did: Your picks was empty, with no notice. Her pick only came back at that lunch's own address.
- It also happens the other way. She picks on Today, and presses the link to Tuesday's lunch and then Monday's, and her picks are gone. If she picks Tom yum there and submits, Today brings back the older Green curry as a change to save.

### For the owner to decide
README.md or NOTES.md allows each of these, and each was tried.
- **Moving a payment that was refunded loses the refund.** Bo's 14.25 is entered on Ann's tab, and Dana hands Ann that credit in cash. Move is refused with "Void the refund first". Dana does so and moves the payment, but can't enter the refund again, since Ann has no credit. Both tabs are at zero, Dana is 14.25 short, and there's no way to show that Ann owes it. This bears on the second open question in NOTES.md.
- **A moved payment's note can tell of someone else's tab.** Bo read "Ann, cash, hardship fund" on his statement. The coordinator is shown the note first, but can't change it or leave it behind.
- **A coordinator can move a coworker's payment to their own tab.** Eli moved Ann's 20.00 to his tab with Dana. Ann is told that Eli moved it, but only "to another tab".
- **A payment to a former coordinator can't be moved to someone who has no tab with them,** even if that's who paid. A demoted coordinator also can't see what's owed to them.

Earlier tickets settled these, and they still happen. A price went from 14.25 to 1,425.00 after the cutoff, and was billed. A disabled account took the last portion. With two people in line, "0 of 1 left" told Bo what Ann had picked.

### What was tried
- **On the built server:** a stranger, a coworker, and a demoted and a disabled coordinator, each trying to move a payment. Six callers made 1,167 moves at once until the server was killed, and after a restart no cent had been made or lost. With about 100 people and 250 lunches, no screen's query that was timed took over 15 ms. A data folder behind a link works, and a second server or a data file that's cut short is refused.
- **In Chromium, at a desk's size and a phone's:** double clicks and double taps on Collect and Mark sold out, retyping a name in the Move dialog, pasted menus in a German browser, notes of 200 characters, a cutoff in 9999, and odd addresses.
- **In scenes:** retrying a payment, a move and a new menu after an outage, Undo on a bad network, dialogs left open while another coordinator changes the rows or the first screen, ticks after Back and a reload, odd amounts, and what stays on a device after signing out.
