# Reviews

## 2027-01-08, a second review, of 13d097d

This one looked where the one below didn't: the phone call with a real mouse, accounts, two people in the menu editor, and picks at the cutoff. It found three bugs, all on the page, and none in the server's answers. The code hasn't changed since that review, and its bugs aren't repeated here.

### Bugs

**1. After a limit is typed, one click can place an order, or tick a line, that was never read aloud.**
- Input: on the built server, in Chromium with a mouse. Ann and then Bo pick Green curry with Pad thai as a backup, Cy picks Pad thai, and picks close. The call sheet has "1 × Pad thai" and "2 × Green curry", with no ticks. The restaurant has one curry, so Dana types 1 for its portions, and doesn't press Enter. The list stays as it was. She clicks "I've placed the order", holding the button for an ordinary 60 to 150 ms.
- Right answer: she's stopped, and told that the list has changed, as she is after a tap on a touch screen. NOTES.md says that nobody places an order "without having been shown it as it stands".
- What it did: the list changed while the button was down, and "2 × Pad thai" and "1 × Green curry" were placed with no warning, five times out of five. Bo is told that he's getting Pad thai, and is billed 12.50, though the restaurant was only asked for Cy's.
- It's the same if her click is on the tick beside "1 × Pad thai". The line becomes "2 × Pad thai", ticked as said. It should be flagged "Say again: you asked for 1".
- To see it, use a real browser and a server that answers within the click. A scene's click takes no time, and is refused as it should be.

**2. Bringing back a sold-out dish with a few portions loses the number.**
- Input: the same picks, with Green curry sold out. The restaurant finds one more. Dana types 1 over the 0, and presses the lit "Sold out" button beside it to turn that off.
- Right answer: the limit is 1, so Ann gets curry and Bo gets Pad thai. Both of Dana's actions say that it isn't sold out, and she typed how many there are.
- What it did: her 1 was gone, with no message. With a tap, the dish became "Plenty", and the list asked for 2 curries when there's one. With a mouse, it was sold out again, and the list asked for 3 Pad thai.

**3. Bills can't tell apart two coordinators who have one name.**
- Input: two coordinators are both named Dana, and both ask for "Cash". Each places a lunch at which Ann has the 14.25 curry. Ann pays one of them, who opens Bills to collect it.
- Right answer: each row shows which Dana is paid. NOTES.md says that "a coordinator's lists show each person's email address, since names needn't differ".
- What it did: both rows read "Ann, ann@example.com, Dana, Cash, $14.25, Collect $14.25". A statement's heading also has only Ann's address. So the payment may go on the other coordinator's tab, which Move can't put right. Every admin whom ADMIN_EMAIL adds starts with the same name, "Admin".

### For the owner to decide
README.md or NOTES.md allows each of these, and each was tried.
- **The first screen doesn't say that another lunch's picks are about to close.** Tuesday's lunch closes on Monday at 17:00. At 16:50 Ann sees Monday's, marked "Ordered", and only a link that reads "Tue, Mar 2 · Deli".
- **Bills can give paying instructions that have been withdrawn.** Dana's latest lunch says that her old Venmo is closed. Ann wasn't in that order, and is still told to pay there.
- **"Pay Eli" can be shown with Dana's instructions.** Eli covers for Dana, and the order is reopened. Dana puts her own Venmo back under How to pay, since the editor doesn't say whose it now is. Once the order is placed again, people are told to pay Eli at her Venmo.
- **After a reopening, only the tab that pressed Reopen flags what to say again.** If Eli reopens and Dana makes the call, a dish that she marks sold out just leaves her list, unless she had ticked it. The same happens in her own tab if the replies to Reopen keep being lost.
- **History hides a bill that still stands.** While an order is reopened, it has "Not ordered" and no bill, though the amount is still on the person's tab.
- **Pasting takes any last number for a price.** "Combo 1" became Combo at 1.00, and "Party tray 1 250,00" became "Party tray 1" at 250.00. The coordinator does see them before posting.

### What was tried
- **On the built server:** twelve people changed their picks 11,551 times across eight cutoffs, and the saved picks, their times and the scarce portions were all right. Placing, covering and canceling at once let just one through. Two admins demoting each other at once always left one. A restart doesn't bring back a disabled first admin, or promote a coworker who is named in ADMIN_EMAIL. Notes with control characters, and History pages out of range, did no harm.
- **In Chromium:** slow clicks and taps on the call sheet, and a page whose browser has since been signed in as someone else. A device whose clock is an hour slow counts down an hour too long.
- **In scenes:** invitations that are repeated, expired, disabled or for a higher role, joining with an address that's taken, a demotion while the call sheet is open, and a shared device. Also two coordinators editing one menu, one person picking on two devices, Back with a dialog open, pages left open or hidden past the cutoff, cutoffs as the clocks change, odd years, odd delivery amounts and 101 pasted dishes.
- **Not tried:** backing up and restoring, and a real mail relay. `stet release` passed, but `--verify` and `stet deploy docker`, which makes out/backup, need tools that weren't installed.

## 2027-01-08, of ca28fc8

Two bugs, both small. None was found in who gets what, the cutoff, the balances, moving a payment or who may see what.

### Bugs

**1. A new menu suggests old paying instructions, and old prices.**
- Input: Dana posts Thai Garden for next year by mistake, with "Venmo @old" and Pad thai at 12.50, and cancels it. On each of the next five days she posts Thai Garden with "Cash only" and Pad thai at 15.00. Then she opens Post a menu, and presses Thai Garden.
- Right answer: How to pay is "Cash only", since NOTES.md says that it's what she "wrote on the last one that they posted". Pad thai is 15.00, as on the five menus that she has posted since.
- What it did: it filled in "Venmo @old" and 12.50. Unless she notices each time, people are told to pay the wrong account, and the wrong price. A canceled lunch can't be corrected or removed.
- It needs no mistake. If she posts Friday's lunch with "Venmo @old" and then Monday's with "Cash only", she's offered "Venmo @old". And once Eli has posted 60 later lunches, she's offered nothing.

**2. Unsent picks don't come back if their lunch is reached another way.**
- Input: Monday's and Tuesday's lunches are both open. On Monday, Ann follows the link to Tuesday's, presses Green curry, types the note "No peanuts", and closes the tab without submitting. On Tuesday at 9:00 she opens the app on the same device, and its first screen is that lunch.
- Right answer: her pick and its note are there. NOTES.md says that "unsent picks and menus come back when their screen is next opened on that device".
- What it did: Your picks was empty, with no notice. Her pick only came back at that lunch's own address.
- It also happens the other way. She picks on Today, and presses the link to Tuesday's lunch and then Monday's, and her picks are gone. If she picks Tom yum there and submits, Today brings back the older Green curry as a change to save.

### For the owner to decide
README.md or NOTES.md allows each of these, and each was tried.
- **Moving a payment that was refunded loses the refund.** Bo's 14.25 is entered on Ann's tab, and Dana hands Ann that credit in cash. Move is refused with "Void the refund first". Dana does so and moves the payment, but can't enter the refund again, since Ann has no credit. Both tabs are at zero, Dana is 14.25 short, and there's no way to show that Ann owes it. This bears on the second open question in NOTES.md.
- **A moved payment's note can tell of someone else's tab.** Bo read "Ann, cash, hardship fund" on his statement. The coordinator is shown the note first, but can't change it or leave it behind.
- **A coordinator can move a coworker's payment to their own tab.** Eli moved Ann's 20.00 to his tab with Dana. Ann is told that Eli moved it, but only "to another tab".
- **A payment to a former coordinator can't be moved to someone who has no tab with them,** even if that's who paid. A demoted coordinator also can't see what's owed to them.

Earlier tickets settled these, and they still happen. A price went from 14.25 to 1,425.00 after the cutoff, and was billed. A disabled account took the last portion. With two people in line, "0 of 1 left" told Bo what Ann had picked.

### What was tried
- **On the built server:** a stranger, a coworker, and a demoted and a disabled coordinator, each trying to move a payment. Six callers made 1,167 moves at once until the server was killed, and after a restart no cent had been made or lost. With about 100 people and 250 lunches, no screen's query that was timed took over 15 ms. A data folder behind a link works, and a second server or a data file that's cut short is refused.
- **In Chromium, at a desk's size and a phone's:** double clicks and double taps on Collect and Mark sold out, retyping a name in the Move dialog, pasted menus in a German browser, notes of 200 characters, a cutoff in 9999, and odd addresses.
- **In scenes:** retrying a payment, a move and a new menu after an outage, Undo on a bad network, dialogs left open while another coordinator changes the rows or the first screen, ticks after Back and a reload, odd amounts, and what stays on a device after signing out.
