# Reviews

## 8 January 2027, at ab380cf

One small bug. No wrong figure or clause was found.

### What was tried

All of it was on the built page, in headless Chromium.

- **The sums.** A separate model of README.md's rules, given the page's markets, matched 300 generated years in three time zones: all 18,527 calls in the CSV files, to the cent, and the scores. On 1,500 days it also matched what the example leaves uncovered, and whether it mentions the cap. The terms ran from $0.01 to $1 billion, with discounts up to 99%.
- **The cap** under the step, under the minimum and off a multiple, and with settling and cash only.
- **Input.** Odd sums, discounts and names, an 18,000-character name, and damaged or edited links.
- **Saved work.** Undo, two tabs, a frozen tab, Back and Forward, full storage, storage that's cut short, and discarding and bringing back terms.
- **The rest.** Typing during a replay or just before a click, sorting and paging All calls as the terms change, Changes, the download, the print layout and a phone's width.

### Bug

**1. A double click on Discard throws away the next set of terms too.**

- *Input:* name your firm Own. Open a link to terms for Elm, and then one for Oak, so that Own and Elm are set aside. Double-click Own's Discard button.
- *Right answer:* Own goes and Elm stays. README.md says that terms are listed until you discard them, and only Own was pointed at.
- *What it did:* both went, with the clicks 0.1 to 0.4 seconds apart. Two identical notices offered "Keep them" for ten seconds, and neither named its terms. After that, Elm's terms were nowhere in the browser's storage, and a reload didn't bring them back.

### For the owner to decide

These were all seen. They're deliberate or rare, but could hurt a user.

1. **A cap can stop every delivery.** Relaxed with a cap of $750,000 makes no calls in Summer storm, and leaves up to $13.01m uncovered. The form, the sheet and the example say why. Should a delivery that's cut be excused from the minimum?
2. **A preset replaces your terms without setting them aside,** though a link does set them aside. Change a sum, pin it, click Strict and reload, and your terms are gone, along with the pin and Undo.
3. **With storage full, a link can cost you your own terms.** The link's terms are saved over them, and the copy that's set aside is gone after a reload. The page warns that changes couldn't be saved, but also says "Your own are set aside".
4. **A set-aside list that can't be read vanishes with no notice,** where unreadable terms get one. Its text stays in storage, and moves to `set-aside.unread` at the next save.
5. **`250.000` is read as $250,** and `1.500` as $1.50, though `1,5m` is refused as a possible decimal comma. Someone who marks thousands with a point gets no warning, beyond the sum that's shown.
6. **Leftover collateral can stay with the other firm.** Under Relaxed in Seesaw, the year ends with $18,588.43 of Alder Capital's still held, though it owes nothing. No clause gives it back.
7. **With time to settle, a firm can have to hand over more than the cap in one day,** since parts of two calls can fall due together. Take Balanced in Summer storm, with the $1,000,000 cap, Deliver only cash, and 3 days for corporate bonds. Birch Trading delivers $1,333,333.34 on 2 August. The ticket caps each call, but its reason is that a firm can raise only so much at once.
8. **What moves on a day can likewise be under the minimum, and off the rounding step.** Under Balanced in Summer storm, with time to settle, $233,333.33 is delivered on 27 August. Only whole calls follow those limits, but the sheet calls $250,000 "the minimum transfer".

**Worth trying with a real mouse.** Type `300k` as the minimum, and go straight to the Valued list. When the list opened and the page never heard the button come up, the field still read `300k` after a day was picked, while the sheet said $250,000. The next click put that right. This was seen only by holding back the simulated release, so it isn't counted as a bug.
