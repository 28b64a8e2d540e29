# Reviews

## 8 January 2027, at ab380cf

One small bug. No wrong figure or clause was found.

### What was tried

All of it was on the built page, in headless Chromium.

- **The sums.** A separate model of README.md's rules, given the page's markets, matched 300 generated years in three time zones: all 18,527 calls in the CSV files, to the cent, and the scores. On 1,500 days it also matched what the example leaves uncovered, and whether it mentions the cap. The terms ran from $0.01 to $1 billion, with discounts up to 99%.
- **The cap** under the step, under the minimum and off a multiple, and with settling and cash only.
- **Input.** Odd sums, discounts and names, an 18,000-character name, and damaged or edited links.
- **Saved work.** Undo, two tabs, a frozen tab, Back and Forward, full storage, storage that's cut short, and discarding and bringing back terms.
- **The rest.** Typing during a replay or just before a click, sorting and paging All calls as the terms change, Changes, the download, the print layout and a phone's width.

### Bug

**1. A double click on Discard throws away the next set of terms too.**

- *Input:* name your firm Own. Open a link to terms for Elm, and then one for Oak, so that Own and Elm are set aside. Double-click Own's Discard button.
- *Right answer:* Own goes and Elm stays. README.md says that terms are listed until you discard them, and only Own was pointed at.
- *What it did:* both went, with the clicks 0.1 to 0.4 seconds apart. Two identical notices offered "Keep them" for ten seconds, and neither named its terms. After that, Elm's terms were nowhere in the browser's storage, and a reload didn't bring them back.

### For the owner to decide

These were all seen. They're deliberate or rare, but could hurt a user.

1. **A cap can stop every delivery.** Relaxed with a cap of $750,000 makes no calls in Summer storm, and leaves up to $13.01m uncovered. The form, the sheet and the example say why. Should a delivery that's cut be excused from the minimum?
2. **A preset replaces your terms without setting them aside,** though a link does set them aside. Change a sum, pin it, click Strict and reload, and your terms are gone, along with the pin and Undo.
3. **With storage full, a link can cost you your own terms.** The link's terms are saved over them, and the copy that's set aside is gone after a reload. The page warns that changes couldn't be saved, but also says "Your own are set aside".
4. **A set-aside list that can't be read vanishes with no notice,** where unreadable terms get one. Its text stays in storage, and moves to `set-aside.unread` at the next save.
5. **`250.000` is read as $250,** and `1.500` as $1.50, though `1,5m` is refused as a possible decimal comma. Someone who marks thousands with a point gets no warning, beyond the sum that's shown.
6. **Leftover collateral can stay with the other firm.** Under Relaxed in Seesaw, the year ends with $18,588.43 of Alder Capital's still held, though it owes nothing. No clause gives it back.
7. **With time to settle, a firm can have to hand over more than the cap in one day,** since parts of two calls can fall due together. Take Balanced in Summer storm, with the $1,000,000 cap, Deliver only cash, and 3 days for corporate bonds. Birch Trading delivers $1,333,333.34 on 2 August. The ticket caps each call, but its reason is that a firm can raise only so much at once.
8. **What moves on a day can likewise be under the minimum, and off the rounding step.** Under Balanced in Summer storm, with time to settle, $233,333.33 is delivered on 27 August. Only whole calls follow those limits, but the sheet calls $250,000 "the minimum transfer".

**Worth trying with a real mouse.** Type `300k` as the minimum, and go straight to the Valued list. When the list opened and the page never heard the button come up, the field still read `300k` after a day was picked, while the sheet said $250,000. The next click put that right. This was seen only by holding back the simulated release, so it isn't counted as a bug.

## 8 January 2027, a second review, at 34f5e9c

Three bugs, none of them in the sums. The code hasn't changed since the review above, so its bug and its questions still stand.

### What was tried

All of it was on the built page, in headless Chromium. Touch was emulated, and no real phone was tried.

- **The worked example,** on every day of 100 generated years. All 26,585 workings added up, and agreed with the chart's collateral, shading and marks for calls.
- **Changes,** for 200 pairs of generated terms. Its marks gave back both sheets' words each time.
- **Stale drawing.** 2,670 random clicks, drags and keys, with Undo in mid-drag. At all 178 checks, the form, the chart, the sheet and the example matched a fresh load of the saved terms.
- **The browser.** Back to a page that has to load again, blocked storage, plain HTTP, links opened together, Undo by keyboard, and scrolling by touch.
- **The rest.** Hebrew and Arabic names, a name that's a spreadsheet formula, a PDF printed from dark mode, high contrast, and widths from 320 to 1,440 pixels.

### Bugs

**1. Scrolling the form with a finger changes a term, if the swipe starts on a slider.**

- *Input:* Balanced, on a touch screen of 390 by 800. Put a finger on the track under Minimum transfer, four fifths of the way along and well clear of its knob. Swipe straight up by 300 pixels.
- *Right answer:* the page scrolls, and the minimum stays $250,000. Nobody chose another sum. The same swipe on the chart scrolls without picking a day.
- *What it did:* the page scrolled, and the minimum became $1,650,000, on the sheet and in the saved terms. The year went from 81 calls to 17. There was no notice, and the field moved up the screen with the swipe. Undo takes it back, but not after a reload. The same swipe on the slider for cash gave it a discount of 40.5%.
- A bare slider in Chromium does this too. But Balanced has eight of them, each nearly as wide as the form, so they're easy to land on.

**2. Changes shows the wrong firm giving collateral, if the names are in a right-to-left script.**

- *Input:* name your firm `בנק הפועלים` and the counterparty `בנק לאומי`. Switch off "Both firms give collateral", and pin. Set the threshold to `4m`, open Changes, and tick "Show the whole text".
- *Right answer:* clause 1.1 reads as it does on the sheet: "[counterparty] gives collateral to [your firm], as security for what it owes. [your firm] gives none."
- *What it did:* that clause was laid out from right to left, so the names changed places. From the left, its first line read "as security for what it ,[your firm] gives collateral to [counterparty]". With only the counterparty renamed, to `بنك دبي`, the line began "gives collateral to Alder Capital", and the name came at its far end. The Term sheet tab was right both times.

**3. Links that open at the same moment replace each other's terms without setting them aside.**

- *Input:* name your firm Own. Open links to terms for Elm and for Oak in two new tabs at once, as opening a folder of bookmarks would.
- *Right answer:* one link's terms show, and the other's are listed with Own. README.md says that opening a link sets aside the terms that it replaces.
- *What it did:* both tabs said "Opened the link's terms", and dropped the link from the address. Oak's terms were saved and Own's were set aside, but Elm's were in neither place. A set went missing in 3 of 5 tries with two links, and in all 8 with three. None did with the links 0.05 seconds or more apart. Own was never lost, and the link can be opened again.

### For the owner to decide

1. **Ctrl+Z in a sum's field leaves the sum, and can clear the firms' names.** Type both names, and then `300k` as the minimum, with Enter after each. The first Ctrl+Z does nothing, the second empties the counterparty, and the third empties your firm. After a click elsewhere, the sheet is between Alder Capital and Birch Trading, and the minimum is still $300,000. The Undo button brings the names back.
2. **A printout shows the pinned comparison.** Pin Balanced, raise Birch Trading's threshold to $4,000,000, and print. Above the sheet are "$669k above pinned" and the pinned collateral's line, with nothing on what was pinned. That could show the other firm what else was considered. The copied text leaves the pin out.
3. **The printed example doesn't say that it's an example.** It can start a page of its own, headed only "Friday 30 July 2027", and say that a real firm "delivers $3,200,000". The copied text calls it "Worked example, from a made-up year", though not which of the three.
4. **In high contrast, the legend has no keys** for "Uncovered" or "Uncovered, but on its way". The chart itself keeps its shading.
