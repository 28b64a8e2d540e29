# Collateral Terms Preview

Two trading firms agree to hand over collateral when one owes the other too much. On this page you choose their terms, and it redraws a made-up year of calls, shades what's left uncovered, and writes the matching term sheet in plain language.

It runs in the browser, with no server. It's written in Stet, whose pages are experimental, and has been tried only in Chromium, where touch was emulated. The sheet is a draft, and isn't legal advice.

    stet run --watch    # serves the page, and needs Node 22.15 or later
    stet prove          # proves the claims
    stet test           # runs the tests, a few of which need Chromium
    stet release        # writes site/dist, to be served at the top of a site

## Using it

- **Choose the terms,** or start from a preset. Drag a slider, or type a sum such as `250,000.50`, `250k` or `1.5m` and press Enter or leave the field. If you leave it by a click, the sum takes effect as the button comes up, just before the click does.
- **A sum without `k` or `m` is refused if it has more than two digits after its point,** since `250.000` may mean $250 or $250,000. `1.500m` is $1,500,000. A sum or a discount with an exponent, such as `1e1`, is refused too.
- **On a touch screen,** a slider follows a finger only once that has plainly gone sideways. So a swipe that scrolls changes nothing, and nor does a tap on a slider.
- **Try three years,** in each of which the counterparty is downgraded.
- **Read the chart.** Its scale goes by the debt and the collateral, so a threshold that's beyond it is noted at that edge, followed by the lower one if a downgrade brings that in. Stripes mark what's uncovered but on its way. Under it, each firm's calls have a row of their own, with deliveries up and returns down.
- **Click a day on the chart** for its worked example, or step from call to call, or press Replay. All calls lists them, with long names wrapped so that the amounts stay in sight, and offers a CSV file. While time to settle is allowed, both give the date that a call's last part is due, and the file adds what was counted.
- **Pin to compare,** and then change something. The chart and the scores show the difference, and Changes marks up the wording. That's only on the screen: nothing that's printed, copied or downloaded depends on the pin.
- **Copy, download or print** the sheet with its example, whichever tabs are showing, or send someone a link to the terms.

The terms are kept in the browser, are the same in all its tabs, and can be undone. Opening a link sets aside the terms that it replaces, and so does bringing those back. They're listed at the top of the form until you discard them. After a Discard, another is ignored for half a second, so a double click takes just one set. The year, the day, the pin and the undo history last until a reload.

There are two limits to that. Links that open at the same moment can replace each other's terms without setting them aside. Terms that a preset replaces come back only by Undo, before a reload.

If the saved terms can't be read, Balanced is shown with a notice, which isn't printed. It stays until you change the terms or dismiss it. The old text is then kept in the browser's storage as `choices.unread`, if there's room.

## How it's worked out

- **The minimum is tested both before and after rounding,** so no call is ever smaller than the minimum, and the sheet says so. With a minimum of $555,000, rounding down to $50,000 stops a call for $556,881.89.
- **Leftover collateral comes back only as the minimum and rounding allow,** even when nothing is owed. The worked example points out what's left over.
- **"Uncovered" goes by market value.** It's what is owed, less what the collateral would sell for. Calls go by the discounted value, so a deeper discount leaves less uncovered.
- **Deliveries are shared equally among the acceptable assets, and returns are in proportion,** by what each counts for. A delivery's odd cents go one each to the last assets on the sheet. A return is worked out in the sheet's order: each asset gives its proportion of what's still to be returned, among itself and those after it, less any fraction of a cent.
- **A discount is taken from all that's held of an asset.** So an asset's part of a transfer is the change in what its holding counts for, and the holding becomes the least that counts for the new total. The worked example shows each discounted holding before and after.
- **The sheet gives those rules only where they can matter:** the one on discounts if there is a discount, and those on odd cents if there are several assets. It leaves out a delivery's odd cents if the rounding step divides equally among the assets, as under Strict.
- **All tabs share one set of terms,** so a link that's opened in one tab shows in the others too. To compare two sets, pin one, and then open the other in the same tab.

A firm's name is put on one line, with single spaces. If the two names match, apart from case and invisible characters, they're marked Party A and Party B. Changes reads from left to right, as the sheet does, whatever script the names are in. It marks a right-to-left name as a whole, and not word by word.

There are no holidays, interest or disputes. Sums go up to $1 billion, and discounts to 99%.

### Time to settle

Transfers settle the same day, unless "Allow time to settle" is on. Each acceptable asset then has a time of 0 to 5 whole business days, for both firms, and for deliveries and returns. The switch is off in the presets, and in terms that were saved or linked before it existed.

1. A call is shared among the assets on its own day. Each part is a fixed sum that it must count for, and settles after its asset's time, valuation day or not, at that later day's price.
2. Parts that are due settle before the day's valuation. A part with a time of 0 settles straight after its call.
3. At a valuation, each asset counts as it would if its parts on their way all settled then, oldest first. Every step of the call goes by that.
4. If a holding has fallen to count for less than a part to be returned, all of it goes back, even a last cent that counts for nothing. The rest of that part lapses.
5. A downgrade changes calls from its day on. Earlier parts settle as they were called, even where only cash may now be delivered.
6. Parts that are due after 31 December are still on their way at year's end.
7. Only what's really held covers a debt. A call is counted and marked once, on its own day.

- **The sheet gives each of rules 1 to 5 only where it can matter,** and none if every acceptable asset's time is 0. Rule 2 needs a part that can fall due on a valuation day: daily valuations, even if only after a downgrade, or weekly ones and a time of 5. Rule 3 needs daily valuations and a time of 2 or more. Rule 4 needs a time for something other than cash, whose price never falls. Rule 5 needs a downgrade clause.
- **What's uncovered but on its way** is the deliveries that are on their way that evening, by what they must count for, up to the amount uncovered. Returns on their way aren't taken off it.
- **A call's last part** is the last that has a sum. So a delivery that's all cash settles in cash's time.
- **Once any asset takes time, the worked example speaks of calls, and never says that nothing moves.** It has a working for any firm with a part on its way. Returns on their way are negative, and it notes how much of them would lapse if they settled that day.

### The cap

Deliveries have no cap, unless "Cap each delivery" is on. Its sum is at first $1,000,000, and can be from $0.01 to $1 billion. The switch is off in the presets, and in terms that were saved, set aside or linked before it existed.

1. The cap applies to both firms, before and after a downgrade. It goes by what a whole call counts for, and not by its market value. Returns have no cap.
2. A call is first worked out as if there were no cap. A delivery that would then be over the cap is cut down to fit, by as little as it can be. It's shared among the assets, and settles, like any other.
3. What's cut isn't carried forward, and isn't on its way. The next valuation works out the difference afresh.

- **A delivery that's cut still follows the rounding.** It becomes the largest multiple of the step that's within the cap, whichever way transfers are rounded. With a step of $50,000, a cap of $1,020,000 cuts $1,300,000 to $1,000,000.
- **It still has to reach that day's minimum.** If nothing within the cap does, or the cap is less than one step, the whole delivery is cut and no call is made. Such a cap is allowed, and the form, the sheet and the example each say what it does. A downgrade that drops the minimum lets deliveries through again, if a step fits.
- **The sheet gives each rule only where it can matter.** It speaks of both firms if both give collateral, of sharing if there are several assets, of settling if an asset takes time, and of a downgrade if there's a downgrade clause. It sets the cap against the minimum only if the minimum would stop a delivery that's cut.
- **The worked example mentions the cap only on a day when it cuts a call.** It then shows what would have been called, the cap and how much is cut. The chart, the scores, All calls and the CSV file go by what's really called.

## The rules

The proofs cover the figures, and which clauses are picked for the sheet, under all choices and any market. They don't cover the English, or anything that's drawn. They also assume that the code doesn't overflow or panic, which is only tested, with generated choices and the largest figures. A figure that's typed, saved or sent in a link has its range checked as it's read.

### Every call follows the chosen threshold, minimum and rounding exactly, in whole cents

A call is a delivery or a return, and its size is what it counts for after discounts. The minimum, the rounding and the cap apply to a whole call. So a delivery's market value can be over the cap. With time to settle, what moves on one day can be under the minimum, off the rounding step or over the cap.

**Proved of the calls**

- Each call is the one amount that fits that day's limits, debt and collateral, counting the parts on their way.
- Those limits are the chosen ones. A downgrade brings in just the chosen measures, and never loosens the terms.
- One firm owes at a time, and yours is called only if both firms give collateral.
- No call is under that day's minimum, and no return is for more than the collateral counts for. A firm within its threshold is never asked to deliver.

**Proved of the cap**

- No delivery is called for more than the chosen cap, from either firm, before or after a downgrade. A return can be larger.
- A delivery that's cut is the largest that the cap, the rounding and the minimum allow, which may be nothing.
- Given the same debt and collateral, any other call is just what it would be with no cap.
- What's cut isn't on its way, and isn't carried forward to the next call.

**Proved of the collateral**

- The year starts with none. Overnight, only an asset's price changes what it's worth.
- Each asset counts for its worth less its discount. Here and overnight, a fraction of a cent is dropped.
- A call's parts add up to exactly its amount.
- A delivery is all cash if it has to be. Otherwise it's shared equally, with its odd cents going to the last assets.
- A return is shared as described above, to the cent. Each asset's part is within three cents of its exact proportion.
- A part changes what its holding counts for by exactly its sum, except that a return of more than is held takes all of it. The holding becomes the least that counts for the new total.

**Proved of settling**

- Each part is due after its asset's chosen time. It's on its way from its call until then, whatever a downgrade does, and nothing else is.
- Each call counts every part on its way once, oldest first.
- A part settles once, on its day, and before that day's valuation unless its time is 0.
- If no price has moved since the year began, nothing lapses, and what's held and on its way comes to just what has been called. Prices do move in all three of the page's years, so part of a return can lapse there.
- If the sheet promises a transfer that day, nothing is ever on its way, and what the collateral counts for changes by exactly the call.

**Only tested**

- The dates: which ones a schedule falls on, which one a part's due day is, and which of a call's parts is last.
- That a whole year is unchanged by a cap that no call goes over.
- That the sheet lists the assets in the order that they take their turns.

### The wording and the chart always reflect the same choices

**Proved**

- The clauses and the replayed year come from one set of terms. The clauses are just those that a table in rules/clauses.stet gives for those terms, with their figures.
- The year keeps to those clauses' thresholds, minimum, rounding, cap, schedule, times and downgrade measures.
- The assets and discounts in the year are just those in the clauses, which are the chosen ones.
- If there's no clause on what a discount is taken from, or on odd cents, the year has no need of it.
- The cap takes a whole delivery only if a clause warns of that, and nothing is delivered while the warning applies.
- The sums and counts behind the four scores take in every day, for both firms.

**Only tested**

- That the English says what the year does. A separate model reads only the sheet's words, and has to match the year, and each worked example's figures and dates, to the cent under generated choices. It refuses a sentence that it doesn't know, so whoever rewords one has to judge that the model still does what it says.
- That the sheet leaves out no rule on settling, or other rule on the cap, that the year needs. The same model checks this.
- That what's covered, uncovered and tied up goes by market value, in the chart, the scores and the example, and how much of what's uncovered is on its way.
- That each control sets its own choice.
- That the chart and the phone's small chart draw the right sums for the right firm, and that a threshold beyond the axis is noted. The chart is drawn in whole thousands of dollars.
- That a worked example adds up, and mentions the cap only when it cuts a call.
- That the scores, which are rounded, and the list of calls are shown faithfully.

### A clause that refers to a switched-off option never reaches the term sheet

**Proved:** no such clause is picked for the sheet, going by a table of the options that each clause refers to.

**Only tested:** that the English agrees with that table. A test searches the sheet's words under all 32,768 mixes of switches.

Changes is a comparison and not the sheet, so it does show a removed clause, struck out. It's never copied, downloaded or printed.

### Everything else

Names, typing and clicking, scrolling by touch, saving and its notice, undo, pinning, links, setting terms aside, downloads, printing and the layout are only tested.

## The code

In site/src, rules/ has the rules and their claims, words/ turns their answers into English, and views/ draws them. The files at the top hold the page's state. rules/promises.stet claims what the sheet promises of the year, rules/journeys.stet claims what becomes of each part of a call, and by_hand/ has the model that reads the sheet.

The page uses Stet's look, icons, tabs, toasts, tooltips, shortcuts, data table, diff view, relative times and undo. It leaves widgets/menus, since its selects have plain options, and the data table's toolbar, since four or five sortable columns need no search. The worked example is a list of steps in a fixed order, and the terms that are set aside are a short list of buttons, so neither is a data table. Nor are the example's lines for assets, which have to stay in columns on a phone, where a data table turns into cards or scrolls sideways. A slider has one knob, so it's the browser's own and not widgets/range_slider. Stet has no part for charts, so the chart is SVG.
