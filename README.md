# Collateral Terms Preview

Two firms that trade with each other agree that whichever owes too much will hand over security, called collateral. This page is for the person who drafts that agreement. You choose the terms, see how they would have worked in a made-up year, and take away a term sheet in plain language. The sheet is a draft, and isn't legal advice.

- A **threshold** is how much a firm can owe without giving any collateral.
- A **call** asks for collateral to move. On each valuation day, what a firm owes above its threshold is compared with its collateral. The firm delivers more if it's short, and gets some back if it's over.
- A **discount** is taken off an asset's market value, in case its price falls. At a discount of 2%, bonds that would sell for $100 count for $98. A call's size is what it counts for.
- What's **uncovered** is what a firm owes, less what its collateral would sell for. The other firm stands to lose that much.

The terms can also set a minimum for a call, round it, cap a delivery, allow time to settle, and tighten after the counterparty's credit rating is downgraded.

## Starting it

The page runs in the browser, with no server. It's written in Stet, whose pages are experimental.

    stet run --watch    # serves the page at the address it prints, and needs Node 22.15 or later
    stet prove          # proves the claims
    stet test           # runs the tests, a few of which need Chromium
    stet release        # writes site/dist, to be served at the top of a site

## Drafting a term sheet

A first visit opens on the Balanced terms, in the year called Summer storm. Your firm is Alder Capital and the counterparty is Birch Trading, until you rename them at the foot of the form.

1. **Choose the terms.** Start from a preset, and drag a slider or type a figure. For this example, keep Balanced, type `2.5m` as Birch Trading's threshold, and press Enter.
2. **See the year.** The chart shades what's uncovered. Above it, "Most uncovered" falls from $4.29m to $3.77m, and "Calls" rises from 81 to 83.
3. **Follow one call.** Open All calls, and choose 27 Jan. The worked example says "Birch Trading delivers $1,100,000.", and shows why:

       Birch Trading owes                     $3,556,881.89
       Less its threshold that day            $2,500,000.00
       Collateral needed                      $1,056,881.89
       Less what its collateral counts for            $0.00
       Short by                               $1,056,881.89
       Reaches the minimum of                   $250,000.00
       Rounded up to a multiple of $50,000    $1,100,000.00
       Delivered                              $1,100,000.00
       Its collateral then counts for         $1,100,000.00
       Left uncovered                         $2,417,514.83

   Some of the delivery is in discounted bonds, so it would sell for $1,139,367.06. The rest of the debt is uncovered.
4. **Take the sheet away.** Clause 1.4 now reads "The threshold for Birch Trading is $2,500,000." The buttons above the sheet copy, download or print it with its example, whichever tabs are showing. "Copy link" gives you a link to the terms, to send to someone else.

To weigh one set of terms against another, press "Pin to compare" and then change something. The chart and the scores show the difference, and the Changes tab marks up the wording.

## What is proved, and what is only tested

The proofs cover the figures, and which clauses are picked for the sheet, under all choices and any market. They don't cover the English, or anything that's drawn. They assume that the code doesn't overflow or panic, which is only tested, with generated choices and the largest figures.

### Every call follows the chosen threshold, minimum and rounding exactly, in whole cents

These are proved:

- Each call is the one amount that fits that day's limits, debt and collateral. It counts each part that's on its way once, oldest first.
- Those limits are the chosen ones. A downgrade brings in just the chosen measures, and never loosens the terms.
- One firm owes at a time, and yours is called only if both firms give collateral.
- No call is under that day's minimum, and no return is for more than the collateral counts for. A firm within its threshold is never asked to deliver.
- No delivery is called for more than the chosen cap, from either firm, before or after a downgrade. One that's cut is the largest that the cap, the rounding and the minimum allow, which may be nothing. Given the same debt and collateral, any other call is just what it would be with no cap.
- What's cut isn't on its way, and isn't carried forward. The next valuation works out the difference afresh.
- The year starts with no collateral. Overnight, only an asset's price changes what it's worth, and it counts for that less its discount. Both drop any fraction of a cent.
- A call's parts add up to exactly its amount, and are shared and settled to the cent as [the rules for assets](#how-a-call-is-worked-out) say. Each asset's part of a return is within three cents of its exact proportion.
- Each part is on its way from its call until its asset's chosen time is up, whatever a downgrade does, and nothing else is. It then settles once, before that day's valuation unless its time is 0.
- If no price has moved since the year began, nothing lapses, and what's held and on its way comes to just what has been called. Prices do move in all three of the page's years, so part of a return can lapse there.
- If the sheet promises a transfer that day, nothing is ever on its way, and what the collateral counts for changes by exactly the call.

These are only tested:

- The dates are right: those that a schedule falls on, the one that a part is due on, and which of a call's parts is last.
- A whole year is unchanged by a cap that no call goes over.
- The sheet lists the assets in the order that they take their turns.

### The wording and the chart always reflect the same choices

These are proved:

- The clauses and the replayed year come from one set of terms. The clauses are just those that a table in rules/clauses.stet gives for those terms, with their figures.
- The year keeps to those clauses' thresholds, minimum, rounding, cap, schedule, times and downgrade measures. Its assets and discounts are just those in the clauses, which are the chosen ones.
- If there's no clause on what a discount is taken from, or on odd cents, the year has no need of it.
- The cap takes a whole delivery only if a clause warns of that, and nothing is delivered while the warning applies.
- The sums and counts behind the four scores take in every day, for both firms.

These are only tested:

- The English says what the year does, and leaves out no rule on settling or the cap that the year needs. A separate model reads only the sheet's words, and has to match the year, and each worked example's figures and dates, to the cent under generated choices. It refuses a sentence that it doesn't know, so whoever rewords one has to judge that the model still does what it says.
- The clauses come in reading order.
- What's covered, uncovered and tied up goes by market value, in the chart, the scores and the example, and the right part of it is shown as on its way.
- Each control sets its own choice.
- The chart and the phone's small chart draw the right sums for the right firm, and note a threshold that's beyond the axis.
- A worked example adds up, and the scores and the list of calls are shown faithfully.

### A clause that refers to a switched-off option never reaches the term sheet

It's proved that no such clause is picked, going by a table of the options that each clause refers to. That the English agrees with the table is only tested, by searching the sheet's words under all 32,768 mixes of switches.

### Everything else

The rest is only tested, including when the example mentions the cap, names, typing and clicking, scrolling by touch, saving and its notice, undo, pinning, links, setting terms aside, downloads, printing and the layout. The page has been tried only in Chromium, where touch was emulated.

## The fine points

### Entering the terms

- Sums go up to $1 billion, and discounts to 99%. A figure that's typed, saved or sent in a link has its range checked as it's read.
- A sum can be typed as `250,000.50`, `250k` or `1.5m`. It takes effect when you press Enter or leave the field. If you leave by a click, that's as the button comes up, just before the click takes effect.
- A sum without `k` or `m` is refused if it has more than two digits after its point, since `250.000` may mean $250 or $250,000. `1.500m` is $1,500,000. A sum or a discount with an exponent, such as `1e1`, is refused too.
- On a touch screen, a slider follows a finger only once that has plainly gone sideways. So a swipe that scrolls changes nothing, and nor does a tap on a slider.
- A firm's name is put on one line, with single spaces. If the two names match, apart from case and invisible characters, they're marked Party A and Party B.
- Time to settle and the cap are off in the presets, and in terms that were saved, set aside or linked before they existed.

### Reading the year

- There are three years, and the counterparty is downgraded in each. They have no holidays, interest or disputes.
- The chart is drawn in whole thousands of dollars, and the scores are rounded. The chart's scale goes by the debt and the collateral. A threshold that's beyond it is noted at that edge, followed by the lower one if a downgrade brings that in.
- Under the chart, each firm's calls have a row of their own, with deliveries up and returns down.
- For another day's example, click on the chart, step from call to call, or press Replay.
- All calls wraps long names so that the amounts stay in sight, and offers a CSV file.
- The pin is only on the screen, so nothing that's printed, copied or downloaded depends on it. Changes is a comparison and not the sheet, so it does show a removed clause, struck out.
- Changes reads from left to right, as the sheet does, whatever script the names are in. It marks a right-to-left name as a whole, and not word by word.

### Keeping and sharing terms

- The terms are kept in the browser, and a change can be undone. The year, the day, the pin and the undo history last until a reload.
- All tabs share one set of terms, so a link that's opened in one shows in the others too. To compare two sets, pin one, and then open the other in the same tab.
- Opening a link sets aside the terms that it replaces, and so does bringing those back. They're listed at the top of the form until you discard them. After a Discard, another is ignored for half a second, so a double click takes just one set.
- There are two limits to that. Links that open at the same moment can replace each other's terms without setting them aside. Terms that a preset replaces come back only by Undo, before a reload.
- If the saved terms can't be read, Balanced is shown with a notice, which isn't printed. It stays until you change the terms or dismiss it. The old text is then kept in the browser's storage as `choices.unread`, if there's room.

### How a call is worked out

- The minimum is tested both before and after rounding, and the sheet says so. With a minimum of $555,000, rounding down to $50,000 stops a call for $556,881.89.
- Leftover collateral comes back only as the minimum and rounding allow, even when nothing is owed. The worked example points out what's left over.
- A deeper discount calls for more of an asset, so it leaves less uncovered.
- The minimum, the rounding and the cap apply to what a whole call counts for. So a delivery's market value can be over the cap. With time to settle, what moves on one day can be under the minimum, off the rounding step or over the cap.

Each acceptable asset has a part in a call. These are the rules for assets:

- A delivery is all cash if it has to be. Otherwise it's shared equally, by what each asset counts for, and its odd cents go one each to the last assets on the sheet.
- A return is shared in proportion to what each counts for, in the sheet's order. Each asset gives its proportion of what's still to be returned, among itself and those after it, less any fraction of a cent.
- A discount is taken from all that's held of an asset. So a part changes what its holding counts for by exactly its sum, and the holding becomes the least that counts for the new total.
- If a holding has fallen to count for less than a part to be returned, all of it goes back, even a last cent that counts for nothing. The rest of that part lapses.

The worked example shows each discounted holding before and after it moves.

### Time to settle

Transfers settle the same day, unless "Allow time to settle" is on. Each acceptable asset then has a time of 0 to 5 whole business days, for both firms, and for deliveries and returns.

- A call is shared among the assets on its own day, and is counted and marked once, on that day. Each part is a fixed sum that it must count for. It settles after its asset's time, valuation day or not, at that later day's price, or straight after its call if the time is 0.
- At a valuation, each asset counts as it would if its parts on their way all settled then. Every step of the call goes by that.
- A downgrade changes calls from its day on. Earlier parts settle as they were called, even where only cash may now be delivered.
- Parts that are due after 31 December are still on their way at year's end.
- Only what's really held covers a debt. Stripes on the chart mark what's uncovered but on its way. That's the deliveries on their way that evening, by what they must count for, up to the amount uncovered. Returns on their way aren't taken off it.
- While the switch is on, All calls and its file give the date that a call's last part is due, and the file adds what was counted. The last part is the last that has a sum, so a delivery that's all cash settles in cash's time.
- Once any asset takes time, the worked example speaks of calls, and never says that nothing moves. It has a working for any firm with a part on its way. Returns on their way are negative, and it notes how much of them would lapse if they settled that day.

### The cap

Deliveries have no cap unless "Cap each delivery" is on, and returns never have one. The cap is at first $1,000,000, and can be as little as $0.01.

- A call is first worked out as if there were no cap. A delivery that would then be over it is cut down to fit. It's shared among the assets, and settles, like any other.
- A delivery that's cut becomes the largest multiple of the rounding step that's within the cap, whichever way transfers are rounded. With a step of $50,000, a cap of $1,020,000 cuts $1,300,000 to $1,000,000.
- If nothing within the cap reaches that day's minimum, or the cap is less than one step, the whole delivery is cut and no call is made. Such a cap is allowed, and the form, the sheet and the example each say what it does. A downgrade that drops the minimum lets deliveries through again, if a step fits.
- The worked example mentions the cap only on a day when it cuts a call. It then shows what would have been called, the cap and how much is cut. The chart, the scores, All calls and the CSV file go by what's really called.

### Which rules the sheet gives

The sheet gives a rule only where it can matter.

| The rule | The sheet gives it if |
|-|-|
| What a discount is taken from | There is a discount. |
| Where a return's odd cents go | There are several assets. |
| Where a delivery's odd cents go | There are several assets, and the rounding step doesn't divide equally among them. Under Strict it does. |
| Any rule on settling | An acceptable asset's time is over 0. |
| Parts that are due settle before the valuation | Valuations are daily, even if only after a downgrade, or they're weekly and a time is 5. |
| Parts on their way are counted | Valuations are daily, even if only after a downgrade, and a time is 2 or more. |
| The rest of a return lapses | Something other than cash takes time. Cash never falls in price. |
| A downgrade leaves earlier parts, or the cap, alone | There is a downgrade clause. |
| The cap applies to both firms | Both give collateral. |
| A delivery that's cut is shared like any other | There are several assets. |
| A delivery that's cut settles like any other | An asset takes time. |
| A delivery that's cut has to reach the minimum | The minimum would stop it. |

## The code

It's all in site/src. The .stet files at the top hold the page's state.

- **rules/** has the rules and their claims. promises.stet claims what the sheet promises of the year, and journeys.stet claims what becomes of each part of a call.
- **words/** turns the rules' answers into English. The sheet starts in sheet.stet, and the worked example in example.stet.
- **views/** draws them.
- **by_hand/** has the model that reads the sheet. It works the year in year.tests, and each example in example.tests. Like the spec functions `follows`, `is_true_of` and `refers_to`, it has to stay apart from the code that it checks.

A file's tests are beside it. The page's tests of a subject that spans several views are at the top: capping, settling, refusing, printing and scrolling. app.tests runs the example above, and helpers.tests has the helpers that several files use.

The page uses Stet's look, icons, tabs, toasts, tooltips, shortcuts, data table, diff view, relative times and undo. It leaves widgets/menus, since its selects have plain options, and the data table's toolbar, since four or five sortable columns need no search. The worked example is a list of steps in a fixed order, and the terms that are set aside are a short list of buttons, so neither is a data table. Nor are the example's lines for assets, which have to stay in columns on a phone, where a data table turns into cards or scrolls sideways. A slider has one knob, so it's the browser's own and not widgets/range_slider. Stet has no part for charts, so the chart is SVG.
