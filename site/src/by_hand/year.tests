// Works a whole year by hand, from the sheet's English and the market, and has to get the replay's
// figures to the cent.
import ../helpers { likely_choices }
import ../rules/choices { Choices }
import ../rules/market { Market, Story }
import ../rules/preview { Preview }
import ../rules/terms { Firm }
import ../words/sheet { Sheet }
import ./deal { Books }
import ./sheet_reader { elm_and_oak, read_sheet }

fn expect_year_as_worded(choices: Choices, market: Market, firm: Firm) {
  preview = Preview(choices, market)
  (name, sign) = if firm == :theirs { ("Oak", 1) } else { ("Elm", -1) }
  (usual, later) = read_sheet(Sheet(preview.clauses, elm_and_oak), name, market.downgrade_day)
  var books = Books { piles: usual.piles }
  for day, quote in market.quotes {
    for edit pile in books.piles {
      pile.worth =
        pile.worth * quote.prices[pile.asset] / market.quotes[max(0, day - 1)].prices[pile.asset]
    }

    deal = if day < market.downgrade_day { usual } else { later }
    owed = max(0, sign * quote.exposure)
    deal.settle_due(edit books, day)
    parts = if deal.values_on(day) { deal.call(edit books, day, owed) } else { [] }
    deal.settle_due(edit books, day)

    entry = preview.entries(firm)[day]
    expect (day, entry.transfer()) == (day, parts.sum(part => part.amount))
    expect entry.last_due().map(due => Int(due)) == parts.map(part => part.due).max()
    expect entry.after.map(it => (Int(it.holding.asset), Int(it.holding.worth)))
      == books.piles.map(pile => (pile.asset, pile.worth))
    expect entry.uncovered() == books.uncovered(owed) and entry.awaited() == books.awaited(owed)
  }
}

test "the year goes as the sheet's English says, under likely terms" (seed: Int, story: Story) {
  for firm in Firm.all {
    expect_year_as_worded(likely_choices(seed), story.market(), firm)
  }
}

test "the year goes as the sheet's English says, under extreme terms" (
  choices: Choices,
  story: Story,
) {
  for firm in Firm.all { expect_year_as_worded(choices, story.market(), firm) }
}
