test "in each year both firms owe at times, cash holds still, and shares fall" (story: Story) {
  quotes = story.market().quotes
  expect quotes.size == days_in_year
  for firm in Firm.all {
    expect quotes.any(quote => quote.owed_by(firm) > 1000 * thousand)
  }

  expect quotes.all(quote => quote.price(:cash) == 100_000)
  expect quotes[story.downgrade_day + 5].price(:shares) < 80_000
}

test "the sudden shock trebles the debt in a week, as its summary says" {
  quotes = Story.shock.market().quotes
  expect quotes[197].exposure / quotes[192].exposure == 3
}
