import ../helpers { likely_choices }
import ./assets { Accepted, max_discount, percent }
import ./calls { Rounding }
import ./choices { Choices }
import ./market { Price, Quote, Story }
import ./money { max_amount }
import ./terms { Tightening }

fn plain_terms() -> Terms {
  Terms {
    is_two_way: true,
    our_threshold: 500,
    their_threshold: 1000,
    minimum: 200,
    rounding: Rounding { step: 100, direction: :protective },
    schedule: :daily,
    accepted: [Accepted { asset: :cash, discount: 0 }],
    on_downgrade: Tightening {
      threshold: none,
      drops_minimum: false,
      is_daily: false,
      is_cash_only: false,
    },
  }
}

fn quote(exposure: Int, share_price: Price = 100) -> Quote {
  Quote { exposure, prices: [100, 100, 100, share_price] }
}

// A week with a downgrade on its Wednesday.
fn week() -> Market {
  Market {
    quotes: [1450, 1650, 2020, 1310, -920].map(exposure => quote(exposure)),
    downgrade_day: 2,
  }
}

fn transfers(terms: Terms, firm: Firm) -> List<Int> {
  replay(terms, week(), firm).map(entry => entry.transfer())
}

test "collateral follows the debt, and changes sides with it" {
  expect transfers(plain_terms(), :theirs) == [500, 0, 600, -700, -400]
  expect transfers(plain_terms(), :ours) == [0, 0, 0, 0, 500]
  uncovered = replay(plain_terms(), week(), :theirs).map(entry => Int(entry.uncovered()))
  expect uncovered == [950, 1150, 920, 910, 0]
}

test "under one-way terms, only the counterparty delivers" {
  expect transfers(Terms { ..plain_terms(), is_two_way: false }, :ours) == [0, 0, 0, 0, 0]
}

test "a downgrade's measures start on its own day" {
  var terms = Terms { ..plain_terms(), schedule: :weekly(:monday) }
  expect transfers(terms, :theirs) == [500, 0, 0, 0, 0]
  terms.on_downgrade.is_daily = true
  terms.on_downgrade.threshold = 0
  expect transfers(terms, :theirs) == [500, 0, 1600, -700, -1400]
}

test "a fall in the collateral's price brings a call, though the debt is unchanged" {
  terms = Terms { ..plain_terms(), accepted: [Accepted { asset: :shares, discount: 20 * percent }] }
  market = Market { quotes: [quote(1800), quote(1800, share_price: 50)], downgrade_day: 9 }
  entries = replay(terms, market, :theirs)
  expect entries.map(entry => entry.transfer()) == [800, 400]

  // Shares that count for 800 would sell for 1000.
  expect entries[0].uncovered() == 800
}

test "any choices can be replayed, and only acceptable assets move" (
  choices: Choices,
  story: Story,
  firm: Firm,
) {
  for entry in replay(choices.terms(), story.market(), firm) {
    for at, position in entry.after {
      holding = position.holding
      expect choices.is_on(:accept(holding.asset))
      expect holding.discount == choices.discount(holding.asset)
      if entry.duties.is_cash_only and holding.asset != :cash {
        expect holding.worth <= entry.before[at].holding.worth
      }
    }
  }
}

test "the largest step at the deepest discount doesn't overflow" (story: Story, firm: Firm) {
  terms = Terms {
    ..plain_terms(),
    rounding: Rounding { step: max_amount, direction: :protective },
    accepted: [Accepted { asset: :shares, discount: max_discount }],
    times: [each(0, 1, 5); 4],
  }

  moved = replay(terms, story.market(), firm).map(entry => entry.transfer())
  expect moved.has(max_amount) and moved.all(cents => cents == 0 or cents.abs() == max_amount)
}

fn worths(entries: [Entry]) -> List<Int> { entries.map(entry => Int(entry.cover())) }

test "parts on their way count toward calls, and cover nothing until they settle" {
  entries = replay(Terms { ..plain_terms(), times: [2; 4] }, week(), :theirs)
  expect entries.map(entry => entry.transfer()) == [500, 0, 600, -700, -400]
  expect worths(entries) == [0, 0, 500, 500, 1100]
  expect entries.map(entry => Int(entry.awaited())) == [500, 500, 600, 600, 0]
  expect entries[4].after[0].on_its_way
    == [Part { amount: -700, called: 3, due: 5 }, Part { amount: -400, called: 4, due: 6 }]
}

test "a part settles at its later day's price, valuation day or not" {
  terms = Terms {
    ..plain_terms(),
    schedule: :weekly(:monday),
    accepted: [
      Accepted { asset: :cash, discount: 0 },
      Accepted { asset: :shares, discount: 20 * percent },
    ],
    times: [0, 0, 0, 2],
  }

  quotes = [100, 80, 50, 100].map(price => quote(1800, share_price: price))
  entries = replay(terms, Market { quotes, downgrade_day: 9 }, :theirs)
  expect worths(entries) == [400, 400, 900, 1400]
  expect entries.map(entry => entry.last_due()) == [2, none, none, none]
}

test "a return that would lapse takes nothing from a delivery that comes after it" {
  terms = Terms {
    ..plain_terms(),
    accepted: [Accepted { asset: :shares, discount: 0 }],
    times: [3; 4],
  }

  quotes = [1800, 1800, 1800, 0, 1500].map(exposure => quote(exposure))
    + List.filled(3, quote(1500, share_price: 50))
  entries = replay(terms, Market { quotes, downgrade_day: 9 }, :theirs)
  expect entries.map(entry => entry.transfer()) == [800, 0, 0, -800, 500, 0, 0, 0]
  expect entries[5].counted.sum(value_of) == 500
  expect worths(entries) == [0, 0, 0, 800, 800, 400, 0, 500]
}

test "with every time at 0, the year is the one with no times" (
  choices: Choices,
  story: Story,
  firm: Firm,
) {
  (terms, market) = (choices.terms(), story.market())
  expect replay(Terms { ..terms, times: [0; 4] }, market, firm)
    == replay(Terms { ..terms, times: none }, market, firm)
}

test "what's cut isn't carried forward, and the cap holds for both firms and after a downgrade" {
  var terms = Terms { ..plain_terms(), cap: 300 }
  terms.on_downgrade.threshold = 800
  expect transfers(terms, :theirs) == [300, 300, 300, -300, -600]
  expect transfers(terms, :ours) == [0, 0, 0, 0, 300]
}

test "what's cut isn't on its way" {
  entries = replay(Terms { ..plain_terms(), cap: 300, times: [2; 4] }, week(), :theirs)
  expect entries.map(entry => entry.transfer()) == [300, 300, 300, -500, -400]
  expect entries.map(entry => Int(entry.awaited())) == [300, 600, 600, 300, 0]
}

test "the cap goes by what the whole call counts for, and not by its market value" {
  accepted: List<Accepted> = [
    Accepted { asset: :cash, discount: 0 },
    Accepted { asset: :shares, discount: 50 * percent },
  ]

  first = replay(Terms { ..plain_terms(), accepted, cap: 400 }, week(), :theirs)[0]
  expect first.parts.map(part => part.amount) == [200, 200] and first.cover() == 600
}

test "with a cap that no call goes over, the year is the one with no cap" (
  seed: Int,
  story: Story,
  firm: Firm,
) {
  (terms, market) = (Terms { ..likely_choices(seed).terms(), cap: none }, story.market())
  free = replay(terms, market, firm)
  largest = max(1, free.map(entry => entry.transfer()).max() else 0)
  for day, entry in replay(Terms { ..terms, cap: largest }, market, firm) {
    expect Entry { ..entry, duties: free[day].duties } == free[day]
  }
}
