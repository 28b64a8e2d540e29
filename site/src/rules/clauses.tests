import ./presets { Preset }

test "the clauses come once each, in reading order" {
  expect clauses_for(Preset.strict.choices().terms()) == [
    :both_give,
    :amount_owed,
    :need_in_full,
    :valuation(:daily),
    :transfers,
    :minimum(10_000_000),
    :rounding(Rounding { step: 1_000_000, direction: :protective }),
    :minimum_after_rounding,
    :accepts(Accepted { asset: :cash, discount: 0 }),
    :accepts(Accepted { asset: :government_bonds, discount: 200 }),
    :whole_holding,
    :fractions,
    :mix,
    :odd_return,
  ]
}
