import ./presets { Preset, all_switches }

test "the clauses come once each, in reading order, under Strict" {
  expect clauses_for(Preset.strict.choices().terms()) == [
    :both_give,
    :amount_owed,
    :need_in_full,
    :valuation(:daily),
    :settles_that_day,
    :minimum(10_000_000),
    :rounding(Rounding { step: 1_000_000, direction: :protective }),
    :minimum_after_rounding,
    :accepts(Accepted { asset: :cash, discount: 0 }),
    :accepts(Accepted { asset: :government_bonds, discount: 200 }),
    :whole_holding,
    :fractions,
    :mix,
    :odd_return,
  ]
}

test "the clauses come once each, in reading order, with every option on" {
  choices = Choices {
    ..Preset.balanced.choices(),
    switched_on: Set.of(all_switches()),
    cap: 20_000_000,
  }

  expect clauses_for(choices.terms()) == [
    :both_give,
    :amount_owed,
    :need_above_threshold,
    :threshold(:theirs, 300_000_000),
    :threshold(:ours, 200_000_000),
    :valuation(:weekly(:wednesday)),
    :settles_later,
    :minimum(25_000_000),
    :rounding(Rounding { step: 5_000_000, direction: :protective }),
    :minimum_after_rounding,
    :cap(20_000_000),
    :cap_for_both,
    :cut_to_multiple(5_000_000),
    :cut_under_minimum,
    :cut_is_shared,
    :cut_settles,
    :cut_is_dropped,
    :accepts(Accepted { asset: :cash, discount: 0 }),
    :accepts(Accepted { asset: :government_bonds, discount: 200 }),
    :accepts(Accepted { asset: :corporate_bonds, discount: 800 }),
    :accepts(Accepted { asset: :shares, discount: 1500 }),
    :whole_holding,
    :fractions,
    :mix,
    :odd_return,
    :fixed_parts,
    :time(:cash, 1),
    :time(:government_bonds, 1),
    :time(:corporate_bonds, 2),
    :time(:shares, 2),
    :due_parts_first,
    :counted_parts,
    :lapse,
    :downgrade,
    :lower_threshold(50_000_000),
    :no_minimum,
    :daily_valuation,
    :cash_only,
    :earlier_parts,
    :earlier_assets,
    :cap_stays,
  ]
}

fn with_times(preset: Preset, times: [Time; 4]) -> Terms {
  Terms { ..preset.choices().terms(), times }
}

// Which of the rules on settling a sheet gives, apart from those that it gives for any wait.
fn further_rules(terms: Terms) -> List<Clause> {
  clauses_for(terms).filter(clause => {
    clause is :due_parts_first | :counted_parts | :lapse | :earlier_parts | :earlier_assets
  })
}

test "each rule on settling is given only where it can matter" {
  expect further_rules(with_times(:strict, [1, 0, 5, 5])) == [:due_parts_first]
  expect further_rules(with_times(:strict, [1, 1, 5, 5])) == [:due_parts_first, :lapse]
  expect further_rules(with_times(:strict, [2, 0, 0, 0])) == [:due_parts_first, :counted_parts]
  expect further_rules(with_times(:relaxed, [5; 4])) == [:lapse]
  expect further_rules(with_times(:balanced, [1, 1, 2, 2]))
    == [:due_parts_first, :counted_parts, :lapse, :earlier_parts]

  var weekly = with_times(:balanced, [4, 0, 0, 0])
  weekly.on_downgrade.is_daily = false
  weekly.on_downgrade.is_cash_only = true
  expect further_rules(weekly) == [:earlier_parts]
  weekly.times = [0, 5, 0, 0]
  expect further_rules(weekly) == [:due_parts_first, :lapse, :earlier_parts, :earlier_assets]
}

test "if no acceptable asset takes any time, the clauses are those with no times" {
  expect clauses_for(with_times(:strict, [0, 0, 2, 2]))
    == clauses_for(Preset.strict.choices().terms())
}
