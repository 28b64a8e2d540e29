// All that the page shows for one set of choices.
import ./choices { Choices, Switch }
import ./clauses { Clause, clauses_for, is_true_of, refers_to }
import ./market { Market }
import ./replay { Entry, obeys_all_year, replay }
import ./terms { Firm, Terms }

// The chart and the wording both come from one of these. No other file can make one or change one,
// so they can't reflect different choices.
pub type Preview {
  pub readonly terms: Terms,
  pub readonly market: Market,
  pub readonly clauses: List<Clause>,
  ours: List<Entry>,
  theirs: List<Entry>,
}
  claim every clause: Clause { @clauses.has(clause) == is_true_of(clause, @terms) }
  claim obeys_all_year(@ours, @terms, @market, :ours)
  claim obeys_all_year(@theirs, @terms, @market, :theirs)

pub fn Preview.new(choices: Choices, market: Market) -> Preview {
  claim result.terms == choices.terms() and result.market == market
  claim every clause in result.clauses {
    every switch: Switch { choices.is_on(switch) or not refers_to(clause, switch) }
  }

  terms = choices.terms()
  Preview {
    terms,
    market,
    clauses: clauses_for(terms),
    ours: replay(terms, market, :ours),
    theirs: replay(terms, market, :theirs),
  }
}

pub fn Preview.entries(self, firm: Firm) -> [Entry] {
  claim obeys_all_year(result, @terms, @market, firm)

  if firm == :ours { @ours } else { @theirs }
}
