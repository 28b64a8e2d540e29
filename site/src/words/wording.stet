// The words of each clause. A clause that comes to mention another option has to say so in
// `refers_to`, in rules/clauses.stet.
import ../rules/assets { Accepted, Asset, percent }
import ../rules/calendar { Schedule, Time }
import ../rules/calls { Rounding }
import ../rules/choices { Names }
import ../rules/clauses { Clause }
import ./figures { dollars, percentage }
import ./firms { name_of }

// What a section of the sheet is about.
pub table Topic | title: Str {
  need          | "Who gives collateral, and how much"
  transfers     | "When it moves"
  assets        | "What can be given"
  settling      | "Time to settle"
  downgrade     | "After a credit downgrade"
}

pub fn topic_of(clause: Clause) -> Topic {
  match clause {
    :both_give | :one_gives | :amount_owed => :need
    :threshold(_, _) | :need_above_threshold | :need_in_full => :need
    :valuation(_) | :settles_that_day | :settles_later | :minimum(_) => :transfers
    :rounding(_) | :to_the_cent | :minimum_after_rounding => :transfers
    :cap(_) | :cap_for_both | :cut_to_cap | :cut_to_multiple(_) | :no_multiple_fits => :transfers
    :cut_under_minimum | :cut_is_shared | :cut_settles | :cut_is_dropped => :transfers
    :accepts(_) | :whole_holding | :fractions | :mix | :odd_delivery | :odd_return => :assets
    :fixed_parts | :time(_, _) | :due_parts_first | :counted_parts | :lapse => :settling
    :downgrade | :lower_threshold(_) | :no_minimum | :daily_valuation | :cash_only => :downgrade
    :earlier_parts | :earlier_assets | :cap_stays => :downgrade
  }
}

pub fn wording(clause: Clause, names: Names) -> Text {
  (us, them) = (name_of(:ours, names), name_of(:theirs, names))
  match clause {
    :both_give => "Each firm gives collateral to the other, as security for what it owes."
    :one_gives => "{them} gives collateral to {us}, as security for what it owes. {us} gives none."
    :amount_owed =>
      "What a firm owes is the net sum that it would pay if all their trades ended that day."
    :need_above_threshold =>
      "The collateral needed from a firm is what it owes above its threshold."
    :need_in_full => "The collateral needed is the whole of what is owed, from the first cent."
    :threshold(firm, amount) => "The threshold for {name_of(firm, names)} is {dollars(amount)}."
    :valuation(schedule) => "The trades and the collateral are valued {when(schedule)}."
    :settles_that_day => "If a firm's collateral then counts for less than is needed, it delivers the difference that day. If it counts for more, the difference is returned that day."
    :settles_later => "If a firm's collateral then counts for less than is needed, a delivery of the difference is called. If it counts for more, a return of the difference is called."
    :minimum(amount) =>
      "The minimum transfer is {dollars(amount)}. Nothing moves for a smaller difference."
    :rounding(rounding) => rounding_wording(rounding)
    :to_the_cent => "Each transfer is made to the exact cent."
    :minimum_after_rounding =>
      "A transfer has to reach the minimum both before and after it is rounded."
    :cap(cap) => "The cap on each delivery is {dollars(cap)}. It goes by what the whole delivery counts for, and not by its market value. Returns have no cap."
    :cap_for_both => "The cap applies to both firms."
    :cut_to_cap => "A delivery that would be over the cap is cut down to the cap."
    :cut_to_multiple(step) => "A delivery that would be over the cap once it is rounded is cut down by as little as it can be, to the largest multiple of {dollars(step)} that is within the cap."
    :no_multiple_fits => "The cap is less than one such multiple, so nothing can be delivered."
    :cut_under_minimum => "A delivery that is cut still has to reach the minimum. None can under this cap, so nothing is delivered while the minimum applies."
    :cut_is_shared => "A delivery that is cut is then shared among the assets like any other."
    :cut_settles => "A delivery that is cut settles like any other. What is cut from it does not count as being on its way."
    :cut_is_dropped => "What is cut from a delivery is not carried forward. The next valuation works out the difference afresh."
    :accepts(accepted) => asset_wording(accepted)
    :whole_holding => "A discount is taken from all that is held of an asset, and not from each transfer. When an asset moves, its holding becomes the least, in whole cents, that counts for the new total."
    :fractions => "Where a discount leaves a fraction of a cent, the fraction does not count."
    :mix => "A delivery is shared equally among these assets, by what they count for. A return is taken from them in proportion to what each counts for."
    :odd_delivery =>
      "If a delivery does not divide equally, the odd cents go one each to the assets named last."
    :odd_return => "A return is worked out asset by asset, in the order above. Each gives its proportion, among itself and those after it, of what is still to be returned, less any fraction of a cent. The last gives the rest."
    :fixed_parts => "Each asset's part of a delivery or a return is fixed on the day of the call, as a sum that it must count for. It settles after that asset's time, valuation day or not, at the price on the day that it settles."
    :time(asset, time) => time_wording(asset, time)
    :due_parts_first => "Parts that are due on a valuation day settle before the valuation."
    :counted_parts => "At a valuation, each asset counts as it would if its parts that are on their way all settled then, oldest first. The difference and every later step of the call, including the most that can be returned, go by that in place of what is held."
    :lapse => "If a holding has fallen to count for less than a part that is to be returned from it, all of the holding goes back, and the rest of that part lapses."
    :downgrade => "If {them} is rated below investment grade, this section overrides the others from that day, for the collateral that {them} gives."
    :lower_threshold(amount) => "Its threshold falls to {dollars(amount)}."
    :no_minimum => "The minimum transfer no longer applies."
    :daily_valuation => "What it owes and its collateral are valued every business day."
    :cash_only => "New deliveries have to be in cash. What it has already given still counts."
    :earlier_parts => "This section changes only the calls that are made from that day on. Earlier parts settle as they were called."
    :earlier_assets => "A delivery that was called before that day is not a new one, so its parts settle even if they are not in cash."
    :cap_stays => "The cap on each delivery still applies."
  }
}

pub fn when(schedule: Schedule) -> Text {
  match schedule {
    :daily => "every business day"
    :weekly(weekday) => "every {weekday.label}"
    :monthly => "on the last business day of each month"
  }
}

fn rounding_wording(rounding: Rounding) -> Text {
  step = dollars(rounding.step)
  match rounding.direction {
    :protective =>
      "Deliveries are rounded up, and returns are rounded down, to a multiple of {step}."
    :down => "Deliveries and returns are both rounded down to a multiple of {step}."
    :nearest => "Each transfer is rounded to the nearest multiple of {step}, and a half goes up. A return is rounded down if it would otherwise be more than is held."
  }
}

fn asset_wording(accepted: Accepted) -> Text {
  (label, discount) = (accepted.asset.label, accepted.discount)
  if discount == 0 { return "{label} may be given, and will count in full." }
  counted = percentage(100 * percent - discount)
  "{label} may be given at a discount of {percentage(discount)}, and will count for {counted} of market value."
}

fn time_wording(asset: Asset, time: Time) -> Text {
  if time == 0 {
    return "{asset.label} will settle on the day of the call, straight after it."
  }

  "{asset.label} will settle {time.with_noun("business day", "business days")} after the call."
}
