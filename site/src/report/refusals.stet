// Says why a worked day couldn't have gone as it was entered.
import ../happened { Impossible }
import ../rules/steps { Refusal }
import ../rules/yard { Yard }
import ./words

pub fn explain(impossible: Impossible, yard: Yard) -> Text {
  day = impossible.day
  name = match impossible.subject {
    :job(at) => words.job_names(day.jobs, yard)[at]
    :count(bay) => count_name(bay, yard)
    :pin => return "{day.day.label}'s pinned setup wouldn't have been fitted"
  }

  is_count = impossible.subject is :count(_)
  problem = match impossible.problem {
    :breaks(:overflow) if is_count => "is more than the bay holds"
    :breaks(:other_product) if is_count => "would be of another product"
    :breaks(refusal) => broken_rule(refusal)
    :other_setup => "would be on another setup"
    :other_product => "would be of another product"
    :was_pinned => "was pinned"
  }

  "{day.day.label}'s {name} {problem}"
}

pub fn count_name(bay: Size, yard: Yard) -> Text { "count of {words.bay_name(bay, yard)}" }

table broken_rule(refusal: Refusal) -> Str {
  :no_such_thing               => "would have no bay for one of its sizes"
  :week_is_over or :not_worked => "isn't on a worked day"
  :day_has_begun               => "would come after the machine's day had begun"
  :against_pin                 => "would go against the day's pin"
  :no_setup or :not_measured   => "would have no measured yield"
  :out_of_time                 => "wouldn't fit in the day's hours"
  :not_there                   => "would take more than was there"
  :other_product               => "would put two products in one bay"
  :overflow                    => "would overflow a bay"
  :order_not_open              => "isn't on one of the order's days"
  :wrong_product               => "would be of stone that the order doesn't take"
  :more_than_ordered           => "would be more than was ordered"
}
