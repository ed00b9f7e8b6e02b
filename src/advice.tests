import ./fixtures { attempt, day, flowering }
import ./pod { Status }

fn advice_with(pods: [Pod], pollen_months: Str = "Jan") -> Advice {
  advise(flowering(1, "Jan"), flowering(2, pollen_months), [], pods, day("2027-01-08"))
}

fn after(outcomes: [Status]) -> Advice {
  advice_with(List.filled_by(outcomes.size, at => attempt(at, 1, 2, outcomes[at])))
}

test after {
  []                                      => :suggested(_, 0)
  [:pollinated]                           => :pod_on_plant
  [:gave_seed, :swelling]                 => :pod_on_plant
  [:failed, :failed]                      => :suggested(_, 2)
  [:failed, :failed, :failed]             => :keeps_failing
  [:failed, :gave_seed, :failed, :failed] => :already_made
}

test "attempts at other crosses, including the reverse one, don't count" {
  pods = [attempt(1, 2, 1, :gave_seed), attempt(2, 1, 3, :swelling), attempt(3, 3, 2, :failed)]
  expect advice_with(pods) is :suggested(_, 0)
}

test "a cross with no pollen to hand isn't suggested" {
  expect advice_with([], "Feb") is :no_chance
}
