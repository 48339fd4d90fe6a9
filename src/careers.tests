import ./accounts { Policy }
import ./comparison { Effect }

// What first goes wrong for the person under the old module.
table first_effect(story: Story) -> Effect? {
  :steady or :leaver or :returns_soon or :no_show => none
  :converts or :late_end or :side_job             => :locked_out
  :due_back                                       => :account_missing
  :returns_late                                   => :other_name
  :overtaken or :leaves_suspended                 => :left_open
  :twice_suspended or :renewed                    => :suspension_missed
  :late_hold                                      => :name_reused
}

test "each story shows what it's meant to, whatever its dates" (seed: Int) {
  arrivals = invent(Story.all.size, seed)
  for index, story in Story.all {
    // Alone, so that two people who happen to share a name don't affect each other.
    career = arrivals.filter(notice => notice.person.starts_with("{(index + 1).zero_pad(2)}-"))
    compared = comparison.compare(career, Policy { retention_days: 90, waiting_days: 180 })
    expect compared.differences.first()?.effect() == first_effect(story)
  }
}

test "a seed always gives the same careers" {
  expect invent(20, 1) == invent(20, 1) and invent(20, 1) != invent(20, 2)
  expect invent(0, 1).is_empty()
}
