// The Go side of old_module.stet. It only converts values to and from those of oldaccounts.
package main

import "joiners/oldaccounts"

func ProposeUsername(fullName string, refused Int) string {
	return oldaccounts.ProposeUsername(fullName, refused)
}

var statuses = map[oldaccounts.Status]Status{
	oldaccounts.Active:    StatusActive,
	oldaccounts.Suspended: StatusSuspended,
	oldaccounts.Disabled:  StatusRetained,
}

func Run(arrivals []Notice, policy Policy, lastDay Int) []Step {
	module := oldaccounts.New(policy.RetentionDays, policy.WaitingDays)
	for _, notice := range arrivals {
		if notice.Received <= lastDay {
			module.Receive(oldNotice(notice))
		}
	}
	module.RunThrough(lastDay)

	steps := make([]Step, len(module.Log))
	for i, entry := range module.Log {
		steps[i] = Step{Day: entry.Day, Person: entry.Person, Cause: entry.Cause}
		if entry.Status != oldaccounts.Deleted {
			steps[i].Standing = &Standing{Username: entry.Username, Status: statuses[entry.Status]}
		}
	}
	return steps
}

// The old module has no use for the day on which a notice was written.
func oldNotice(notice Notice) oldaccounts.Notice {
	old := oldaccounts.Notice{Received: notice.Received, Person: notice.Person, Record: notice.Record}
	var period Period
	switch content := notice.Content.(type) {
	case ContentEngagement:
		old.Kind, period, old.FullName = oldaccounts.Engagement, content.Period, content.FullName
	case ContentSuspension:
		old.Kind, period = oldaccounts.Suspension, content.Value
	case ContentHold:
		old.Kind, period = oldaccounts.Hold, content.Value
	case ContentWithdrawal:
		old.Kind = oldaccounts.Withdrawal
	default:
		panic("a kind of notice that the old module doesn't know")
	}
	old.First, old.Last = period.First, period.Last
	return old
}
