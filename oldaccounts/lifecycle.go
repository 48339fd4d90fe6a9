package oldaccounts

import "container/heap"

// The module turns each notice into a job for the record's start and one for its end. A job
// overwrites the account's status without looking at the person's other records, and the notice
// that arrived last always counts. That goes wrong when records overlap or come out of order.
// Those faults are what the comparison is there to show, so don't mend them here.

type Kind int

const (
	Engagement Kind = iota
	Suspension
	Hold
	Withdrawal
)

// A Notice's days are counted from any fixed day.
type Notice struct {
	Received       int
	Person, Record string
	Kind           Kind
	First          int
	Last           *int // nil if it has no end
	FullName       string
}

type Status int

const (
	Active Status = iota + 1
	Suspended
	Disabled
	Deleted
)

// A LogEntry records a change of an account's status.
type LogEntry struct {
	Day              int
	Person, Username string
	Status           Status
	Cause            string
}

type account struct {
	person, username string
	status           Status
	deleteOn         int // only if it's disabled
	onHold           bool
}

type recordKey struct{ person, record string }

type record struct {
	kind     Kind
	inForce  bool
	revision int // A job that was queued for an earlier revision does nothing.
}

type Module struct {
	Log []LogEntry

	retentionDays, waitingDays int
	today, tickets             int
	jobs                       jobQueue
	records                    map[recordKey]*record
	accounts                   map[string]*account
	inUse                      map[string]bool
	reservedThrough            map[string]int
}

func New(retentionDays, waitingDays int) *Module {
	return &Module{
		retentionDays:   retentionDays,
		waitingDays:     waitingDays,
		records:         map[recordKey]*record{},
		accounts:        map[string]*account{},
		inUse:           map[string]bool{},
		reservedThrough: map[string]int{},
	}
}

// Receive takes the next notice to arrive. A day's jobs run once all of its notices are in.
func (m *Module) Receive(n Notice) {
	m.RunThrough(n.Received - 1)

	key := recordKey{n.Person, n.Record}
	if m.records[key] == nil {
		m.records[key] = &record{}
	}
	r := m.records[key]
	r.revision++
	revision := r.revision
	queue := func(day int, run func()) {
		m.queue(max(day, n.Received), func() {
			if r.revision == revision {
				run()
			}
		})
	}

	if n.Kind == Withdrawal {
		if r.inForce {
			queue(n.Received, func() { m.end(r, n.Person, n.Record+" withdrawn") })
		}
		return
	}

	r.kind = n.Kind
	if r.inForce && n.First > n.Received {
		queue(n.Received, func() { m.end(r, n.Person, n.Record+" postponed") })
	}
	if n.Last == nil || *n.Last >= n.Received {
		queue(n.First, func() { m.start(r, n) })
	}
	if n.Last != nil {
		queue(*n.Last+1, func() { m.end(r, n.Person, n.Record+" ended") })
	}
}

// RunThrough runs every job that's due on or before the day.
func (m *Module) RunThrough(day int) {
	for len(m.jobs) > 0 && m.jobs[0].day <= day {
		next := heap.Pop(&m.jobs).(job)
		m.today = next.day
		next.run()
	}
}

func (m *Module) queue(day int, run func()) {
	m.tickets++
	heap.Push(&m.jobs, job{day, m.tickets, run})
}

func (m *Module) start(r *record, n Notice) {
	r.inForce = true
	a := m.accounts[n.Person]
	if a == nil && r.kind == Engagement {
		a = m.open(n.Person, n.FullName)
	}

	switch {
	case a == nil:
	case r.kind == Engagement:
		m.setStatus(a, Active, n.Record+" began")
	case r.kind == Suspension && a.status == Active:
		m.setStatus(a, Suspended, n.Record+" began")
	case r.kind == Hold:
		a.onHold = true
	}
}

func (m *Module) end(r *record, person, cause string) {
	r.inForce = false
	a := m.accounts[person]

	switch {
	case a == nil:
	case r.kind == Engagement && a.status != Disabled:
		m.setStatus(a, Disabled, cause)
		a.deleteOn = m.today + m.retentionDays
		m.queue(a.deleteOn, func() { m.deleteIfDue(a, "retention ran out") })
	case r.kind == Suspension:
		m.setStatus(a, Active, cause)
	case r.kind == Hold:
		a.onHold = false
		m.deleteIfDue(a, cause)
	}
}

func (m *Module) open(person, fullName string) *account {
	first := stem(fullName)
	for refused := 0; ; refused++ {
		username := numbered(first, refused)
		if m.inUse[username] {
			continue
		}
		if lastDay, wasUsed := m.reservedThrough[username]; !wasUsed || lastDay < m.today {
			m.inUse[username] = true
			m.accounts[person] = &account{person: person, username: username}
			return m.accounts[person]
		}
	}
}

func (m *Module) deleteIfDue(a *account, cause string) {
	if a.status != Disabled || a.onHold || m.today < a.deleteOn {
		return
	}
	m.setStatus(a, Deleted, cause)
	delete(m.accounts, a.person)
	delete(m.inUse, a.username)
	m.reservedThrough[a.username] = m.today + m.waitingDays
}

func (m *Module) setStatus(a *account, status Status, cause string) {
	if a.status != status {
		a.status = status
		m.Log = append(m.Log, LogEntry{m.today, a.person, a.username, status, cause})
	}
}
