package oldaccounts

import "cmp"

// A job is something to do on a given day.
type job struct {
	day    int
	ticket int // Jobs of one day run in the order that they were queued.
	run    func()
}

// jobQueue is a heap for container/heap, with the next job first.
type jobQueue []job

func (q jobQueue) Len() int      { return len(q) }
func (q jobQueue) Swap(i, j int) { q[i], q[j] = q[j], q[i] }
func (q *jobQueue) Push(x any)   { *q = append(*q, x.(job)) }

func (q jobQueue) Less(i, j int) bool {
	return cmp.Or(cmp.Compare(q[i].day, q[j].day), cmp.Compare(q[i].ticket, q[j].ticket)) < 0
}

func (q *jobQueue) Pop() any {
	last := (*q)[len(*q)-1]
	*q = (*q)[:len(*q)-1]
	return last
}
