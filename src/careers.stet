// Invented careers. Their gaps suit the default policy, but don't depend on the one in use, so
// that two policies can be tried on the same notices.
import random
import ./notices { Content, Day, Id, Notice, Period }

pub type Story =
  | steady            // stays, with one suspension
  | leaver            // leaves, and the notice is late
  | converts          // becomes an employee before the contract runs out
  | late_end          // becomes an employee, and the contract's end is reported afterward
  | returns_soon      // comes back during retention
  | due_back          // is rehired during retention, but starts after it
  | returns_late      // comes back during the waiting period
  | no_show           // has the job withdrawn after its first day
  | overtaken         // has an offer withdrawn, and the withdrawal arrives first
  | side_job          // has a second job withdrawn
  | twice_suspended   // has two suspensions that overlap
  | renewed           // has the contract extended during a suspension
  | leaves_suspended  // leaves during a suspension
  | late_hold         // is put on hold after deletion, and then a namesake joins

const given_names: List<Text> = [
  "Amara", "Ben", "Chen", "Dagný", "Émile", "Farah", "Gus", "Hana", "Ivo", "Jo", "Kofi", "Lena",
  "Mateo", "Noor", "Olu", "Priya", "Rosa", "Sven", "Tomás", "Yuki",
]

const surnames: List<Text> = [
  "Abara", "Berg", "Costa", "Dubois", "Eze", "Fischer", "García", "Haddad", "Ito", "Jones", "Khan",
  "Lindqvist", "Müller", "Nguyen", "O'Brien", "Patel", "Quinn", "Rossi", "Smith", "Tanaka", "Usman",
  "Varga", "Wójcik", "Young",
]

const first_start: Day = 19_754  // 2024-02-01

// Tells each story in turn, with dates and names drawn from the seed. Returns the notices in order
// of arrival. A person's id names their story.
pub fn invent(count: Size, seed: Int) -> List<Notice> {
  digits = "{count}".size
  var rng = random.new(seed), arrivals = List<Notice>()
  for index in 0..count {
    story = Story.all[index % Story.all.size]
    given_name = given_names[rng.below(given_names.size)]
    var career = Career {
      person: "{(index + 1).zero_pad(digits)}-{story.name}",
      full_name: "{given_name} {surnames[rng.below(surnames.size)]}",
    }

    start = first_start + rng.below(730)
    career.tell(story, start, end: start + rng.between(120, 400), slip: rng.between(3, 30))
    arrivals.append(career.sent)
  }

  arrivals.sort_by(notice => notice.received)
  arrivals
}

type Career { person: Id, full_name: Text, sent: List<Notice> = [] }

fn Career.send(edit self, written: Day, record: Id, content: Content, delay: Int = 0) {
  @sent.push(Notice { received: written + delay, written, person: @person, record, content })
}

fn Career.job(self, first: Day, last: Day?) -> Content {
  :engagement(Period { first, last }, @full_name)
}

fn suspension(first: Day, last: Day) -> Content { :suspension(Period { first, last }) }

// The first engagement runs from `start` to `end`, and `slip` is the length of a delay or overlap.
fn Career.tell(edit self, story: Story, start: Day, end: Day, slip: Int) {
  offered = start - 14
  middle = start + 40
  match story {
    :steady => {
      @send(offered, "E1", @job(start, none))
      @send(middle, "S1", suspension(middle, middle + slip))
    }
    :leaver => {
      @send(offered, "E1", @job(start, none))
      @send(end, "E1", @job(start, end), delay: slip)
    }
    :converts => {
      @send(offered, "C1", @job(start, end))
      @send(middle, "E1", @job(end - slip, none))
    }
    :late_end => {
      @send(offered, "C1", @job(start, none))
      @send(middle, "E1", @job(end + 1, none))
      @send(end, "C1", @job(start, end), delay: slip)
    }
    :returns_soon => @return_after(start, end, rehired: end + slip, back: end + slip + 14)
    :due_back => @return_after(start, end, rehired: end + 60, back: end + 90 + slip)
    :returns_late => @return_after(start, end, rehired: end + 150, back: end + 150 + slip)
    :no_show => {
      @send(offered, "E1", @job(start, none))
      @send(start + slip, "E1", :withdrawal)
    }
    :overtaken => {
      @send(offered, "E1", @job(start, end), delay: slip)
      @send(offered + 1, "E1", :withdrawal)
    }
    :side_job => {
      @send(offered, "E1", @job(start, none))
      @send(middle, "C1", @job(middle, end))
      @send(middle + slip, "C1", :withdrawal)
    }
    :twice_suspended => {
      @send(offered, "E1", @job(start, none))
      @send(middle, "S1", suspension(middle, middle + 10))
      @send(middle + 5, "S2", suspension(middle + 5, middle + 10 + slip))
    }
    :renewed => {
      @send(offered, "C1", @job(start, end))
      @send(middle, "S1", suspension(middle, middle + 10 + slip))
      @send(middle + 10, "C1", @job(start, end + 365))
    }
    :leaves_suspended => {
      @send(offered, "E1", @job(start, end))
      @send(end - 10, "S1", suspension(end - 10, end + slip))
    }
    :late_hold => {
      @send(offered, "E1", @job(start, end))
      @send(end + 80, "H1", :hold(Period { first: end + 80, last: end + 800 }), delay: 15 + slip)

      var namesake = Career { person: "{@person}-namesake", full_name: @full_name }
      namesake.send(end + 300, "E1", @job(end + 300 + slip, none))
      @sent.append(namesake.sent)
    }
  }
}

fn Career.return_after(edit self, start: Day, end: Day, rehired: Day, back: Day) {
  @send(start - 14, "E1", @job(start, end))
  @send(rehired, "E2", @job(back, none))
}
