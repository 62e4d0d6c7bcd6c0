// Compares the server with a plain model of debts, written from the rules in NOTES.md. It starts
// after the drop. Ann can milk for Bo from November 1, and he for her all through October.
import calls { CallError }
import server/scenarios { TestClient, move_clock }
import ../share/periods { Period }
import ../share/plans { Payback, Side, Visit }
import ./exchanges
import ./fixtures {
  add_dry, after_the_drop, ask_to_miss, day, give_up, owes, play, proposed_payback, say_yes,
  seen_by, signed_in, terms_of,
}

type Few = Int where 0 <= it <= 5
type Count = Int where 0 <= it <= 15

type Step =
  | propose(by_ann: Bool, at_bos: Bool, start: Few, more_days: Few, is_answered: Bool)
  | answer
  | miss(which: Few, milkings: Count)
  | give_up(which: Few)
  | wait_for(which: Few, days_in: Few)

type Steps = List<Step> where it.size <= 14

data Stay { id: Text, by_ann: Bool, at_bos: Bool, first: Int, last: Int, missed: Int = 0 }

fn Stay.per_day(self) -> Int {
  if @at_bos { 3 } else { 2 }
}

fn Stay.milkings(self) -> Int { (@last - @first + 1) * @per_day() }

fn Stay.host(self) -> Side {
  if @by_ann == @at_bos { :partner } else { :proposer }
}

data Model { today: Int, agreed: List<Stay>, proposal: Stay? = none }

fn Model.ann_owes(self) -> Int {
  @agreed.sum(it => (it.milkings() - it.missed) * (if it.at_bos { -1 } else { 1 }))
}

fn Model.allows(self, stay: Stay) -> Bool {
  debt = if stay.at_bos { @ann_owes() } else { -@ann_owes() }
  var closest = 0
  for days in 1..100 {
    if (days * stay.per_day() - debt).abs() < (closest * stay.per_day() - debt).abs() {
      closest = days
    }
  }

  stay.last - stay.first < closest
    and stay.first > @today
    and @agreed.all(other => other.last < stay.first or stay.last < other.first)
}

fn is_taken(call: fn() fails CallError) -> Bool {
  call() catch e {
    expect e.kind is :invalid
    return false
  }

  true
}

fn Model.answer(edit self, ann: TestClient, bo: TestClient) {
  stay = @proposal.take() else return
  asked = if stay.by_ann { bo } else { ann }
  expect is_taken(() => say_yes(asked, stay.id)) == @allows(stay)
  if @allows(stay) {
    @agreed.push(stay)
  } else {
    asked.send(Server.exchanges.decline(stay.id, seen_by(asked, stay.id)))
  }
}

fn Model.take_step(edit self, step: Step, ann: TestClient, bo: TestClient) {
  match step {
    :propose(by_ann, at_bos, start, more_days, is_answered) => {
      first = day(if at_bos { "11-01" } else { "10-01" }) + 4 * start
      var stay = Stay { id: "", by_ann, at_bos, first, last: first + more_days }
      visit = Visit { period: Period { first, last: stay.last }, milkings_per_day: stay.per_day() }
      (proposer, asked) = if by_ann { (copy ann, copy bo) } else { (copy bo, copy ann) }
      is_allowed = @proposal is none and @allows(stay)
      payback = Payback { host: stay.host(), visit }
      expect is_taken(() => { stay.id = proposed_payback(proposer, asked, payback) }) == is_allowed
      if is_allowed { @proposal = stay }
      if is_answered { @answer(ann, bo) }
    }
    :answer => @answer(ann, bo)
    :miss(which, milkings) => {
      edit stay = @agreed[which % @agreed.size]
      is_allowed = stay.last < @today and milkings <= stay.milkings() and milkings != stay.missed
      expect is_taken(() => ask_to_miss(ann, stay.id, milkings, host: stay.host())) == is_allowed
      if is_allowed {
        say_yes(bo, stay.id)
        stay.missed = milkings
      }
    }
    :give_up(which) => {
      at = which % @agreed.size
      stay = copy @agreed[at]
      if stay.last <= @today { return }
      wanted = terms_of(bo, stay.id).schedule.after(:end_on(stay.host(), @today))
      bo.send(Server.exchanges.ask(stay.id, seen_by(bo, stay.id), wanted))
      say_yes(ann, stay.id)
      if stay.first <= @today { @agreed[at].last = @today } else { _ = @agreed.remove(at) }
    }
    :wait_for(which, days_in) => {
      later = max(@today, @agreed[which % @agreed.size].first + days_in)
      move_clock(24h * (later - @today))
      @today = later
    }
  }
}

fn compare(steps: [Step]) {
  play(() => {
    (_, bo, id) = after_the_drop()
    add_dry(bo, "10-01", "10-31")
    july = Stay { id, by_ann: true, at_bos: false, first: day("07-10"), last: day("07-16") }
    var model = Model { today: day("09-01"), agreed: [july] }
    var farmers = (signed_in("ann"), bo)
    for step in steps {
      model.take_step(step, farmers.0, farmers.1)
      if step is :wait_for(_, _) { farmers = (signed_in("ann"), signed_in("bo")) }
      expect owes(farmers.0, farmers.1) == model.ann_owes()
    }
  })
}

test "debts, paybacks and missed milkings agree with a plain model" (steps: Steps) with scenarios {
  set_time_limit(5m)
  compare(steps)
}

test "they agree while a debt goes back and forth" with scenarios {
  compare([
    :propose(true, true, 0, 4, true),
    :miss(0, 6),
    :propose(true, true, 3, 0, true),
    :propose(false, false, 1, 3, true),
    :propose(false, false, 1, 2, false),
    :miss(0, 4),
    :answer,
    :propose(true, false, 1, 1, true),
    :wait_for(2, 0),
    :give_up(2),
    :wait_for(1, 5),
    :miss(1, 15),
    :propose(false, true, 3, 3, true),
    :give_up(3),
  ])
}
