import server/scenarios { Checkpoint, checkpoint, last_as_reply, set_peer, wait }
import ./fixtures {
  agreed, ann_and_bo, ann_and_bo_on, ask_for, day, get_approved, get_sent_back, give_up, kept,
  period, plan_of, play, proposed, say_yes, set_account, signed_in, signed_in_on, summer_farmer,
  summer_plan_of, terms_of, usual_exchange, winter_farmer,
}
import ./threads

with scenarios

fn mails_to(name: Str, since: Checkpoint) -> Int {
  wait(20s)
  since.outgoing_calls("MAIL {name}@example.com").size
}

fn last_mail_to(name: Str, since: Checkpoint) -> Text {
  wait(20s)
  last_as_reply(since.outgoing_calls("MAIL {name}@example.com")).body
}

test "a farmer is mailed a link when their farm is reviewed, and when their partner acts" {
  play(() => {
    start = checkpoint()
    (ann, bo) = ann_and_bo()
    expect last_mail_to("ann", start).contains("https://app.example/farm")

    since = checkpoint()
    expect proposed(ann, bo, plan_of("09-01", "09-07")) fails _
    id = proposed(ann, bo)
    expect mails_to("bo", since) == 1 and mails_to("ann", since) == 0
    expect last_mail_to("bo", since).contains("https://app.example/exchanges/{id}")
    say_yes(bo, id)
    expect mails_to("bo", since) == 1 and mails_to("ann", since) == 1
  })
}

test "a run of messages sends one email" {
  play(() => {
    (ann, bo) = ann_and_bo()
    id = proposed(ann, bo)
    wait(20s)
    since = checkpoint()
    for message in ["Hello", "Is there a bed?"] { bo.send(Server.threads.write(id, message)) }
    expect mails_to("ann", since) == 1
    wait(1h)
    bo.send(Server.threads.write(id, "Or a barn?"))
    expect mails_to("ann", since) == 2
  })
}

test "when a farm is closed or sent back, just those who count on it get one link each" {
  (is_disabled, today) = (each(true, false), each("06-01", "07-12", "11-12", "11-13"))
  play(() => {
    bo = summer_farmer("bo")
    (ann, cy, di, eve) =
      (winter_farmer("ann"), winter_farmer("cy"), winter_farmer("di"), winter_farmer("eve"))
    id = agreed(ann, bo)
    _ = agreed(ann, bo, plan_of("07-01", "07-02", "11-01"))
    _ = agreed(bo, cy, summer_plan_of("12-01", "12-02", "08-01"))
    _ = proposed(di, bo, plan_of("08-20", "08-22", "12-20"))
    called_off = agreed(eve, bo, plan_of("08-20", "08-22", "12-20"))
    ask_for(eve, called_off, none)
    say_yes(bo, called_off)
    wait(20s)

    (_, bo_today) = ann_and_bo_on(today)
    since = checkpoint()
    if is_disabled {
      // Only the first of these changes anything for his partners.
      for next in [true, true, false] { set_account("bo", next) }
    } else {
      get_sent_back(bo_today, "Your tank is broken.")
      get_approved(bo_today)
    }

    expect ["ann", "cy", "di", "eve"].map(name => mails_to(name, since))
      == [if today == "11-13" { 0 } else { 1 }, 1, 0, 0]
    if today != "11-13" {
      expect last_mail_to("ann", since).contains("https://app.example/exchanges/{id}")
    }

    expect not last_mail_to("cy", since).contains("tank")
  })
}

// ## A farmer who's enabled again

test "a farmer who's enabled again gets one link to the exchange that was called off meanwhile" {
  play(() => {
    (_, _, id) = usual_exchange()
    wait(20s)
    (ann, since) = (signed_in_on("ann", "06-01"), checkpoint())
    set_account("bo", is_disabled: true)
    give_up(ann, id, none)
    expect mails_to("bo", since) == 0

    set_account("bo", is_disabled: false)
    expect mails_to("bo", since) == 1
    expect last_mail_to("bo", since).lines() == [
      "Vous avez des nouvelles d'une autre ferme.",
      "You have news from another farm.",
      "",
      "https://app.example/exchanges/{id}",
    ]

    for is_disabled in [true, false] { set_account("bo", is_disabled) }
    expect mails_to("bo", since) == 1
  })
}

test "two cuts of one exchange send him one email" {
  play(() => {
    (_, _, id) = usual_exchange()
    wait(20s)
    (ann, since) = (signed_in_on("ann", "07-12"), checkpoint())
    set_account("bo", is_disabled: true)
    give_up(ann, id, kept(period("07-10", "07-12"), period("11-08", "11-09")))
    give_up(ann, id, kept(period("07-10", "07-12"), none))
    expect mails_to("bo", since) == 0
    set_account("bo", is_disabled: false)
    expect mails_to("bo", since) == 1
  })
}

type Which = Int where 0 <= it <= 2
type Step = disable | enable | give_up(Which) | write(Which) | pause
type Steps = List<Step> where it.size <= 12

// Bo starts disabled, on July 12. He has three exchanges that can lose days, and two that already
// have: one by agreement, and one that he called off alone himself.
fn compare(steps: [Step], is_relay_down: Bool) {
  play(() => {
    (ann, bo, cy) = (winter_farmer("ann"), summer_farmer("bo"), winter_farmer("cy"))
    ids = [
      agreed(ann, bo),
      agreed(ann, bo, plan_of("08-01", "08-03", "12-01")),
      agreed(bo, cy, summer_plan_of("12-10", "12-11", "08-10")),
    ]
    by_agreement = agreed(cy, bo, plan_of("08-20", "08-22", "12-20"))
    ask_for(cy, by_agreement, none)
    say_yes(bo, by_agreement)
    by_himself = agreed(winter_farmer("di"), bo, plan_of("08-20", "08-22", "12-20"))
    set_account("di", is_disabled: true)
    give_up(bo, by_himself, none)
    wait(20s)

    partners = [signed_in_on("ann", "07-12"), signed_in("ann"), signed_in("cy")]
    since = checkpoint()
    if is_relay_down { set_peer("smtp", :down, optional: true) }
    set_account("bo", is_disabled: true)
    var is_disabled = true, lost = Set<Text>(), due = List<Text>()
    for step in steps {
      match step {
        :disable | :enable => {
          is_disabled = step is :disable
          set_account("bo", is_disabled)
          if not is_disabled {
            for id in replace(edit lost, Set()) { due.push("https://app.example/exchanges/{id}") }
          }
        }
        :give_up(which) if is_disabled => {
          terms = terms_of(partners[which], ids[which])
          last = terms.schedule.at_proposer?.period.last else 0
          if terms.status is not :agreed or last == day("07-12") { continue }
          wanted = if which == 0 {
            terms.schedule.after(:end_on(:proposer, last - 1))
          } else {
            none
          }

          give_up(partners[which], ids[which], wanted)
          lost.add(ids[which])
        }
        :write(which) if is_disabled =>
          partners[which].send(Server.threads.write(ids[which], "Hello?"))
        :pause => wait(20s)
        else => {}
      }
    }

    set_peer("smtp", :ok, optional: true)
    wait(if is_relay_down { 1h } else { 20s })
    links = since.outgoing_calls("MAIL bo@example.com").map(mail => Text(mail.body.lines()[3]))
    expect links.sorted() == due.sorted()
  })
}

test "each enabling sends one link for each exchange that lost days meanwhile, and no others" (
  steps: Steps,
  is_relay_down: Bool,
) {
  set_time_limit(5m)
  compare(steps + [Step.enable], is_relay_down)
}

test "that holds if he's disabled again and again, even before the mail has gone" {
  compare(
    [
      :give_up(0), :write(1), :give_up(0), :disable, :give_up(2), :enable, :enable,
      :disable, :pause, :write(2), :enable,
      :disable, :give_up(0), :give_up(1), :enable, :disable,
    ],
    each(false, true),
  )
}
