import server/scenarios { Checkpoint, checkpoint, last_as_reply, wait }
import ./fixtures { plan_of, proposed, say_yes, summer_farmer, winter_farmer }
import ./main { play }
import ./threads

with scenarios

fn mails_to(name: Str, since: Checkpoint) -> Int {
  wait(20s)
  since.outgoing_calls("MAIL {name}@example.com").size
}

fn last_mail_to(name: Str, since: Checkpoint) -> Text {
  wait(20s)
  last_as_reply(since.outgoing_calls("MAIL {name}@example.com")).body
}

test "a farmer is mailed a link when their farm is reviewed, and when their partner acts" {
  play(() => {
    start = checkpoint()
    (ann, bo) = (winter_farmer("ann"), summer_farmer("bo"))
    expect last_mail_to("ann", start).contains("https://app.example/farm")

    since = checkpoint()
    expect proposed(ann, bo, plan_of("09-01", "09-07")) fails _
    id = proposed(ann, bo)
    expect mails_to("bo", since) == 1 and mails_to("ann", since) == 0
    expect last_mail_to("bo", since).contains("https://app.example/exchanges/{id}")
    say_yes(bo, id)
    expect mails_to("bo", since) == 1 and mails_to("ann", since) == 1
  })
}

test "a run of messages sends one email" {
  play(() => {
    (ann, bo) = (winter_farmer("ann"), summer_farmer("bo"))
    id = proposed(ann, bo)
    wait(20s)
    since = checkpoint()
    for message in ["Hello", "Is there a bed?"] { bo.send(Server.threads.write(id, message)) }
    expect mails_to("ann", since) == 1
    wait(1h)
    bo.send(Server.threads.write(id, "Or a barn?"))
    expect mails_to("ann", since) == 2
  })
}
