// A farmer's first screen.
import test_tabs { BrowserTab, css }
import server/scenarios { wait }
import ./fixtures {
  Language, add_dry, agreed, ann_and_bo, ann_and_bo_on, approved_farmer, ask_for, ask_to_miss,
  get_sent_back, joined, plan_of, play, proposed, registered, say_yes, signed_in, summer_farmer,
  summer_profile, usual_exchange, winter_farmer,
}

with scenarios

fn farms_under(tab: BrowserTab, title: Str) -> List<Text> {
  tab.texts(css("section[aria-label=\"{title}\"] h3"))
}

test "a newcomer is shown their next step, and an adviser the farms" with test_tabs {
  play(() => {
    expect joined("ann").open_tab("/").texts(css("ol a")) == ["Describe my farm"]
    expect registered("bo").open_tab("/").texts(css("ol a"))
      == ["Add a dry period", "Waiting for approval"]
    expect summer_farmer("cy").open_tab("/").texts(css("ol a")) == ["Find a partner"]
    expect signed_in("admin").open_tab("/").address() == "/farms"
  })
}

test "after an exchange, only the steps that are left show, below what awaits an answer"
    with test_tabs {
  language = each(Language.en, Language.fr)
  play(() => {
    _ = approved_farmer("cy", summer_profile("cy"), "06-01", "07-12")
    (_, _, id) = usual_exchange()
    (ann, bo) = ann_and_bo_on("11-20")
    ask_to_miss(ann, id, 2)

    tab = language.open(bo, "/")
    tab.resize(390, 800)
    expect tab.texts(css("main h2, ol h3"))[..2] == [
      language.pick("Waiting for your answer", "En attente de votre réponse"),
      language.pick("Say when your herd rests", "Indiquez vos dates de tarissement"),
    ]
    expect tab.count(css("ol li")) == 1
    expect language.open(signed_in("cy"), "/").count(css("ol li")) == 4

    get_sent_back(bo)
    wait(2s)
    expect tab.texts(css("ol .mark")) == ["2", "3"]
  })
}

test "exchanges are grouped, and only the agreed ones are counted and drawn" with test_tabs {
  play(() => {
    (ann, bo, cy, di) =
      (winter_farmer("ann"), summer_farmer("bo"), summer_farmer("cy"), summer_farmer("di"))
    _ = agreed(ann, cy, plan_of("08-01", "08-04", "12-01"))  // 8 milkings for 9
    _ = agreed(ann, bo)                                      // 14 for 15
    spare = plan_of("08-20", "08-22", "12-20")
    called_off = agreed(ann, di, spare)
    ask_for(di, called_off, none)
    say_yes(ann, called_off)
    _ = proposed(ann, bo, spare)
    ask_for(cy, proposed(ann, cy, spare), plan_of("08-20", "08-22", "12-25"))

    tab = ann.open_tab("/")
    expect tab.texts(css(".stats dd")) == ["11", "22", "24", "2"]
      and tab.is_visible("Extra milkings you give")
    expect tab.count(css(".bar.vacation")) == 2 and tab.count(css("ol")) == 0
    expect farms_under(tab, "Waiting for your answer") == ["Ferme cy"]
    expect farms_under(tab, "Agreed exchanges") == ["Ferme bo", "Ferme cy"]
    expect farms_under(tab, "Your proposals") == ["Ferme bo"]
    expect farms_under(tab, "Earlier exchanges") == ["Ferme di"]

    bos = bo.open_tab("/")
    expect bos.texts(css(".stats dd")) == ["5", "15", "14", "1"]
      and bos.is_visible("Extra milkings you get")
    expect bos.attribute(css(".bar.relief"), "aria-label")
      == "You milk for them · Jul 10 – Jul 16, 2027"
    expect bos.attribute(css(".bar.vacation"), "aria-label")
      == "Your vacation · Nov 8 – Nov 12, 2027"
  })
}

test "days off count down, and an exchange is completed after its last visit" with test_tabs {
  play(() => {
    (ann, bo) = ann_and_bo()
    add_dry(ann, "03-02", "03-03")
    add_dry(bo, "03-04", "03-31")
    id = agreed(ann, bo, plan_of("03-04", "03-06", "03-02"))
    wait(24h * 5)
    on_last_day = ann.open_tab("/")
    expect on_last_day.texts(css(".stats dd")) == ["1", "6", "6", "0"]
    on_last_day.close()

    wait(24h)
    tab = ann.open_tab("/")
    expect tab.texts(css(".stats dd")) == ["0", "6", "6", "0"]
    expect farms_under(tab, "Earlier exchanges") == ["Ferme bo"] and tab.is_visible("Completed")
    expect ask_for(ann, id, plan_of()) fails e and e.message == "This exchange is over."
  })
}
