// earlier_store/ is the data folder of a scene that commit 0b78931 played, less its log's padding.
// On July 12, Ann and Bo had five exchanges there, and she had a request open on each.
import test_tabs { css }
import server/scenarios { TestClient, kill, move_clock, start, write_file }
import ./exchanges
import ./fixtures { day, play, signed_in }

with scenarios, test_tabs

const log: [u8] = embed "earlier_store/state.0"
const spare_log: [u8] = embed "earlier_store/state.1"
const log_end: [u8] = embed "earlier_store/state.end"
const repeats_key: [u8] = embed "earlier_store/state.repeats"

// Restarts the server on that data, on July 13, and signs Bo in.
fn bo_on_earlier_data() -> TestClient {
  kill()
  write_file("data/state.0", log)
  write_file("data/state.1", spare_log)
  write_file("data/state.end", log_end)
  write_file("data/state.repeats", repeats_key)
  move_clock(24h * (day("07-13") - day("03-01")))
  start([])
  signed_in("bo")
}

// `thread` has the entries that follow the proposal, and `outcome` is shown once it's accepted.
data Saved { headline: Text, thread: List<Text>, replaced: List<Text> = [], outcome: List<Text> }

// Oldest first.
const saved: List<Saved> = [
  Saved {
    headline: "ann asks to record missed milkings",
    thread: ["Request accepted", "Asked to record 4 missed milkings for Jul 1 – Jul 3, 2027"],
    outcome: ["Under way", "Jul 1 – Jul 3, 2027", "4 milkings missed", "Nov 1 – Nov 2, 2027"],
  },
  Saved {
    headline: "ann asks to cut a visit short",
    thread: [
      "Request accepted",
      "Asked to drop a visit Resulting dates: Jul 10 – Jul 16, 2027",
      "Asked to cut a visit short Resulting dates: Jul 10 – Jul 13, 2027 and Nov 8 – Nov 10, 2027",
    ],
    replaced: ["Asked to drop a visit Resulting dates: Jul 10 – Jul 16, 2027"],
    outcome: ["Under way", "Jul 10 – Jul 13, 2027", "Nov 8 – Nov 10, 2027"],
  },
  Saved {
    headline: "ann asks to change the dates",
    thread: [
      "Request accepted",
      "Dates proposed: Aug 2 – Aug 6, 2027 and Dec 1 – Dec 3, 2027",
      "Just a day later.",
    ],
    outcome: ["Agreed", "Aug 2 – Aug 6, 2027", "Dec 1 – Dec 3, 2027"],
  },
  Saved {
    headline: "ann asks to call this exchange off",
    thread: ["Request accepted", "Asked to call the exchange off"],
    outcome: ["Called off", "Aug 10 – Aug 16, 2027", "Dec 6 – Dec 10, 2027"],
  },
  Saved {
    headline: "ann proposes these dates",
    thread: [],
    outcome: ["Agreed", "Aug 20 – Aug 22, 2027", "Dec 20 – Dec 21, 2027"],
  },
]

test "each kind of request that an earlier release saved is shown, and can be accepted" {
  play(() => {
    bo = bo_on_earlier_data()
    ids = bo.send(Server.exchanges.mine()).map(it => it.id)
    expect ids.size == saved.size
    for i, expected in saved {
      tab = bo.open_tab("/exchanges/{ids[i]}")
      expect tab.texts(css(".request h2")) == [expected.headline]
      expect tab.texts(css(".thread p"))[1..] == expected.thread
      expect tab.texts(css(".thread .replaced p")) == expected.replaced
      tab.click("Accept")
      expect tab.count(css(".request")) == 0
      expect tab.texts(css(".badge, .dates strong, .dates .missed")) == expected.outcome
      tab.close()
    }

    // The next start reads rows of both releases.
    accepted = bo.send(Server.exchanges.mine())
    kill()
    start([])
    expect bo.send(Server.exchanges.mine()) == accepted
  })
}
