// test/french.sh checks the refusals that the build lists. It doesn't list all of those that Stet's
// server words by itself, so these tests provoke them, and look each one up in the catalog.
import calls { CallErrorKind, ExportCall, RefusalBody }
import json
import tasks
import server/scenarios { TestClient, anonymous, set_disk_fault }
import ./account
import ./fixtures { invited, joined, play, signed_in, without_french }
import ./overview
import ./people
import ./reset
import ./reviews

// The sentences that the page would look up. For any other reply, it uses a kind's usual words.
fn refusals<T: Owned>(caller: TestClient, call: ExportCall<T>, at_once: Int = 1) -> List<Text> {
  tasks.map_index(at_once, _ => caller.post_call(call)).filter_map(reply => {
    refusal = json.decode<RefusalBody>(reply.body) catch _ { return none }
    some(refusal.template?.sentence else refusal.message)
  })
}

test "each kind of refusal has French for its usual words" {
  expect without_french(CallErrorKind.all.map(kind => Text(kind.usual_message()))) == Set()
}

test "whoever tries whatever on an account is refused in French" with scenarios {
  play(() => {
    (farmer, adviser, admin) = (joined("ann"), invited("bo", :adviser).0, signed_in("admin"))
    admin.send(Server.people.invite("cy", "cy@example.com", :adviser))
    everyone = admin.send(Server.people.list())
    addresses = everyone.map(it => it.email) + ["", "cy", "a".repeat(9_000), "a".repeat(3_000_000)]
    var said = List<Text>()
    for caller in [anonymous(), farmer, adviser, admin] {
      said += refusals(caller, Server.reviews.all()) + refusals(caller, Server.overview.exchanges())
      for address in addresses {
        said += refusals(caller, Server.people.invite("di", address, :farmer))
        said += refusals(caller, Server.account.join("di", address, "a-password", "0000"))
        said += refusals(caller, Server.account.sign_in(address, "wrong"))
        said += refusals(caller, Server.reset.send_link(address))
      }

      for id in everyone.map(it => it.id) + ["gone"] {
        said += refusals(caller, Server.people.set_role(id, :farmer))
        said += refusals(caller, Server.people.set_disabled(id, false))
        said += refusals(caller, Server.people.withdraw(id))
      }
    }

    expect Set.of(said).size >= 10 and without_french(said) == Set()
  })
}

test "so is someone who tries too often, or whose change can't be saved" with scenarios {
  play(() => {
    (ann, admin) = (joined("ann"), signed_in("admin"))
    var said =
      refusals(anonymous(), Server.account.sign_in("ann@example.com", "wrong"), at_once: 30)
    for password in ["short", "password", "ann@example.com", "a".repeat(4_000)] {
      said += refusals(ann, Server.account.change_password("a-password", password))
    }

    set_disk_fault(each(:full, :error))
    for name in ["bo", "cy"] {
      said += refusals(admin, Server.people.invite(name, "{name}@example.com", :farmer))
    }

    set_disk_fault(:ok)
    expect Set.of(said).size >= 4 and without_french(said) == Set()
  })
}
