// What a helper needs in order to reach a farm and run it.
import calls { Edit }
import server/backend { Now, Tx, User }
import server/private_rows { Private }
import ../share/handover { Handover }
import ./access
import ./calendar
import ./state { FarmSecrets, State }

export query mine(user: User, db: State) -> Handover { access.own_handover(db, user) }

export mutation save(user: User, edit db: State, edit tx: Tx, change: Edit<Handover>) -> Handover {
  _ = access.own_farm(db, tx.user_id)
  handover = change.over(access.own_handover(db, user))
  db.handovers.put(tx.user_id, Private(tx.user_id, FarmSecrets { handover }))
  handover
}

// The partner's handover, or none unless this exchange is agreed and not yet over.
export query of_partner(user: User, db: State, now: Now, id: Text) -> Handover? {
  access.partner_handover(db, user, id, calendar.today(now))
}
