// What an adviser sees of the exchanges, which is their farms, dates and status.
import server/backend { Staff }
import ../share/terms { Terms }
import ./access
import ./state { State }

pub data ListedExchange { id: Text, proposer: Text, partner: Text, terms: Terms }

// Newest first.
export query exchanges(staff: Staff, db: State) -> List<ListedExchange> {
  db.exchanges.all().reversed().to_list().map(((id, exchange)) => ListedExchange {
    id,
    proposer: access.any_farm(db, staff, exchange.proposer_id).profile.name,
    partner: access.any_farm(db, staff, exchange.partner_id).profile.name,
    terms: exchange.terms,
  })
}
