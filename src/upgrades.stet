// Rows as earlier releases saved them. The store converts each one as it reads it, so these types
// mustn't change.
import server/store
import ../share/plans { Side }
import ../share/schedules { Missed, Schedule }
import ../share/terms { Change, MissedCount, Request, Status, Terms }

pub data ExchangeV1 { proposer_id: Text, partner_id: Text, terms: TermsV1 }
  where proposer_id != partner_id

pub ExchangeV1 is store.Row

pub data TermsV1 {
  status: Status,
  plan: Schedule,
  request: RequestV1? = none,
  missed: Missed = Missed {},
}

// It didn't say what kind it was. With `missed`, it was a count, and otherwise it was for whatever
// would leave `plan`.
pub data RequestV1 { by: Side, plan: Schedule?, missed: MissedCount? = none }

pub fn TermsV1.upgraded(self) -> Terms {
  standing = Terms { status: @status, schedule: @plan, missed: @missed }
  asked = @request else return standing
  change: Change = if asked.missed is some(count) {
    :record(count)
  } else {
    standing.change_to(asked.plan)
  }

  Terms { ..standing, request: Request { by: asked.by, change } }
}
