// What the server saves, and how to look things up in it. Rows are held in memory, and each change
// is synced to a log on disk before the reply is sent.
import server/members
import server/private_rows { Private }
import server/saved_state
import server/store
import ../share/handover { Handover }
import ../share/periods { Day, Period }
import ../share/plans { Side, Visit }
import ../share/profile { Profile }
import ../share/schedules { Cut, Schedule }
import ../share/terms { Terms }
import ./calendar
import ./commitments
import ./exchange_rules
import ./fairness { are_negotiating }
import ./farm_rules
import ./guarantees {
  dry_periods_are_apart, every_visit_is_sound, farmers_take_turns, helpers_know_where_to_go,
  nobody_is_booked_twice, nobody_is_flooded, nobody_is_overruled, nobody_is_docked_alone,
  nobody_pays_twice, past_is_kept,
}
import ./roles { Role }
import ./thread_rules
import ./true_debts { difference, truly_owed }
import ./upgrades { ExchangeV1 }

// These two share this file's imports, since they add to `State`.
part state_debts, state_rules

// A form shows the message that follows each `where`.
pub type UserName = Text
  where not it.is_blank() and it.char_count() <= 100, "Enter a name of up to 100 characters."

pub type Reason = Text
  where not it.is_blank() and it.char_count() <= 500, "Give a reason of up to 500 characters."

pub type Review = waiting | approved | sent_back(Reason) | closed

// The dry periods are in order, and have at least a day between them.
pub data Farm { profile: Profile, dry_periods: List<Period> = [], review: Review = :waiting }

// The part of a farm that isn't in its listing.
pub data FarmSecrets { handover: Handover }

pub data Exchange { proposer_id: Text, partner_id: Text, terms: Terms }
  where proposer_id != partner_id

pub Exchange is store.Row {
  version = 2

  fn upgrade(take old: ExchangeV1) -> Exchange {
    Exchange {
      proposer_id: old.proposer_id,
      partner_id: old.partner_id,
      terms: old.terms.upgraded(),
    }
  }
}

pub fn Exchange.farmer(self, side: Side) -> Text {
  claim (side, result) == (Side.proposer, @proposer_id)
    or (side, result) == (Side.partner, @partner_id)

  if side is :proposer { @proposer_id } else { @partner_id }
}

pub fn Exchange.side_of(self, user_id: Str) -> Side? {
  claim every side: Side { (result == side) == (@farmer(side) == user_id) }

  if user_id == @proposer_id { :proposer } else if user_id == @partner_id { :partner } else { none }
}

pub data ExchangeIndexes { farmer: store.Index<Text> }

pub ExchangeIndexes is store.Indexes<Text, Exchange> {
  fn add_keys(edit self, _id: Text, exchange: Exchange) {
    @farmer.add(exchange.proposer_id)
    @farmer.add(exchange.partner_id)
  }
}

pub type Message = Text
  where not it.is_blank() and it.char_count() <= 2_000, "Write a message of up to 2,000 characters."

// What happened in a thread. `asked` is a proposal or a move, or with no dates, asks to call the
// exchange off. It's saved that way, so it doesn't have the cases of a `Change`.
pub type Event =
  | wrote(Message)
  | asked(Schedule?)
  | asked_to_cut(Cut, Schedule)
  | called_off_alone
  | cut_alone(Cut, Schedule)
  | accepted
  | declined
  | withdrew
  | asked_to_record(visit: Visit, missed: Size)

pub data Entry { by: Side, at: Moment, event: Event }

// How many requests and messages a farmer sent, on the last day that they sent any.
pub data DailyCount { day: Day, count: Size }

pub type State {
  // By user id. Show these to others, and not email addresses.
  pub names: store.Table<Text, UserName> = store.Table(),
  pub farms: store.Table<Text, Farm> = store.Table(),  // by its farmer's user id
  pub handovers: store.Table<Text, Private<FarmSecrets>> = store.Table(),  // by user id
  pub exchanges: store.Table<Text, Exchange, store.InMemory, ExchangeIndexes> = store.Table(),

  // By the ids of the exchange and of the entry. The exchange is the owner.
  pub threads: store.Table<(Text, Text), Private<Entry>> = store.Table(),
  pub daily_counts: store.Table<Text, DailyCount> = store.Table(),  // by user id

  // By the user id of a farmer who's disabled, an id that was made just then. Ids sort by time, so
  // the entries that follow it in a thread are the ones that they've missed.
  pub ids_at_disabling: store.Table<Text, Text> = store.Table(),
}

// Two tables are saved under the names that they first had.
pub State is store.Tables {
  daily_counts as "tallies"
  ids_at_disabling as "disabled_since"
}

pub fn State.approved_farm(self, id: Str) -> Farm? {
  claim (result is not none) == (@farms.row(id)?.review == :approved)

  farm = try @farms.get(id)
  if farm.review is :approved { farm } else { none }
}

// A farmer's exchanges with their ids, oldest first.
pub fn State.exchanges_of(self, farmer_id: Str) -> List<(Text, Exchange)> {
  @exchanges.all_with_key(it => it.farmer, farmer_id).to_list()
}

// Whether the farmer has no agreed visit in this period, leaving out one exchange.
pub fn State.is_free(self, farmer_id: Str, period: Period, apart_from: Str) -> Bool {
  claim result == every id: Text {
    if id != apart_from
        and @exchanges.row(id) is some(other)
        and other.side_of(farmer_id) is not none {
      other.terms.agreed_schedule()?.overlaps(period) != true
    }
  }

  @exchanges_of(farmer_id).all(((id, exchange)) => {
    id == apart_from or exchange.terms.agreed_schedule()?.overlaps(period) != true
  })
}

// The id of the proposal that two farmers haven't settled, if there is one.
pub fn State.open_proposal(self, farmer_id: Str, other_id: Str) -> Text? {
  claim (result is not none) == are_negotiating(self, farmer_id, other_id)

  for (id, exchange) in @exchanges_of(farmer_id) {
    if exchange.terms.status is :proposed and exchange.side_of(other_id) is not none { return id }
  }

  none
}

pub const database = saved_state.Database<State>.new()

// Users sign in with an email address that they've shown is theirs. Their session is in a cookie.
pub const store_options: saved_state.Options = saved_state.Options {
  members: members.Options {
    token_transport: :cookie,
    names: :confirmed_emails,
    // So that an admin who leaves can be removed by another. Any admin can then demote or disable
    // the rest.
    top_role: Role.admin.rank(),
  },
}
