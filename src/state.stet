// What the server saves, and the rules that it follows. Rows are held in memory, and each change is
// synced to a log on disk before the reply is sent.
import server/members
import server/private_rows { Private }
import server/saved_state
import server/store
import ../share/handover { Handover }
import ../share/periods { Day, Period }
import ../share/plans { Side, Visit }
import ../share/profile { Profile }
import ../share/schedules { Cut, Schedule }
import ../share/terms { Terms }
import ./calendar
import ./commitments
import ./exchange_rules
import ./fairness { are_negotiating }
import ./farm_rules
import ./guarantees {
  dry_periods_are_apart, every_visit_is_sound, farmers_take_turns, helpers_know_where_to_go,
  nobody_is_booked_twice, nobody_is_flooded, nobody_is_overruled, nobody_is_docked_alone,
  nobody_pays_twice, past_is_kept,
}
import ./roles { Role }
import ./thread_rules
import ./true_debts { difference, truly_owed }
import ./upgrades { ExchangeV1 }

// A form shows the message that follows each `where`.
pub type UserName = Text
  where not it.is_blank() and it.char_count() <= 100, "Enter a name of up to 100 characters."

pub type Reason = Text
  where not it.is_blank() and it.char_count() <= 500, "Give a reason of up to 500 characters."

pub type Review = waiting | approved | sent_back(Reason) | closed

// The dry periods are in order, and have at least a day between them.
pub data Farm { profile: Profile, dry_periods: List<Period> = [], review: Review = :waiting }

// The part of a farm that isn't in its listing.
pub data FarmSecrets { handover: Handover }

pub data Exchange { proposer_id: Text, partner_id: Text, terms: Terms }
  where proposer_id != partner_id

pub Exchange is store.Row {
  version = 2

  fn upgrade(take old: ExchangeV1) -> Exchange {
    Exchange {
      proposer_id: old.proposer_id,
      partner_id: old.partner_id,
      terms: old.terms.upgraded(),
    }
  }
}

pub fn Exchange.farmer(self, side: Side) -> Text {
  claim (side, result) == (Side.proposer, @proposer_id)
    or (side, result) == (Side.partner, @partner_id)

  if side is :proposer { @proposer_id } else { @partner_id }
}

pub fn Exchange.side_of(self, user_id: Str) -> Side? {
  claim every side: Side { (result == side) == (@farmer(side) == user_id) }

  if user_id == @proposer_id { :proposer } else if user_id == @partner_id { :partner } else { none }
}

// What this exchange adds to one farmer's debt to another, which is nothing unless it's theirs.
pub fn Exchange.owed_to(self, farmer_id: Str, by: Str, today: Day) -> Int {
  claim result == difference(self, farmer_id, by, today)

  side = @side_of(farmer_id) else return 0
  if @farmer(side.other()) == by { @terms.owed_to(side, today) } else { 0 }
}

pub data ExchangeIndexes { farmer: store.Index<Text> }

pub ExchangeIndexes is store.Indexes<Text, Exchange> {
  fn add_keys(edit self, _id: Text, exchange: Exchange) {
    @farmer.add(exchange.proposer_id)
    @farmer.add(exchange.partner_id)
  }
}

pub type Message = Text
  where not it.is_blank() and it.char_count() <= 2_000, "Write a message of up to 2,000 characters."

// What happened in a thread. `asked` is a proposal or a move, or with no dates, asks to call the
// exchange off. It's saved that way, so it doesn't have the cases of a `Change`.
pub type Event =
  | wrote(Message)
  | asked(Schedule?)
  | asked_to_cut(Cut, Schedule)
  | called_off_alone
  | cut_alone(Cut, Schedule)
  | accepted
  | declined
  | withdrew
  | asked_to_record(visit: Visit, missed: Size)

pub data Entry { by: Side, at: Moment, event: Event }

// How many requests and messages a farmer sent, on the last day that they sent any.
pub data DailyCount { day: Day, count: Size }

pub type State {
  // By user id. Show these to others, and not email addresses.
  pub names: store.Table<Text, UserName> = store.Table(),
  pub farms: store.Table<Text, Farm> = store.Table(),  // by its farmer's user id
  pub handovers: store.Table<Text, Private<FarmSecrets>> = store.Table(),  // by user id
  pub exchanges: store.Table<Text, Exchange, store.InMemory, ExchangeIndexes> = store.Table(),

  // By the ids of the exchange and of the entry. The exchange is the owner.
  pub threads: store.Table<(Text, Text), Private<Entry>> = store.Table(),
  pub daily_counts: store.Table<Text, DailyCount> = store.Table(),  // by user id

  // By the user id of a farmer who's disabled, an id that was made just then. Ids sort by time, so
  // the entries that follow it in a thread are the ones that they've missed.
  pub ids_at_disabling: store.Table<Text, Text> = store.Table(),
}

// Two tables are saved under the names that they first had.
pub State is store.Tables {
  daily_counts as "tallies"
  ids_at_disabling as "disabled_since"
}

pub fn State.approved_farm(self, id: Str) -> Farm? {
  claim (result is not none) == (@farms.row(id)?.review == :approved)

  farm = try @farms.get(id)
  if farm.review is :approved { farm } else { none }
}

// A farmer's exchanges with their ids, oldest first.
pub fn State.exchanges_of(self, farmer_id: Str) -> List<(Text, Exchange)> {
  @exchanges.all_with_key(it => it.farmer, farmer_id).to_list()
}

// Whether the farmer has no agreed visit in this period, leaving out one exchange.
pub fn State.is_free(self, farmer_id: Str, period: Period, apart_from: Str) -> Bool {
  claim result == every id: Text {
    if id != apart_from
        and @exchanges.row(id) is some(other)
        and other.side_of(farmer_id) is not none {
      other.terms.agreed_schedule()?.overlaps(period) != true
    }
  }

  @exchanges_of(farmer_id).all(((id, exchange)) => {
    id == apart_from or exchange.terms.agreed_schedule()?.overlaps(period) != true
  })
}

// The id of the proposal that two farmers haven't settled, if there is one.
pub fn State.open_proposal(self, farmer_id: Str, other_id: Str) -> Text? {
  claim (result is not none) == are_negotiating(self, farmer_id, other_id)

  for (id, exchange) in @exchanges_of(farmer_id) {
    if exchange.terms.status is :proposed and exchange.side_of(other_id) is not none { return id }
  }

  none
}

// How many milkings a farmer is owed by another. It's negative if they're the one who owes. A debt
// is never saved, since it changes as days pass.
pub fn State.owed_to(self, farmer_id: Str, by: Str, today: Day) -> Int {
  claim result == truly_owed(self, farmer_id, by, today)

  counted = @counted_exchanges(farmer_id, today)
  counted.sum(((_, exchange)) => exchange.owed_to(farmer_id, by, today))
}

// A farmer's exchanges that count toward a debt. Each takes up a day of theirs, so there are few,
// however many proposals they've had.
pub fn State.counted_exchanges(self, farmer_id: Str, today: Day) -> List<(Text, Exchange)> {
  claim every id: Text {
    result.sum(row => difference(row.1, farmer_id, id, today))
      == truly_owed(self, farmer_id, id, today)
  }

  own = @exchanges_of(farmer_id)
  prove true_debts.has_no_id_twice(own) and true_debts.has_no_id_twice(@exchanges.entries())
  prove every row in own {
    any other in @exchanges.entries() { identical(other, row) }
  }

  prove every row in @exchanges.entries() {
    row.1.side_of(farmer_id) is none or any other in own { identical(other, row) }
  }

  prove every id: Text {
    own.sum(row => difference(row.1, farmer_id, id, today))
      == truly_owed(self, farmer_id, id, today)
  } by {
    true_debts.adds_up_alike(
      own,
      @exchanges.entries(),
      row => difference(row.1, farmer_id, id, today),
    )
  }

  own.filter(((_, exchange)) => exchange.terms.counts_toward_debt(today))
}

pub const database = saved_state.Database<State>.new()

// Users sign in with an email address that they've shown is theirs. Their session is in a cookie.
pub const store_options: saved_state.Options = saved_state.Options {
  members: members.Options {
    token_transport: :cookie,
    names: :confirmed_emails,
    // So that an admin who leaves can be removed by another. Any admin can then demote or disable
    // the rest.
    top_role: Role.admin.rank(),
  },
}

pub State is saved_state.Stored {
  keeps_members = true
  keeps_jobs = true
  staff_role = Role.adviser.rank()  // The lowest rank for an export that takes `Staff`.

  // This runs after every change, whichever mutation, job or sign-up made it. If a rule is broken,
  // nothing is saved. To add a rule, copy one of these, and test it in state.tests.
  fn rules(before: State, after: State, edit tx: saved_state.Tx) {
    // A new table won't compile until it's listed here. Give it a rule, or write `name: _`.
    State { names, farms, handovers, exchanges, threads, daily_counts: _, ids_at_disabling: _ } =
      after

    only_own_name = names.all_changes(before.names, (member_id, _, _) => member_id == tx.user_id)
    tx.guard_rule(
      "only an adviser can set someone else's name",
      only_own_name or tx.role >= Role.adviser.rank(),
    )

    farms_are_own = farms.all_changes(before.farms, (id, was, farm) => {
      farm_rules.only_its_farmer_edits(was, farm, is_own: id == tx.user_id)
    })

    kept_own = tx.keeps_rule("only its farmer can edit a farm", farms_are_own)
    proved require kept_own

    handovers_are_own = handovers.all_changes(before.handovers, (id, _, row) => {
      id == tx.user_id and (row is none or row?.owner == id)
    })

    kept_handovers = tx.keeps_rule("only its farmer can edit a handover", handovers_are_own)
    proved require kept_handovers

    is_adviser = tx.role >= Role.adviser.rank()
    advisers_review = farms.all_changes(before.farms, (id, was, farm) => {
      farm_rules.only_an_adviser_reviews(was, farm, id == tx.user_id, is_adviser)
        and farm_rules.approval_is_current(was, farm)
    })

    kept_reviews = tx.keeps_rule("only an adviser approves a farm", advisers_review)
    proved require kept_reviews

    both_agree = exchanges.all_changes(before.exchanges, (_, was, exchange) => {
      exchange_rules.has_consent(before, was, exchange, tx.user_id)
    })

    kept_consent = tx.keeps_rule("it takes both farmers to agree or move a visit", both_agree)
    proved require kept_consent

    both_count = exchanges.all_changes(before.exchanges, (_, was, exchange) => {
      exchange_rules.has_consent_to_miss(was, exchange, :proposer, tx.user_id)
        and exchange_rules.has_consent_to_miss(was, exchange, :partner, tx.user_id)
    })

    kept_counts = tx.keeps_rule("it takes both farmers to record missed milkings", both_count)
    proved require kept_counts

    today = calendar.today(tx.now)
    past_is_fixed = exchanges.all_changes(before.exchanges, (_, was, exchange) => {
      exchange_rules.leaves_past_alone(was, exchange, :proposer, today)
        and exchange_rules.leaves_past_alone(was, exchange, :partner, today)
    })

    kept_past = tx.keeps_rule("only days that are still to come can change", past_is_fixed)
    proved require kept_past

    only_real_misses = exchanges.all_changes(before.exchanges, (_, was, exchange) => {
      exchange_rules.could_be_missed(was, exchange, :proposer, today)
        and exchange_rules.could_be_missed(was, exchange, :partner, today)
    })

    kept_misses = tx.keeps_rule("only an ended visit's milkings are missed", only_real_misses)
    proved require kept_misses

    only_cuts_unbalance = exchanges.all_changes(before.exchanges, (_, was, exchange) => {
      exchange_rules.stays_in_balance(was, exchange, today)
    })

    kept_balance = tx.keeps_rule("only giving up days upsets the balance", only_cuts_unbalance)
    proved require kept_balance

    paybacks_are_owed = exchanges.all_changes(before.exchanges, (_, was, exchange) => {
      exchange_rules.is_owed(before, was, exchange, :proposer, today)
        and exchange_rules.is_owed(before, was, exchange, :partner, today)
    })

    kept_debts = tx.keeps_rule("a payback is only agreed for what's owed", paybacks_are_owed)
    proved require kept_debts

    stays_ended = exchanges.all_changes(before.exchanges, (_, was, exchange) => {
      exchange_rules.only_moves_on(was, exchange, today)
    })

    kept_ended = tx.keeps_rule("an exchange is never opened again", stays_ended)
    proved require kept_ended

    visits_suit = exchanges.all_changes(before.exchanges, (id, was, exchange) => {
      exchange_rules.can_be_kept(after, id, was, exchange, :proposer)
        and exchange_rules.can_be_kept(after, id, was, exchange, :partner)
    })

    kept_visits = tx.keeps_rule("a visit is only agreed if both farmers can keep it", visits_suit)
    proved require kept_visits

    edits_suit = farms.all_changes(before.farms, (id, was, farm) => {
      (was?.profile == farm?.profile and was?.dry_periods == farm?.dry_periods)
        or commitments.are_kept(after, id, today)
    })

    kept_edits = tx.keeps_rule("editing a farm doesn't spoil an agreed visit", edits_suit)
    proved require kept_edits

    hosts_stay = farms.all_changes(before.farms, (id, was, farm) => {
      farm_rules.stays_for_its_visits(after, id, was, farm, today)
    })

    kept_hosts = tx.keeps_rule("a farm doesn't move under an agreed visit", hosts_stay)
    proved require kept_hosts

    proposers_stay = farms.all_changes(before.farms, (id, was, farm) => {
      farm_rules.stays_for_its_proposals(after, id, was, farm)
    })

    kept_places = tx.keeps_rule("a farm doesn't move under an open proposal", proposers_stay)
    proved require kept_places

    others_disable = farms.all_changes(before.farms, (id, was, farm) => {
      farm_rules.is_not_closed_by_partner(after, id, was, farm, tx.user_id, today)
    })

    kept_partners = tx.keeps_rule("nobody disables their own partner", others_disable)
    proved require kept_partners

    history_is_fixed = threads.all_old_rows(before.threads, _ => false)
    kept_history = tx.keeps_rule("a thread is never rewritten", history_is_fixed)
    proved require kept_history

    entries_are_own = threads.all_changes(before.threads, (key, was, entry) => {
      (none, some(stored)) = (was, entry) else return true
      thread_rules.is_in_own_name(after, key.0, stored, tx.user_id, tx.now)
    })

    kept_entries = tx.keeps_rule("a farmer adds to a thread only as themselves", entries_are_own)
    proved require kept_entries

    steps_are_recorded = exchanges.all_changes(before.exchanges, (id, _, _) => {
      threads.count_under(id) > before.threads.count_under(id)
    })

    kept_steps = tx.keeps_rule("each step of an exchange adds to its thread", steps_are_recorded)
    proved require kept_steps

    // Only the tests that break a rule on purpose skip these.
    if not tx.skips_proof {
      proved require if every_visit_is_sound(before, today) { every_visit_is_sound(after, today) }
      proved require past_is_kept(before, after, today)
      proved require nobody_is_overruled(before, after, tx.user_id)
      proved require nobody_pays_twice(before, after, today)
      proved require nobody_is_docked_alone(before, after, tx.user_id, today)
      proved require helpers_know_where_to_go(before, after, today)
      proved require if nobody_is_booked_twice(before) { nobody_is_booked_twice(after) }
      proved require if dry_periods_are_apart(before) { dry_periods_are_apart(after) }
      proved require if every_visit_is_sound(before, today) and farmers_take_turns(before) {
        farmers_take_turns(after)
      }

      proved require nobody_is_flooded(before, after, tx.user_id, today)
    }
  }
}
