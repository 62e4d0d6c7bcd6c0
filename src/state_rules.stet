// The rules that every change to the saved data has to pass.
part of state

pub State is saved_state.Stored {
  keeps_members = true
  keeps_jobs = true
  staff_role = Role.adviser.rank()  // The lowest rank for an export that takes `Staff`.

  // This runs after every change, whichever mutation, job or sign-up made it. If a rule is broken,
  // nothing is saved. To add a rule, copy one of these, and test it in state_rules.tests.
  fn rules(before: State, after: State, edit tx: saved_state.Tx) {
    // A new table won't compile until it's listed here. Give it a rule, or write `name: _`.
    State { names, farms, handovers, exchanges, threads, daily_counts: _, ids_at_disabling: _ } =
      after

    only_own_name = names.all_changes(before.names, (member_id, _, _) => member_id == tx.user_id)
    tx.guard_rule(
      "only an adviser can set someone else's name",
      only_own_name or tx.role >= Role.adviser.rank(),
    )

    farms_are_own = farms.all_changes(before.farms, (id, was, farm) => {
      farm_rules.only_its_farmer_edits(was, farm, is_own: id == tx.user_id)
    })

    kept_own = tx.keeps_rule("only its farmer can edit a farm", farms_are_own)
    proved require kept_own

    handovers_are_own = handovers.all_changes(before.handovers, (id, _, row) => {
      id == tx.user_id and (row is none or row?.owner == id)
    })

    kept_handovers = tx.keeps_rule("only its farmer can edit a handover", handovers_are_own)
    proved require kept_handovers

    is_adviser = tx.role >= Role.adviser.rank()
    advisers_review = farms.all_changes(before.farms, (id, was, farm) => {
      farm_rules.only_an_adviser_reviews(was, farm, id == tx.user_id, is_adviser)
        and farm_rules.approval_is_current(was, farm)
    })

    kept_reviews = tx.keeps_rule("only an adviser approves a farm", advisers_review)
    proved require kept_reviews

    both_agree = exchanges.all_changes(before.exchanges, (_, was, exchange) => {
      exchange_rules.has_consent(before, was, exchange, tx.user_id)
    })

    kept_consent = tx.keeps_rule("it takes both farmers to agree or move a visit", both_agree)
    proved require kept_consent

    both_count = exchanges.all_changes(before.exchanges, (_, was, exchange) => {
      exchange_rules.has_consent_to_miss(was, exchange, :proposer, tx.user_id)
        and exchange_rules.has_consent_to_miss(was, exchange, :partner, tx.user_id)
    })

    kept_counts = tx.keeps_rule("it takes both farmers to record missed milkings", both_count)
    proved require kept_counts

    today = calendar.today(tx.now)
    past_is_fixed = exchanges.all_changes(before.exchanges, (_, was, exchange) => {
      exchange_rules.leaves_past_alone(was, exchange, :proposer, today)
        and exchange_rules.leaves_past_alone(was, exchange, :partner, today)
    })

    kept_past = tx.keeps_rule("only days that are still to come can change", past_is_fixed)
    proved require kept_past

    only_real_misses = exchanges.all_changes(before.exchanges, (_, was, exchange) => {
      exchange_rules.could_be_missed(was, exchange, :proposer, today)
        and exchange_rules.could_be_missed(was, exchange, :partner, today)
    })

    kept_misses = tx.keeps_rule("only an ended visit's milkings are missed", only_real_misses)
    proved require kept_misses

    only_cuts_unbalance = exchanges.all_changes(before.exchanges, (_, was, exchange) => {
      exchange_rules.stays_in_balance(was, exchange, today)
    })

    kept_balance = tx.keeps_rule("only giving up days upsets the balance", only_cuts_unbalance)
    proved require kept_balance

    paybacks_are_owed = exchanges.all_changes(before.exchanges, (_, was, exchange) => {
      exchange_rules.is_owed(before, was, exchange, :proposer, today)
        and exchange_rules.is_owed(before, was, exchange, :partner, today)
    })

    kept_debts = tx.keeps_rule("a payback is only agreed for what's owed", paybacks_are_owed)
    proved require kept_debts

    stays_ended = exchanges.all_changes(before.exchanges, (_, was, exchange) => {
      exchange_rules.only_moves_on(was, exchange, today)
    })

    kept_ended = tx.keeps_rule("an exchange is never opened again", stays_ended)
    proved require kept_ended

    visits_suit = exchanges.all_changes(before.exchanges, (id, was, exchange) => {
      exchange_rules.can_be_kept(after, id, was, exchange, :proposer)
        and exchange_rules.can_be_kept(after, id, was, exchange, :partner)
    })

    kept_visits = tx.keeps_rule("a visit is only agreed if both farmers can keep it", visits_suit)
    proved require kept_visits

    edits_suit = farms.all_changes(before.farms, (id, was, farm) => {
      (was?.profile == farm?.profile and was?.dry_periods == farm?.dry_periods)
        or commitments.are_kept(after, id, today)
    })

    kept_edits = tx.keeps_rule("editing a farm doesn't spoil an agreed visit", edits_suit)
    proved require kept_edits

    hosts_stay = farms.all_changes(before.farms, (id, was, farm) => {
      farm_rules.stays_for_its_visits(after, id, was, farm, today)
    })

    kept_hosts = tx.keeps_rule("a farm doesn't move under an agreed visit", hosts_stay)
    proved require kept_hosts

    proposers_stay = farms.all_changes(before.farms, (id, was, farm) => {
      farm_rules.stays_for_its_proposals(after, id, was, farm)
    })

    kept_places = tx.keeps_rule("a farm doesn't move under an open proposal", proposers_stay)
    proved require kept_places

    others_disable = farms.all_changes(before.farms, (id, was, farm) => {
      farm_rules.is_not_closed_by_partner(after, id, was, farm, tx.user_id, today)
    })

    kept_partners = tx.keeps_rule("nobody disables their own partner", others_disable)
    proved require kept_partners

    history_is_fixed = threads.all_old_rows(before.threads, _ => false)
    kept_history = tx.keeps_rule("a thread is never rewritten", history_is_fixed)
    proved require kept_history

    entries_are_own = threads.all_changes(before.threads, (key, was, entry) => {
      (none, some(stored)) = (was, entry) else return true
      thread_rules.is_in_own_name(after, key.0, stored, tx.user_id, tx.now)
    })

    kept_entries = tx.keeps_rule("a farmer adds to a thread only as themselves", entries_are_own)
    proved require kept_entries

    steps_are_recorded = exchanges.all_changes(before.exchanges, (id, _, _) => {
      threads.count_under(id) > before.threads.count_under(id)
    })

    kept_steps = tx.keeps_rule("each step of an exchange adds to its thread", steps_are_recorded)
    proved require kept_steps

    // Only the tests that break a rule on purpose skip these.
    if not tx.skips_proof {
      proved require if every_visit_is_sound(before, today) { every_visit_is_sound(after, today) }
      proved require past_is_kept(before, after, today)
      proved require nobody_is_overruled(before, after, tx.user_id)
      proved require nobody_pays_twice(before, after, today)
      proved require nobody_is_docked_alone(before, after, tx.user_id, today)
      proved require helpers_know_where_to_go(before, after, today)
      proved require if nobody_is_booked_twice(before) { nobody_is_booked_twice(after) }
      proved require if dry_periods_are_apart(before) { dry_periods_are_apart(after) }
      proved require if every_visit_is_sound(before, today) and farmers_take_turns(before) {
        farmers_take_turns(after)
      }

      proved require nobody_is_flooded(before, after, tx.user_id, today)
    }
  }
}
