// What the server saves, and the rules that it follows. Rows are held in memory, and each change is
// synced to a log on disk before the reply is sent.
import server/members
import server/saved_state
import server/store
import ../share/periods { Period }
import ../share/profile { Profile }
import ./farm_rules
import ./roles { Role }

// A form shows the message that follows each `where`.
pub type UserName = Text
  where not it.is_blank() and it.char_count() <= 100, "Enter a name of up to 100 characters."

pub type Reason = Text
  where not it.is_blank() and it.char_count() <= 500, "Give a reason of up to 500 characters."

pub type Review = waiting | approved | sent_back(Reason) | closed

// The dry periods are in order, and have at least a day between them.
pub data Farm { profile: Profile, dry_periods: List<Period> = [], review: Review = :waiting }

pub type State {
  // By user id. Show these to others, and not email addresses.
  pub names: store.Table<Text, UserName> = store.Table(),
  pub farms: store.Table<Text, Farm> = store.Table(),  // by its farmer's user id
}

pub State is store.Tables

pub const database = saved_state.Database<State>.new()

// Users sign in with an email address that they've shown is theirs. Their session is in a cookie.
pub const store_options: saved_state.Options = saved_state.Options {
  members: members.Options {
    token_transport: :cookie,
    names: :confirmed_emails,
    // So that an admin who leaves can be removed by another. Any admin can then demote or disable
    // the rest, so say that in your README.
    top_role: Role.admin.rank(),
  },
}

pub State is saved_state.Stored {
  keeps_members = true
  keeps_jobs = true
  staff_role = Role.adviser.rank()  // The lowest rank for an export that takes `Staff`.

  // This runs after every change, whichever mutation, job or sign-up made it. If a rule is broken,
  // nothing is saved. To add a rule, copy one of these, and test it in state.tests.
  fn rules(before: State, after: State, edit tx: saved_state.Tx) {
    // A new table won't compile until it's listed here. Give it a rule, or write `name: _`.
    State { names, farms } = after

    only_own_name = names.all_changes(before.names, (member_id, _, _) => member_id == tx.user_id)
    tx.guard_rule(
      "only an adviser can set someone else's name",
      only_own_name or tx.role >= Role.adviser.rank(),
    )

    farms_are_own = farms.all_changes(before.farms, (id, was, farm) => {
      farm_rules.only_its_farmer_edits(was, farm, is_own: id == tx.user_id)
    })

    kept_own = tx.keeps_rule("only its farmer can edit a farm", farms_are_own)
    proved require kept_own

    is_adviser = tx.role >= Role.adviser.rank()
    advisers_review = farms.all_changes(before.farms, (id, was, farm) => {
      farm_rules.only_an_adviser_reviews(was, farm, id == tx.user_id, is_adviser)
        and farm_rules.approval_is_current(was, farm)
    })

    kept_reviews = tx.keeps_rule("only an adviser approves a farm", advisers_review)
    proved require kept_reviews
  }
}
