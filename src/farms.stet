// A farmer's own farm.
import calls { Edit }
import server/backend { Now, Tx, User }
import ../share/periods { Day, Period }
import ../share/profile { Parlor, Profile }
import ./access
import ./account
import ./calendar
import ./commitments
import ./state { Farm, State }

pub type Review = state.Review

// A farm as the page shows it, without the dry periods that are over.
pub data FarmCard { key id: Text, farmer: Text, profile: Profile, dry_periods: List<Period> }

pub fn card(db: State, id: Str, farm: Farm, today: Day) -> FarmCard {
  FarmCard {
    id,
    farmer: account.name_of(db, id),
    profile: farm.profile,
    dry_periods: periods.unfinished(farm.dry_periods, today),
  }
}

// Only the farmer and the advisers see a review.
pub data ReviewedFarm { card: FarmCard, review: Review }

pub fn reviewed(db: State, id: Str, farm: Farm, today: Day) -> ReviewedFarm {
  ReviewedFarm { card: card(db, id, farm, today), review: farm.review }
}

export query mine(user: User, db: State, now: Now) -> ReviewedFarm? {
  reviewed(db, user.id, try access.find_own_farm(db, user.id), calendar.today(now))
}

// Registers the caller's farm, or edits the one that they have.
export mutation save(edit db: State, edit tx: Tx, change: Edit<Profile?>) -> Profile? {
  saved = access.find_own_farm(db, tx.user_id)
  var profile = change.over(saved?.profile) else fail calls.invalid("A farm can't be removed.")
  farm = saved else Farm { profile }

  // The page lists the parlors in the order that they were ticked, which means nothing.
  if are_same(profile.can_run, farm.profile.can_run) { profile.can_run = farm.profile.can_run }
  review = if needs_new_review(farm.profile, profile) { Review.waiting } else { farm.review }
  edited = Farm { ..farm, profile, review }
  commitments.save_farm(edit db, tx.user_id, edited, calendar.today(tx.now))
  profile
}

fn are_same(one: [Parlor], other: [Parlor]) -> Bool {
  Parlor.all.all(kind => one.has(kind) == other.has(kind))
}

fn needs_new_review(saved: Profile, edited: Profile) -> Bool {
  edited != Profile { ..saved, goats: edited.goats, about: edited.about }
}

// Puts a farm that was sent back in front of the advisers again.
export mutation ask_again(edit db: State, edit tx: Tx) {
  farm = access.own_farm(db, tx.user_id)
  if farm.review is not :sent_back(_) { fail calls.invalid("Your farm hasn't been sent back.") }
  db.farms.put(tx.user_id, Farm { ..farm, review: :waiting })
}
