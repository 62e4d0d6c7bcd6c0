// A farmer's own farm.
import calls { Edit }
import server/backend { Now, Tx, User }
import ../share/periods { Day, Period }
import ../share/profile { Profile }
import ./access
import ./account
import ./calendar
import ./state { Farm, State }

// A farm as the page shows it, without the dry periods that are over.
pub data FarmCard { key id: Text, farmer: Text, profile: Profile, dry_periods: List<Period> }

pub fn card(db: State, id: Str, farm: Farm, today: Day) -> FarmCard {
  FarmCard {
    id,
    farmer: account.name_of(db, id),
    profile: farm.profile,
    dry_periods: farm.dry_periods.filter(period => period.last >= today),
  }
}

export query mine(user: User, db: State, now: Now) -> FarmCard? {
  card(db, user.id, try access.find_own_farm(db, user.id), calendar.today(now))
}

// Registers the caller's farm, or edits the one that they have.
export mutation save(edit db: State, edit tx: Tx, change: Edit<Profile?>) -> Profile? {
  saved = access.find_own_farm(db, tx.user_id)
  profile = change.over(saved?.profile) else fail calls.invalid("A farm can't be removed.")
  db.farms.put(tx.user_id, Farm { profile, dry_periods: saved?.dry_periods else [] })
  profile
}
