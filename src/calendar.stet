// The farms are in France, so a day begins at midnight in Paris, wherever the server is.
import tzdata
import server/backend { Now, User }
import ../share/periods { Day }

const paris = tzdata.load("Europe/Paris") else panic("the zone is built in")

pub fn today(now: Moment) -> Day { paris.to_local(now).date.day_number() }

// The page goes by this, and not by its device's clock.
export query current_day(_: User, now: Now) -> Day { today(now) }
