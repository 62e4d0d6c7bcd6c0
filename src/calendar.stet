// The farms are in France, so a day begins at midnight in Paris, wherever the server is.
import tzdata
import ../share/periods { Day }

const paris = tzdata.load("Europe/Paris") else panic("the zone is built in")

pub fn today(now: Moment) -> Day { paris.to_local(now).date.day_number() }
