// What a farmer says about their farm. A form shows the message that follows each `where`.
import ./departments

pub type FarmName = Text
  where not it.is_blank() and it.char_count() <= 80, "Enter a farm name of up to 80 characters."

pub type Town = Text
  where not it.is_blank() and it.char_count() <= 80, "Enter a town of up to 80 characters."

pub type Goats = Int where 1 <= it <= 9_999, "Enter a number of goats from 1 to 9,999."
pub type About = Text where it.char_count() <= 1_000, "Keep this to 1,000 characters."
pub type MilkingsPerDay = Int where 1 <= it <= 3, "Choose from 1 to 3 milkings a day."
pub type Parlor = by_hand | bucket | parallel | herringbone | tunnel | rotary

pub type Parlors = List<Parlor>
  where 1 <= it.size <= Parlor.all.size, "Tick at least one kind of parlor that you can run."

pub data Profile {
  name: FarmName,
  town: Town,
  department: departments.Code,
  goats: Goats,
  about: About = "",
  milkings_per_day: MilkingsPerDay = 2,
  parlor: Parlor,
  can_run: Parlors,
}
