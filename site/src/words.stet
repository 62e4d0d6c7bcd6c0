// The wording that several screens share. A fixed sentence goes through `translate`, and one that
// has values in it is a row of its file's `Say` table.
import messages { translate }
import ../../share/profile { Parlor }

table Say                      | text: Literal? {
  milkings_per_day(count: Int) | `{count, plural, one {# milking a day} other {# milkings a day}}`
}

Say is translated

pub fn milkings_per_day(count: Int) -> Text { say(:milkings_per_day(count)) }

pub fn parlor(kind: Parlor) -> Text {
  match kind {
    :by_hand => translate("Hand milking")
    :bucket => translate("Bucket milker")
    :parallel => translate("Parallel parlor")
    :herringbone => translate("Herringbone parlor")
    :tunnel => translate("Tunnel parlor")
    :rotary => translate("Rotary parlor")
  }
}
