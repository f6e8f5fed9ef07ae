// Drawn people who often look alike, and the slow, plain way to tell whether two do. The tests of
// `may_be` and of duplicates both go by it. It uses neither the index of births nor its walks.
import ./facts { Facts, Field }
import ./names { Name }

// Most of the names are the same, so that someone may have more than five look-alikes.
const given_names: [Str] = ["Ada", "ADA", "Adá", "ADÁ", "Ada", "Ada", "Ada", "Adda", "?", ""]

const surnames: [Str] = [
  "van Keld",
  "Vankeld",
  "VAN KELD",
  "van Keld",
  "van Keld",
  "van Keld",
  "van Keld",
  "van Kelt",
  "?",
  "",
]

const sexes: [Str] = ["f", "m", "f", "", "", "f", "m", "f", "", ""]

const births: [Str] = [
  "1850",
  "about 1853",
  "1850-12-31",
  "after 1850",
  "1851",
  "1853",
  "about 1855",
  "before 1850",
  "before 1851",
  "",
]

pub type Pick = Int where 0 <= it <= 9

pub data Drawn {
  given: Pick,
  surname: Pick,
  sex: Pick,
  born: Pick,
  has_parent: Bool,
  has_partner: Bool,
}

// Their keys are their positions. `relative` is the key of the only parent and the only partner
// that anyone names.
pub fn lines_of(drawn: [Drawn], relative: Str) -> Text {
  var lines = ""
  for key, it in drawn {
    links = [it.has_parent, it.has_partner].map(has => if has and "{key}" != relative {
      relative
    } else {
      ""
    })

    lines.add("{key} | {given_names[it.given]} | {surnames[it.surname]} | {sexes[it.sex]}")
    lines.add(" | {births[it.born]} | | {links.join(" | ")}\n")
  }

  lines
}

pub fn look_alike(mine: Facts, theirs: Facts) -> Bool {
  has_same_names = [Field.given, :surname].all(field => {
    name_in(mine, field) is some(a) and name_in(theirs, field) is some(b) and a.likeness(b) is :same
  })

  has_same_names and mine.born is some(a) and theirs.born is some(b) and not a.conflicts_with(b)
}

fn name_in(facts: Facts, field: Field) -> Name? { Name.of(try facts.written(field)) }
