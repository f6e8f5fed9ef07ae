// Invented families, for the tests of every module.
import format
import ./dates { Date }
import ./facts { Facts }
import ./family { Entry, Family }
import ./groups { Groups }
import ./matches { Matches }
import ./plan
import ./tree { Source, Tree }

// Each line is a person: key | given | surname | f or m | born | died | parents | partners. Any
// field but the key may be blank, and those at the end may be left out.
pub fn entries(lines: Str) -> List<Entry> {
  lines.lines().filter(line => not line.is_blank()).map(line => {
    fields = line.split('|').map(field => field.trim())
    facts = Facts {
      given: if filled(fields, 1) is some(name) { name } else { none },
      surname: if filled(fields, 2) is some(name) { name } else { none },
      sex: match filled(fields, 3) {
        some("f") => :female
        some("m") => :male
        else => none
      },
      born: filled(fields, 4).map(text => date(text)),
      died: filled(fields, 5).map(text => date(text)),
    }

    Entry {
      key: fields[0],
      facts: format.Flat(facts),
      parents: keys(filled(fields, 6) else ""),
      partners: keys(filled(fields, 7) else ""),
    }
  })
}

fn filled(fields: [Str], at: Int) -> Str? {
  field = try fields.get(at)
  if field.is_empty() { none } else { field }
}

fn keys(field: Str) -> List<family.Key> { field.words().map<family.Key>(key => key) }

pub fn date(text: Str) -> Date { Date.read(text) else panic("that's a date") }

pub fn family_of(lines: Str) -> Family { family.from_entries(entries(lines)) }

pub const source = Source {
  title: "Bible",
  contributor: "ann",
  moderator: "mod",
  grafted_at: Moment.epoch(),
}

// A shared tree whose ids are the line numbers, from 1.
pub fn tree_of(lines: Str) -> Tree {
  var tree = Tree()
  add_source(edit tree, lines, [])
  tree
}

pub fn add_source(edit tree: Tree, lines: Str, confirmed: [(Size, Size)]) {
  _ = tree.graft(source, plan.plan_graft(family_of(lines), confirming(confirmed), tree).additions)
}

// Each is from a source of their own, so any of them may be merged.
pub fn strangers(count: Size) -> Tree {
  var tree = Tree()
  for _ in 0..count { add_source(edit tree, "stranger", []) }
  tree
}

pub fn merge(edit tree: Tree, pairs: [(Size, Size)]) { tree = tree.merged(Groups.of(pairs)) }

// Each pair is a position in the upload, from 0, and an id in the shared tree.
pub fn confirming(pairs: [(Size, Size)]) -> Matches {
  var matches = Matches()
  for (position, id) in pairs { matches.confirm(position, id) }
  matches
}

pub const thornquists = """
  gustav | Gustav    | Thornquist | m | 1820       | 1890 |             | elin
  elin   | Elin      | Marrow     | f | about 1825 | 1901
  karl   | Karl      | Thornquist | m | 1850-03-14 | 1921 | gustav elin | wilma
  kate   | Katherine | Thornquist | f | 1853       |      | gustav elin
  wilma  | Wilma     | Østerfell  | f | 1855
  ada    | Ada       | Thornquist | f | 1880-06-02 |      | karl wilma
  """

// The same family as a cousin has it, without Wilma, and with Nils and Tove.
pub const cousins_thornquists = """
  me     | Ada      | Tornqvist | f | about 1881 |      | dad
  dad    | Carl     | Tornqvist | m | 1851       | 1921 | grandpa granny
  grandpa| Gustaf   | Tornqvist | m | about 1818 |      |                | granny
  granny | Ellen    |           | f |            | 1901
  aunt   | Kathryn  | Tornqvist | f | 1853-10    |      | grandpa granny
  uncle  | Nils     | Tornqvist | m | 1858       |      | grandpa granny
  tove   | Tove     | Tornqvist | f | 1884       |      | uncle
  """
