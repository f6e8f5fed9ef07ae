import ./invented { confirming, family_of, tree_of }
import ./plan

// The objection to matching the first person of each. It has to be the same whichever of the two
// families is the upload. Each pair in `confirmed` is a position in each.
fn objection(one: Str, other: Str, confirmed: [(Size, Size)]) -> Text {
  forward = one_way(one, other, confirmed)
  expect one_way(other, one, confirmed.map(((a, b)) => (b, a))) == forward
  forward
}

fn one_way(shared: Str, uploaded: Str, confirmed: [(Size, Size)]) -> Text {
  (tree, matches) = (tree_of(shared), confirming(confirmed.map(((a, b)) => (b, a + 1))))
  planned = plan.plan_graft(family_of(uploaded), matches, tree)
  var overlay = Overlay.of_graft(tree, planned)
  match objection_to(edit overlay, planned.ids[0], 1) {
    some(:impossible(kind, _)) => kind.name
    some(other) => "{other}"
    none => "none"
  }
}

test "a confirmed match rules out everyone else for it" {
  expect one_way("john", "john\ntwin", []) == "none"
  expect one_way("john", "john\ntwin", [(0, 1)]) == "match_is_taken"
}

test "a person's own facts can rule a match out, but a conflicting date doesn't" {
  expect objection("a | | | f", "a | | | m", []) == "different_sex"
  expect objection("a | | | | 1848 | 1849", "a | | | | 1851", []) == "never_alive_together"
  expect objection("a | | | | 1848", "a | | | | 1851", []) == "none"
}

const first_wifes_son = "john | | | | | | dad first\ndad | | | m\nfirst | | | f\nsecond | | | f"
const second_wifes_son = "john | | | | | | dad second\ndad | | | m\nfirst | | | f\nsecond | | | f"

test "confirming a mother rules out a half-brother of the same name" {
  expect objection(first_wifes_son, second_wifes_son, [(1, 1)]) == "none"
  expect objection(first_wifes_son, second_wifes_son, [(1, 1), (2, 2)]) == "too_many_parents"
  expect objection(first_wifes_son, second_wifes_son, [(1, 1), (3, 3)]) == "too_many_parents"
  expect objection(first_wifes_son, second_wifes_son, [(1, 1), (2, 3)]) == "none"
}

test "confirming a child rules out a wife who isn't their mother" {
  stepmother = "wife | | | f\nchild | | | | | | mother\nmother | | | f"
  mother = "wife | | | f\nchild | | | | | | wife"
  expect objection(stepmother, mother, []) == "none"
  expect objection(stepmother, mother, [(1, 1)]) == "too_many_parents"
}

test "confirming a child rules out a parent who was born too late" {
  (late, father) =
    ("john | | | m | 1860\nchild | | | | 1850", "john | | | m\nchild | | | | | | john")
  expect objection(late, father, []) == "none"
  expect objection(late, father, [(1, 1)]) == "parent_too_young"
}

test "confirming a man rules out matching his father with his grandson" {
  grandson = "john | | | | | | son\nman\nson | | | | | | man"
  father = "john\nman | | | | | | john"
  expect objection(grandson, father, []) == "none"
  expect objection(grandson, father, [(1, 1)]) == "own_ancestor"
}

test "confirming a man rules out matching his wife with his daughter" {
  (daughter, wife) = ("ann | | | | | | man\nman", "ann | | | | | | | man\nman")
  expect objection(daughter, wife, []) == "none"
  expect objection(daughter, wife, [(1, 1)]) == "partner_is_parent"
}

test "a long life, a young grandparent or children far apart rule nothing out" {
  expect objection("a | | | | 1700 | 1990", "a | | | | 1980", []) == "none"

  grandchild = "c | | | | 1850\np | | | | | | g\ng | | | | 1900"
  expect objection(grandchild, "c | | | | | | p\np\ng", [(1, 1), (2, 2)]) == "none"

  sibling = "b | | | | 1950\nm | | | f\na | | | | 1800 | | m"
  expect objection(sibling, "b | | | | | | m\nm\na", [(1, 1), (2, 2)]) == "none"
}
