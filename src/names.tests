fn likeness(a: Str, b: Str) -> Likeness? { (try Name.of(a)).likeness(try Name.of(b)) }

test "names are compared by letters, by sound and by word" {
  (a, b, expected) = each(
    ("Østerfell", "OSTERFELL", Likeness.same),
    ("Zoë O'Marrow", "zoe omarrow", :same),
    ("van Dyle", "Vandyle", :same),
    ("Ирина", "ирина", :same),
    ("Thornquist", "Tornqvist", :similar),
    ("Schmidt", "Smyth", :similar),
    ("Catherine", "Kathryn", :similar),
    ("Peggy", "Margarethe", :similar),
    ("Molly", "Mollie", :similar),
    ("Kate", "Cate", :similar),
    ("Eliza", "Elisa", :similar),
    ("Lucy", "Lucie", :similar),
    ("Marrowby", "Barrowby", :similar),
    ("J. H.", "John Henry", :similar),
    ("Maria", "Anna Maria", :similar),
    ("Lindmere", "Lindmere, North Fells", :similar),
    ("Maria", "Marta", :different),
    ("Anna Maria", "Anna Sophia", :different),
    ("van Dyle", "van Berg", :different),
    ("Ward 1", "Ward 11", :different),
    ("Ирина", "Ольга", :different),
    ("李", "王", :different),
  )

  expect likeness(a, b) == expected and likeness(b, a) == expected
}

expect Name.of("?") is none and Name.of("- -") is none

test "likeness is mutual, and a name is the same as itself" (a: Text, b: Text) {
  expect likeness(a, b) == likeness(b, a)
  expect likeness(a, a) is some(:same) | none
}
