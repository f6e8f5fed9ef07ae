// Lists the duplicates in trees whose people are each costly to compare in one way. Every page has
// to come within 10 seconds. README.md says how to run it.
import ../test/client { Entry, list_duplicates, log_in, most_people, plant, start }

table Shape      | uploads: Int {
  long_names     | 60
  large_families | 60
  one_name       | 220
}

// Only those with `one_name` are duplicates, and each is one of everyone in the other uploads.
fn person(shape: Shape, upload: Int, at: Size) -> Entry {
  plain = Entry { key: "{at}", birth_place: none, citation: "Census", parents: [] }
  father = at / 102 * 102
  match shape {
    :long_names => {
      words = List.filled_by(44, word => "{word}a").join("-")
      Entry { ..plain, given: words, surname: "{words} {upload}x{at}" }
    }
    :large_families => Entry {
      ..plain,
      surname: "Keld{upload}x{at}",
      parents: if at - father < 2 { [] } else { ["{father}", "{father + 1}"] },
    }
    :one_name => plain
  }
}

fn main() {
  server = start()
  api = log_in()
  var first = 1
  for shape in Shape.all {
    for upload in 0..shape.uploads {
      plant(api, List.filled_by(most_people, at => person(shape, upload, at)))
    }

    count = if shape is :one_name { 400 } else { 0 }
    expected = List.filled_by(count, at => (first, first + most_people + at))
    if list_duplicates(api, 200, 400).first_items(400) != expected { panic("the wrong duplicates") }

    first += shape.uploads * most_people
  }

  _ = take server
}
