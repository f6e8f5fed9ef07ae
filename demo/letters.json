{
  "title": "Ada's letters",
  "people": [
    {"key": "ada", "given": "Ada", "surname": "Tornqvist", "sex": "female", "born": "about 1881", "parents": ["father"]},
    {"key": "father", "given": "Carl", "surname": "Tornqvist", "sex": "male", "born": "1851", "died": "1921", "parents": ["grandpa", "granny"]},
    {"key": "grandpa", "given": "Gustaf", "surname": "Tornqvist", "sex": "male", "born": "about 1818", "partners": ["granny"]},
    {"key": "granny", "given": "Ellen", "sex": "female", "died": "1901"},
    {"key": "aunt", "given": "Kathryn", "surname": "Tornqvist", "sex": "female", "born": "1853-10", "parents": ["grandpa", "granny"]},
    {"key": "uncle", "given": "Nils", "surname": "Tornqvist", "sex": "male", "born": "between 1857 and 1859", "parents": ["grandpa", "granny"]},
    {"key": "cousin", "given": "Tove", "surname": "Tornqvist", "sex": "female", "born": "1884", "parents": ["uncle"]}
  ]
}
