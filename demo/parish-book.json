{
  "title": "Lindmere parish book",
  "people": [
    {"key": "gustav", "given": "Gustav", "surname": "Thornquist", "sex": "male", "born": "1820", "died": "1890", "partners": ["elin"]},
    {"key": "elin", "given": "Elin", "surname": "Marrow", "sex": "female", "born": "about 1825", "died": "1901"},
    {"key": "karl", "given": "Karl", "surname": "Thornquist", "sex": "male", "born": "1850-03-14", "birth_place": "Lindmere", "died": "1921", "citation": "Baptisms, page 41", "parents": ["gustav", "elin"], "partners": ["wilma"]},
    {"key": "kate", "given": "Katherine", "surname": "Thornquist", "sex": "female", "born": "1853", "parents": ["gustav", "elin"]},
    {"key": "wilma", "given": "Wilma", "surname": "Østerfell", "sex": "female", "born": "1855"},
    {"key": "ada", "given": "Ada", "surname": "Thornquist", "sex": "female", "born": "1880-06-02", "parents": ["karl", "wilma"]}
  ]
}
