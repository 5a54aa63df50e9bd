fn diploma_after(grades: List<Grade>) -> Diploma? {
  var career = Career()
  for grade in grades { career.graduate(grade, 0) }
  career.diploma
}

test diploma_after {
  []                                   => none
  [:too_wary, :unsafe]                 => none
  [:pass, :unsafe]                     => Diploma.pass
  [:pass, :honors]                     => Diploma.honors
  [:honors, :pass, :too_wary, :unsafe] => Diploma.honors
}

test "a new puppy gets no diploma from the last one's walk, and can earn her own" {
  var career = Career()
  career.graduate(:honors, 0)
  career = career.for_next_puppy()
  career.graduate(:honors, 0)
  expect career.diploma is none
  career.graduate(:pass, 1)
  expect career.diploma == Diploma.pass
}
