import ./helpers { months }

test "a range includes both ends, and may run over the new year" {
  expect months("nov-feb") == months("jan,feb,nov,dec")
  expect months("apr-mar") == all_year
  expect months("Dec - Mar, jul").text() == "jul,dec-mar"
}

test "the months are in the calendar's order" {
  for at, name in "jan feb mar apr may jun jul aug sep oct nov dec".words().list() {
    expect months(name).months.find(true) == at
  }
}

test "what isn't a list of months is refused" {
  expect Season.read(each("", "summer", "may-", "-may", "may,", "may-jun-jul", "5")) is none
}

test "every season reads back from its text" {
  for bits in 1..4096 {
    var months = [false; 12]
    for month in 0..12 { months[month] = ((bits >> month) & 1) == 1 }
    expect Season.read(Season { months }.text()) == Season { months }
  }
}

test "a facility has to be there whenever the hotel is open" {
  expect months("may-sep").serves(months("jun-aug"), 12)
  expect not months("jan-nov").serves(all_year, 12)
}

test "a scheme may ask for fewer months, but only those in which the hotel is open count" {
  expect months("jun-aug").serves(all_year, 3)
  expect not months("jun-aug").serves(months("jul-dec"), 3)
  expect not months("jun-aug").serves(months("dec-mar"), 1)
}

test "a hotel with a short season needs the facility for all of it" {
  expect months("jun-aug").serves(months("jul-aug"), 3)
  expect not months("jun-jul").serves(months("jul-aug"), 3)
}
