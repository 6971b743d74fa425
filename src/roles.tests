import ./spans { Span }

fn columns_named(titles: [Text]) -> List<Column> {
  titles.map(name => Column { name, span: Span { start: 0, end: 0 } })
}

fn roles_of(titles: [Text], row: [Text]) -> Roles {
  Roles.find(columns_named(titles), [row], Policy())
}

expect roles_of(
  ["Animal#", "Vaccine Status", "Pet Name", "Status"],
  ["A1", "DUE", "Rex", "Available"],
) == Roles { id: 0, name: 2, kennel: none, statuses: [3] }

expect roles_of(["OUTLOOK"], ["ADOPTABLE"]).statuses == [0]
expect roles_of(["NAME", "STATUS"], ["AVAIL", "SICK"]).statuses == [1]
expect roles_of(["BREED"], ["PUG"]) == Roles { id: none, name: none, kennel: none, statuses: [] }

expect roles_of(["ID", each("KENNEL", "Cage #", "run", "PEN:"), "KENNEL"], ["", "", ""]).kennel == 1
expect roles_of([each("KENNEL COUGH", "RUN DATE", "OPEN")], [""]).kennel is none

fn hidden_by(hide: [Text], titles: [Text]) -> List<Int> {
  var roles = roles_of(titles, titles.map(_ => ""))
  roles.hide(hide, columns_named(titles))
  roles.hidden
}

expect hidden_by([each("D.O.B.", "dob", "D O B?")], ["ID", "D.O.B.", "DOB EST"]) == [1]
expect hidden_by([each("Días in", "DÍAS-IN", "días_in")], ["DÍAS", "DÍAS IN"]) == [1]
expect hidden_by(["date"], ["DATE", "ID", "Date:"]) == [0, 2]
expect hidden_by(["#"], ["", "#", "%"]) == [1]
expect hidden_by([each("", "?", "DAY", "DAYS IN")], ["#", "DAYS"]) fails CannotHide { .. }

// Only the columns that give a card its name and id are refused, along with their namesakes.
expect hidden_by(["tag", "pet"], ["TAG", "ID", "NAME", "PET"]) == [0, 3]
expect hidden_by([each("tag", "pet")], ["TAG", "PET"]) fails CannotHide { .. }
expect hidden_by(["animal"], ["ANIMAL", "ANIMAL#", "NAME"]) fails CannotHide { .. }
