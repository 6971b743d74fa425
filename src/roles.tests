fn roles_of(titles: [Text], row: [Text]) -> Roles {
  Roles.find(titles.map(name => Column { name, start: 0, end: 0 }), [row], Policy())
}

expect roles_of(
  ["Animal#", "Vaccine Status", "Pet Name", "Status"],
  ["A1", "DUE", "Rex", "Available"],
) == Roles { id: 0, name: 2, kennel: none, statuses: [3] }

expect roles_of(["OUTLOOK"], ["ADOPTABLE"]).statuses == [0]
expect roles_of(["NAME", "STATUS"], ["AVAIL", "SICK"]).statuses == [1]
expect roles_of(["BREED"], ["PUG"]) == Roles { id: none, name: none, kennel: none, statuses: [] }

expect roles_of(["ID", each("KENNEL", "Cage #", "run", "PEN:"), "KENNEL"], ["", "", ""]).kennel == 1
expect roles_of([each("KENNEL COUGH", "RUN DATE", "OPEN")], [""]).kennel is none
