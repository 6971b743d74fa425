// Works out which columns hold an animal's id, its name, its kennel and its status, and which
// are left off its card.
import ./columns { Column }
import ./policy { Policy }
import ./wording { plain_words }

const id_titles: List<Text> = [
  "ID", "ID NO", "ANIMAL ID", "PET ID", "ANIMAL NO", "ANIMAL NUMBER", "A NO", "TAG", "TAG NO",
]

const name_titles: List<Text> = ["NAME", "ANIMAL NAME", "PET NAME", "ANIMAL", "PET"]

const kennel_titles: List<Text> = ["KENNEL", "CAGE", "RUN", "PEN"]

const status_words: List<Text> = [
  "STATUS", "STAT", "STS", "STAGE", "DISPOSITION", "DISP", "AVAIL", "AVAILABLE", "AVAILABILITY",
  "ADOPTABLE",
]

// These are indexes of columns, where the report has them.
pub data Roles { id: Int?, name: Int?, kennel: Int?, statuses: List<Int>, hidden: List<Int> = [] }

pub data CannotHide { message: Text }

pub fn Roles.find(columns: [Column], rows: [[Text]], policy: Policy) -> Roles {
  Roles {
    id: titled(columns, id_titles),
    name: titled(columns, name_titles),
    kennel: columns.find_where(column => kennel_titles.has(plain_words(column.name).join(" "))),
    statuses: status_columns(columns, rows, policy),
  }
}

// The earlier titles are preferred.
fn titled(columns: [Column], titles: [Text]) -> Int? {
  printed = columns.map(column => plain_words(column.name.replace("#", " NO")).join(" "))
  titles.filter_map(title => printed.find(title)).first()
}

// A title counts for more than the cells do, and the cells tell "STATUS" from "VACCINE STATUS".
// Then a title of one word beats "PREV STATUS". Columns that still tie all count.
fn status_columns(columns: [Column], rows: [[Text]], policy: Policy) -> List<Int> {
  var best = List<Int>(), best_evidence = (false, false, false)
  for at, column in columns {
    title = plain_words(column.name)
    has_title = title.any(word => status_words.has(word))
    has_available = rows.any(row => policy.means_available(row[at]))
    if not has_title and not has_available { continue }

    evidence = (has_title, has_available, has_title and title.size == 1)
    if evidence > best_evidence {
      best.clear()
      best_evidence = evidence
    }

    if evidence == best_evidence { best.push(at) }
  }

  best
}

// Leaves every column that has one of these titles off the cards.
pub fn Roles.hide(edit self, titles: [Text], columns: [Column]) {
  // It's refused just for a title that no column has, or that the names or the ids have.
  claim fails == any title in titles {
    not columns.any(column => is_same_title(column.name, title)) or any at, column in columns {
      is_same_title(column.name, title) and (@name == at or @id == at)
    }
  }

  // Those columns are hidden and no others, and no column loses its role.
  claim if succeeds {
    every at, column in columns {
      @hidden.has(at)
        == ((old @hidden).has(at) or any title in titles { is_same_title(column.name, title) })
    }
  }

  claim self == Roles { ..old self, hidden: @hidden }

  for title in titles { @check_can_hide(title, columns) }
  for at, column in columns {
    if titles.any(title => is_same_title(column.name, title)) { @hidden.push(at) }
  }
}

fn Roles.check_can_hide(self, title: Str, columns: [Column]) {
  if not columns.any(column => is_same_title(column.name, title)) {
    known = columns.map(column => column.name).join(", ")
    fail CannotHide { message: "no column is titled \"{title}\": the report has {known}" }
  }

  for at, column in columns {
    if is_same_title(column.name, title) and (@name == at or @id == at) {
      fail CannotHide { message: "{column.name} can't be hidden: staff find a card by it" }
    }
  }
}

// Case and punctuation don't count, unless a title is only punctuation, as "#" is.
fn is_same_title(a: Str, b: Str) -> Bool {
  letters = plain_words(a).join("")
  if letters.is_empty() { a == b } else { letters == plain_words(b).join("") }
}

// Whether cards have this column's cells. None has a status, since each says "Available".
pub fn Roles.is_shown(self, column: Int) -> Bool {
  not @statuses.has(column) and not @hidden.has(column)
}

// The hidden columns that cards would otherwise show. Hiding a status does nothing.
pub fn Roles.hidden_details(self) -> List<Int> { @hidden.filter(at => not @statuses.has(at)) }

pub fn Roles.has_available_status(self, row: [Text], policy: Policy) -> Bool {
  @statuses.all(at => policy.means_available(row[at]))
}

pub fn filled_cell(row: [Text], column: Int?) -> Text? {
  cell = row[try column]
  if cell.is_empty() { none } else { cell }
}

// Two entries with the same identity are taken to be the same animal.
pub fn Roles.identity(self, row: [Text]) -> Text { filled_cell(row, @id) else row.join("\n") }

pub fn Roles.title(self, row: [Text]) -> Text {
  filled_cell(row, @name) else filled_cell(row, @id) else "No name"
}
