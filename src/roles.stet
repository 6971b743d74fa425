// Works out which columns hold an animal's id, its name and its status.
import ./columns { Column }
import ./policy { Policy }
import ./wording { plain_words }

const id_titles: List<Text> = [
  "ID", "ID NO", "ANIMAL ID", "PET ID", "ANIMAL NO", "ANIMAL NUMBER", "A NO", "TAG", "TAG NO",
]

const name_titles: List<Text> = ["NAME", "ANIMAL NAME", "PET NAME", "ANIMAL", "PET"]

const status_words: List<Text> = [
  "STATUS", "STAT", "STS", "STAGE", "DISPOSITION", "DISP", "AVAIL", "AVAILABLE", "AVAILABILITY",
]

// Each is the index of a column, if the report has one.
pub data Roles { id: Int?, name: Int?, status: Int? }

pub fn Roles.find(columns: [Column], rows: [[Text]], policy: Policy) -> Roles {
  Roles {
    id: titled(columns, id_titles),
    name: titled(columns, name_titles),
    status: status_column(columns, rows, policy),
  }
}

// The earlier titles are preferred.
fn titled(columns: [Column], titles: [Text]) -> Int? {
  printed = columns.map(column => plain_words(column.name.replace("#", " NO")).join(" "))
  titles.filter_map(title => printed.find(title)).first()
}

// A title counts for more than the cells do, and the cells tell "STATUS" from "VACCINE STATUS".
fn status_column(columns: [Column], rows: [[Text]], policy: Policy) -> Int? {
  var best: Int? = none
  var best_evidence = (false, false)
  for at, column in columns {
    has_title = plain_words(column.name).any(word => status_words.has(word))
    evidence = (has_title, rows.any(row => policy.means_available(row[at])))
    if evidence > best_evidence {
      best = at
      best_evidence = evidence
    }
  }

  best
}

fn filled_cell(row: [Text], column: Int?) -> Text? {
  cell = row[try column]
  if cell.is_empty() { none } else { cell }
}

// Two entries with the same identity are taken to be the same animal.
pub fn Roles.identity(self, row: [Text]) -> Text { filled_cell(row, @id) else row.join("\n") }

pub fn Roles.title(self, row: [Text]) -> Text {
  filled_cell(row, @name) else filled_cell(row, @id) else "No name"
}
