// The table of compatible versions. Its first line names components, and each other line is a
// mixture that's known to work:
//
//     bin   share/templates   share/doc
//     2.0   1.9,2.0           *
import ./components
import ./places { Route }

pub type Allowed = any_release | one_of(List<Text>)
pub data Cell { column: Route, allowed: Allowed }
pub data Row { line_number: Int, cells: List<Cell> }
pub data Table { columns: List<Route> = [], rows: List<Row> = [] }

pub table Mistake     | message: Str {
  overlapping_columns | "two columns cover the same component"
  bad_column          | "a column has to name a folder in a release, such as share/doc"
  wrong_width         | "a row needs one cell for each column"
  bad_cell            | "a cell has to be * or releases with only commas between them"
}

pub data TableError { line_number: Int, mistake: Mistake }

pub fn parse(text: Str) -> Table {
  var parsed = Table {}
  for index, line in text.lines() {
    words = line.cut('#').0.words().list()
    if words.is_empty() { continue }

    line_number = index + 1
    parsed.add_line(line_number, words) catch mistake { fail TableError { line_number, mistake } }
  }

  parsed
}

// A column covers the component of its name and those below it, as share/man does share/man/man1.
pub fn Table.covers(self, component: Route) -> Bool {
  @columns.any(column => places.is_within(component, column))
}

// A component that no column covers is never allowed.
pub fn Row.allows(self, component: Route, release: Text) -> Bool {
  claim result == any cell in @cells {
    places.is_within(component, cell.column)
      and (cell.allowed is :any_release or (cell.allowed is :one_of(names) and names.has(release)))
  }

  @cells.any(cell => places.is_within(component, cell.column) and cell.allowed.has(release))
}

fn Allowed.has(self, release: Text) -> Bool {
  match self {
    :any_release => true
    :one_of(names) => names.has(release)
  }
}

fn Table.add_line(edit self, line_number: Int, words: [Str]) {
  if @columns.is_empty() {
    for word in words { @add_column(word) }
    return
  }

  if words.size != @columns.size { fail Mistake.wrong_width }
  cells =
    List.filled_by(words.size, i => Cell { column: @columns[i], allowed: parse_cell(words[i]) })
  @rows.push(Row { line_number, cells })
}

fn Table.add_column(edit self, word: Str) {
  if word.starts_with("/") { fail Mistake.bad_column }
  folder = places.without_dots(places.route_of(word))
  column = if folder.is_empty() { components.top } else { folder }
  if @columns.any(other => places.overlap(other, column)) { fail Mistake.overlapping_columns }

  @columns.push(column)
}

fn parse_cell(word: Str) -> Allowed {
  if word == "*" { return :any_release }
  names = word.split(',').map(name => copy name)
  if names.has("") or names.has("*") { fail Mistake.bad_cell }
  :one_of(names)
}
