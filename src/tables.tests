// Reads back the table that `run`, `compare` or `choose` printed.

// Each cell is under its column's heading.
pub data Row { cells: Map<Text, Text> }

pub fn Row.cell(self, heading: Str) -> Text {
  @cells.get(heading) else panic("the table has that column")
}

// All of the cells, with a space between them.
pub fn Row.text(self) -> Text { @cells.values().join(" ") }

// The table runs from its headings to a blank line, or to the end of the output.
pub fn rows_in(output: Str) -> List<Row> {
  lines = output.lines()
  top = lines.find_where(line => line.trim().starts_with("margin ")) else panic("there's a table")
  headings = lines[top].words().list()
  below = lines[top + 1..]
  below[..below.find("") else below.size].map(line => {
    words = line.words().list()
    expect words.size == headings.size

    var cells = Map<Text, Text>()
    for column, heading in headings { cells[heading] = words[column] }
    Row { cells }
  })
}

pub fn only_row_in(output: Str) -> Row {
  [row] = rows_in(output) else panic("the table has one row")
  row
}
