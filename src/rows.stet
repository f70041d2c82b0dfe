// Finds the rows in CSV text, whatever their cells mean.
import csv
import ./players

pub data Lines { first: Int, last: Int }

pub type Reader {
  parser: csv.Reader,
  separator: csv.Separator,
  pub readonly wrapped_rows: List<Lines> = [],  // the rows so far that ran over several lines
}

// Quote marks have joined lines that would each be a whole row without them.
pub data RowsInQuotes { line: Int }

pub fn RowsInQuotes.message(self) -> Text {
  "line {@line}: a quote mark isn't closed until a later row"
}

pub fn Reader.new(text: Str, separator: csv.Separator) -> Reader {
  Reader { parser: csv.reader(text, separator), separator }
}

pub fn Reader.cells(self) -> [Text] { @parser.row }

// Returns the line on which the current row starts.
pub fn Reader.line(self) -> Size { @parser.line }

// Skips the rows that look blank, however many cells they have. Returns false at the end. Every row
// is read here, so this is where those of several lines are refused or recorded.
pub fn Reader.next(edit self) -> Bool {
  while @parser.next() {
    line = @line()
    line_breaks = @cells().sum(cell => cell.count("\n"))
    if line_breaks > 0 {
      if is_several_rows(@cells(), @separator) { fail RowsInQuotes { line } }
      @wrapped_rows.push(Lines { first: line, last: line + line_breaks })
    }

    if not @cells().all(cell => players.is_blank(cell)) { return true }
  }

  false
}

// CSV takes all that's between two stray quotes, such as ditto marks, for one cell. Unlike a cell
// that's just wrapped, it has several lines that would each be a whole row without the quotes.
fn is_several_rows(row: [Text], separator: csv.Separator) -> Bool {
  mark = "{Char(separator)}"
  if has_whole_rows(row.join(mark), mark, row.size) { return true }

  // The other cells' quotes may be meant, as in "Ames, Al", so each cell is also tried by itself.
  for column, cell in row {
    if not cell.has('\n') { continue }
    unquoted = mark.repeat(column) + cell + mark.repeat(row.size - 1 - column)
    if has_whole_rows(unquoted, mark, row.size) { return true }
  }

  false
}

fn has_whole_rows(unquoted: Str, mark: Str, cell_count: Int) -> Bool {
  unquoted.lines().count(line => line.count(mark) == cell_count - 1) > 1
}
