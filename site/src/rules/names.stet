// Whose the rows are.
import unicode
import ./ledger { Posting }

// For each row, `firsts` has the earliest row with the same name, whose spelling is the one shown.
pub type Names { cells: List<Text>, firsts: List<Size> }

// Takes a cell for every row of the paste.
pub fn Names.new(take cells: List<Text>) -> Names {
  var first_by_key = Map<Text, Size>(), firsts = List<Size>()
  for row, cell in cells {
    firsts.push(first_by_key.get_or_insert(unicode.name_key(cell), row))
  }

  Names { cells, firsts }
}

// One name's rows among those of a finding. `first` is the row where the name is first written.
pub data Share { first: Size, rows: List<Posting> }

// The most rows come first, and ties go by their first row here.
pub fn Names.shares(self, rows: [Posting]) -> List<Share> {
  var shares = List<Share>()
  for first, own in rows.group_by(it => @firsts[it.row]) { shares.push(Share { first, rows: own }) }
  shares.sort_by(share => -share.rows.size)
  shares
}

// Returns none for the empty cells.
pub fn Names.name_of(self, share: Share) -> Text? {
  name = unicode.trim(@cells[share.first])
  if name.is_empty() { none } else { name }
}

// A large supplier has most of everything, so its count among all that's tested goes with it.
pub data Majority { name: Text, count: Int, tested_count: Int }

// The name that has over half of some rows. The empty cells aren't one.
pub fn Names.majority(self, rows: [Posting], tested: [Posting]) -> Majority? {
  share = try @shares(rows).first()
  if share.rows.size * 2 <= rows.size { return none }
  Majority {
    name: try @name_of(share),
    count: share.rows.size,
    tested_count: tested.count(it => @firsts[it.row] == share.first),
  }
}
