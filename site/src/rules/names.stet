// Whose the rows are.
import unicode
import ./ledger { Posting }
import ./total

// For each row, `firsts` has the earliest row with the same name, whose spelling is the one shown.
pub type Names { cells: List<Text>, firsts: List<Size> }

// Takes a cell for every row of the paste.
pub fn Names.new(take cells: List<Text>) -> Names {
  claim result.cells == old cells and result.firsts.size == result.cells.size
  claim every row, first in result.firsts { is_first_spelling(result.cells, row, first) }

  var first_by_key = Map<Text, Size>(), firsts = List<Size>()
  for row, cell in cells {
    invariant firsts.size == row
    invariant every key, first in first_by_key {
      first < row and unicode.name_key(cells[first]) == key
    }

    invariant every earlier in 0..row {
      first_by_key.get(unicode.name_key(cells[earlier])) == firsts[earlier]
        and firsts[earlier] <= earlier
    }

    firsts.push(first_by_key.get_or_insert(unicode.name_key(cell), row))
  }

  Names { cells, firsts }
}

spec fn is_first_spelling(cells: [Text], row: Int, first: Int) -> Bool {
  0 <= first <= row < cells.size
    and unicode.name_key(cells[first]) == unicode.name_key(cells[row])
    and every earlier in 0..first {
      unicode.name_key(cells[earlier]) != unicode.name_key(cells[row])
    }
}

// One name's rows among those of a finding. `first` is the row where the name is first written.
pub data Share { first: Size, rows: List<Posting> }

// The most rows come first, and ties go by their first row here.
pub fn Names.shares(self, rows: [Posting]) -> List<Share> {
  require every it in rows { it.row < @firsts.size }

  // Each name comes once, with just its own rows.
  claim result.all_distinct(share => share.first)
  claim every share in result {
    share.rows.size > 0 and share.rows == rows.filter(it => @firsts[it.row] == share.first)
  }

  // The names' counts and totals add up to the table's, to any number of decimals.
  claim result.sum(share => share.rows.size) == rows.size
  claim every decimals: Int {
    result.sum(share => share.rows.sum(it => total.units(it, decimals)))
      == rows.sum(it => total.units(it, decimals))
  }

  claim every i in 1..result.size { result[i - 1].rows.size >= result[i].rows.size }

  groups = rows.group_by(it => @firsts[it.row])
  var shares = groups.map((first, own) => Share { first, rows: own })
  shares.sort_by(share => -share.rows.size)
  prove every it in rows { shares.any(share => share.first == @firsts[it.row]) }
  proof parts_add_up(@firsts, rows, shares, _ => 1)
  prove every share in shares { share.rows.sum(_ => 1) == share.rows.size }
  proof sum_same(shares, share => share.rows.sum(_ => 1), share => share.rows.size)
  prove shares.sum(share => share.rows.sum(_ => 1)) == rows.sum(_ => 1)
  prove every decimals: Int {
    shares.sum(share => share.rows.sum(it => total.units(it, decimals)))
      == rows.sum(it => total.units(it, decimals))
  } by {
    parts_add_up(@firsts, rows, shares, it => total.units(it, decimals))
  }

  shares
}

// A sum over some names' shares is the sum over the rows that have those names.
proof fn parts_add_up(firsts: [Size], rows: [Posting], shares: [Share], term: fn(Posting) -> Int) {
  require every it in rows { it.row < firsts.size }
  require shares.all_distinct(share => share.first)
  require every share in shares {
    share.rows == rows.filter(it => firsts[it.row] == share.first)
  }

  claim shares.sum(share => share.rows.sum(term))
    == rows.sum(it => if shares.any(share => share.first == firsts[it.row]) { term(it) } else { 0 })

  last = shares.last() else return
  parts_add_up(firsts, rows, shares[..shares.size - 1], term)
  filter_sum(rows, it => firsts[it.row] == last.first, term)
}

// Returns none for the empty cells.
pub fn Names.name_of(self, share: Share) -> Text? {
  name = unicode.trim(@cells[share.first])
  if name.is_empty() { none } else { name }
}

// A large supplier has most of everything, so its count among all that's tested goes with it.
pub data Majority { name: Text, count: Int, tested_count: Int }

// The name that has over half of some rows. The empty cells aren't one.
pub fn Names.majority(self, rows: [Posting], tested: [Posting]) -> Majority? {
  // Nobody is named for half of the rows or fewer, or with another name's counts.
  claim if result is some(most) {
    most.count * 2 > rows.size and any first: Size {
      first < @cells.size
        and most.name == unicode.trim(@cells[first])
        and not most.name.is_empty()
        and most.count == rows.count(it => @firsts.get(it.row) == first)
        and most.tested_count == tested.count(it => @firsts.get(it.row) == first)
    }
  }

  share = try @shares(rows).first()
  if share.rows.size * 2 <= rows.size { return none }
  Majority {
    name: try @name_of(share),
    count: share.rows.size,
    tested_count: tested.count(it => @firsts[it.row] == share.first),
  }
}
