// How much work a sheet gets. A budget counts the measurements that are laid out.
import ./sheets { Sheet }

// An ordinary job has up to this many rooms and slips. It mustn't reach the limit on the search,
// nor go without quantities for having too many combinations.
pub const ordinary_rooms = 12
pub const ordinary_slips = 2

// This is for the search for corrections, and lasts ten seconds to a minute.
pub const search_budget = 150_000_000

// This is for working out the quantities with each combination of corrections, and lasts a few
// seconds.
pub const quantities_budget = 5_000_000

// The hardest of 2,600 made-up ordinary jobs took half of the search's budget, so a sheet of their
// size gets four times as much.
pub fn search_budget_for(sheet: Sheet) -> Int {
  if sheet.rooms.size <= ordinary_rooms { 4 * search_budget } else { search_budget }
}
