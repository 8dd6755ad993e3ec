// What each part of the search for puzzles counts as, so that a worksheet can give up after the
// same work on any machine. A unit is about a tenth of a nanosecond on four cores. The weights were
// fitted to the times of several hundred random lessons.

// A worksheet gives up after this much without finding a puzzle. That has to take at least two
// seconds and at most about five, so it's midway, to allow for error in the weights either way.
pub const budget = 37_000_000_000

// Dealing a hand, and looking it up in a census's list or among a survey's puzzles.
pub const per_dealt_card = 200
pub const per_listed_hand = 300
pub const per_surveyed_hand = 2200

// The general tables.
pub const per_table = 1000
pub const per_split = 950
pub const per_operation = 290

// Each word of an operation's two sets, and each member that it goes through.
pub const per_operand_word = 6
pub const per_member = 110

// Each product or quotient that's tried.
pub const per_pair = 18

// Each byte of a table that's kept, or joined to others.
pub const per_byte = 2

// A table takes longer to find once they're too many for the processor's cache.
pub fn per_lookup(table_count: Size) -> Int {
  if table_count > 30_000 { 1650 } else { 640 }
}

// Jobs that are offered to the cores only get quicker if they're worth waking them for.
pub fn in_parallel(job_count: Size, total: Int) -> Int {
  if job_count < 2 { total } else { min(12_000 + total, 158_000 + 2 * total / 7) }
}

// Surveys in sums and lanes. A pass is for one operation and one choice of a hand's cards.
pub const per_summed_card = 3
pub const per_lane_pass = 1

// Surveys in blocks. The first is for a whole subset, and the rest are for its parts.
pub const per_typical_block = 1000
pub const per_block_card = 44
pub const per_run_split = 5
pub const per_queued_operand = 8
pub const per_block_products = 340
pub const per_divided_split = 9
pub const per_block_divisor = 110

// Each hand that a census has a survey list.
pub const per_census_hand = 5000
