// What each part of the search for duplicates costs, so that a page can stop in time.
import ./family { Listing }
import ./kin { Relation }

// This many take about a second.
pub const most = 15_000_000

// The others are measured against this one.
pub const to_follow_link = 1

// In the index of births.
pub const to_seek = 20
pub const to_read_key = 5

pub const to_read_row = 40

pub fn to_read_record(listing: Listing) -> Int {
  links = Relation.all.sum(relation => listing.kin.of(relation).size)
  name_bytes = (listing.facts.given?.size else 0) + (listing.facts.surname?.size else 0)
  to_read_row + links * to_follow_link + name_bytes / 4
}

// Two people's sources are gone through side by side, and each birth of one is tried with each of
// the other's.
pub fn to_compare(sources: Int, pairs_of_births: Int) -> Int { sources + pairs_of_births }
