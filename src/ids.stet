// Ids for the rows that only their camper and the rangers may see.
import codec

// Ids sort by when they were made, as those of `tx.new_id()` do. But those have a counter, from
// which a camper could work out how many rows others had been given.
pub fn new_id(now: Moment) -> Text { "{(now.ms() * 1000).hex(14)}{codec.hex(Random.bytes(9))}" }
