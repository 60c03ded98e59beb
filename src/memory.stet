// Says whether the history has room to grow, which it does by moving to a list of twice the size.
import server/config

const bytes_per_cycle_to_read = 96  // This is enough for that move.

// Recording asks for more than reading does. So a run that went on until it was full still opens
// under the same limit, with the log's buffers beside it.
const bytes_per_cycle_to_record = bytes_per_cycle_to_read + 32

pub fn has_room_to_record(cycles: Size) -> Bool {
  config.has_memory_for_growth(cycles * bytes_per_cycle_to_record)
}

pub fn has_room_to_read(cycles: Size) -> Bool {
  config.has_memory_for_growth(cycles * bytes_per_cycle_to_read)
}
