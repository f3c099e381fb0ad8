import runtime
import sim
import tasks

test "each field keeps its own value, and stays inside its record" {
  var memory = List.filled(3 * record_size, u8(0))
  for i, field in Measure.all { set_measure(edit memory, 1, field, u16(0xffff - i)) }
  for i, field in Link.all { set_link(edit memory, 1, field, u32(0xffff_ff00 + i)) }
  set_serial(edit memory, 1, u64.max_value())

  for i, field in Measure.all { expect measure(memory, 1, field) == 0xffff - i }
  for i, field in Link.all { expect link(memory, 1, field) == 0xffff_ff00 + i }
  expect serial(memory, 1) == u64.max_value()
  expect memory[..record_size].all(byte => byte == 0)
  expect memory[2 * record_size..].all(byte => byte == 0)
}

// Gives a record a gap of this size, which stops at the right edge of the widest atlas.
pub fn set_gap(edit memory: [u8], record: Record, size: u16) {
  set_measure(edit memory, no_record, :start, 65_535)
  set_measure(edit memory, record, :end, 65_535 - size)
}

// Runs code that should panic, and returns its message, which is empty for a failed `require`.
pub fn panic_of(misuse: concurrent fn()) -> Text? {
  sim.allow_panics(1)
  tasks.isolated(() => misuse()) catch _ { return runtime.last_stop()?.message }
  none
}

pub fn gap_size(memory: [u8], record: Record) -> u16 {
  measure(memory, link(memory, record, :next), :start) - measure(memory, record, :end)
}
