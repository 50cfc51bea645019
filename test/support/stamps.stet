// Records that show a consumer whether it has been given each writer's whole, once and in order.

import ./rules { check }

// A record begins with its writer, and how many of that writer's records came before it. Each byte
// after those is the writer again.
pub const header_size = 5

pub fn stamp(edit record: [u8], writer: Int, sent: Int) {
  record.fill(u8(writer))
  record.store_le32(1, u32(sent))
}

// Checks a record, and counts it in `received`, which has a count for each writer.
pub fn receive(record: [u8], edit received: [Int]) {
  writer = record[0]
  check(record[header_size..].all(byte => byte == writer), "records are whole")
  check(record.load_le32(1) == received[writer], "each writer's records come in order")
  received[writer] += 1
}
