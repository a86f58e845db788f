// Helpers that the tests share.
import time { Date }

pub fn april(day: Int) -> Date { Date.of(2027, 4, day) else panic("April has that day") }

pub fn hotels_csv(rows: [Str]) -> Text {
  "id,name,reference,check_in,check_out,beds,price,free_until,late_fee\n" + rows.join("\n")
}
