// Runs the built server over real sockets, on a file far larger than a solo developer's: 20,000
// customers with a year of monthly payments each, and one with a century of eventful months.
import io
import time
import ./server

const customers = 20_000

fn month(year: Int, index: Int) -> time.YearMonth {
  time.YearMonth { year: year + index / 12, month: index % 12 + 1 }
}

fn events_file() -> Text {
  var file: Text = server.header
  for index in reverse 0..12 {
    period = month(2020, index)
    for customer in 1..=customers {
      file.add("p{index},{customer},{period.first_day()},payment,basic,{period.last_day()},,\n")
    }
  }

  for index in 0..1200 {
    period = month(1900, index)
    date = period.first_day()
    file.add("p{index},0,{date},payment,basic,{period.last_day()},,\n")
    file.add("u{index},0,{date},upgrade,pro,,,\nr{index},0,{date},refund,,,,u{index}\n")
    file.add("f{index},0,{date},failed_payment,,,,\ng{index},0,{date},gift,basic,,1,\n")
  }

  file
}

fn main() {
  io.save("events.csv", events_file())
  running = server.start()
  socket = server.connect()
  for customer in 0..=customers { server.check_owns_basic(socket, customer) }
  server.stop(running)
}
