fn respelled(quantity: Quantity?, amount: Amount) -> Text {
  (quantity else panic("the test's request is valid")).spell(amount)
}

test "each of Slurm's time forms is read" {
  expect read_time("90")?.amount == 5400
  expect read_time("90:30")?.amount == 5430
  expect read_time("48:00:01")?.amount == 172_801
  expect read_time("2-12")?.amount == 216_000
  expect read_time("2-00:30")?.amount == 174_600
  expect read_time("1-01:01:01")?.amount == 90_061
}

test "a malformed or huge time is refused" {
  expect read_time(each("", "1h", "-1", "1-", "1:2:3:4", "1:2-3", "1.5", "99999999999999-0"))
    is none
}

test "a new time keeps its author's form" {
  expect respelled(read_time("600"), 3 * hour) == "180"
  expect respelled(read_time("90:00"), 5 * minute) == "05:00"
  expect respelled(read_time("48:00:00"), 3 * hour) == "03:00:00"
  expect respelled(read_time("8:00:00"), 30 * hour) == "30:00:00"
  expect respelled(read_time("8:00:00"), 30 * minute) == "0:30:00"
  expect respelled(read_time("2-0"), 3 * hour) == "0-03"
  expect respelled(read_time("07-00:00"), 25 * hour) == "01-01:00"
  expect respelled(read_time("14-00:00:00"), 25 * hour) == "1-01:00:00"
}

test "memory is read and written in its author's unit" {
  expect read_memory("4000")?.amount == 4_096_000
  expect read_memory("2g")?.amount == 2_097_152
  expect respelled(read_memory("4000"), 512_000) == "500"
  expect respelled(read_memory("64gb"), 3 << 20) == "3gb"
  expect read_memory(each("", "G", "1.5G", "4X", "4B", "-4G", "9999999999T")) is none
}

test "a measured size is rounded up" {
  expect read_measured_memory("1234K") == 1234
  expect read_measured_memory("1.50G") == 1_572_864
  expect read_measured_memory("0.01M") == 11
  expect read_measured_memory("1025") == 2
  expect read_measured_memory(each("", ".", "1.2.3G", "12Q", "99999999999999999T")) is none
}

test "evidence is shown briefly" {
  expect show_time(3725) == "01:02:05"
  expect show_time(90_061) == "1-01:01:01"
  expect show_memory(0) == "0K"
  expect show_memory(4 << 20) == "4G"
  expect show_memory((4 << 20) + 1) == "4.1G"
}

test "what's spelled reads back the same" (amount: Amount) {
  time = read_time(each("1", "1:1", "1:1:1", "1-1", "01-1:1", "1-1:1:1")) else panic("valid")
  seconds = amount - amount % time.unit()
  expect read_time(time.spell(seconds))?.amount == seconds
  expect time.step() % time.unit() == 0

  memory = read_memory(each("1", "1k", "1MB", "1G", "1T")) else panic("valid")
  size = amount - amount % memory.unit()
  expect read_memory(memory.spell(size))?.amount == size
  expect memory.step() % memory.unit() == 0
}

test "any text is read or refused" (text: Text) {
  _ = (read_time(text), read_memory(text), read_measured_memory(text))
}
