import ./console { Event }
import ./fixtures { close, council, leave, motion, open, sit, timed }

fn minutes_of(records: [Record]) -> Text {
  var output = ""
  held = meeting.reconstruct(records, council())
  write(records, held, none, none, council(), piece => output.add(piece.utf8_lossy()))
  output
}

test "the records' order is kept, even if the clock runs backward" {
  events: List<Event> = [sit(1, 101), sit(2, 102), motion(1), motion(2), open(2), close(2)]
    + [leave(2), sit(1, 103), open(1), close(1)]
  var records = timed(events)
  for at, edit record in records { record.time = Moment.from_seconds(59 - at) }

  lines = minutes_of(records).lines().filter(line => line.contains(" at ") or line.starts_with("Q"))
  expect lines == [
    "Question 2: A motion",
    "  Result: NOT DECIDED, as there was no quorum (vote 1 of 1, closed at 00:00:54)",
    "Ben Hartley left at 00:00:53",
    "Ada Okafor left at 00:00:52",
    "Carmen Ruiz joined at 00:00:52",
    "Question 1: A motion",
    "  Result: NOT DECIDED, as there was no quorum (vote 1 of 1, closed at 00:00:50)",
  ]
}
