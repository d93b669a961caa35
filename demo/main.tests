import system { FakeLog, FakeStdout }

test "the demo plans the morning" {
  var stdout = FakeStdout.new()
  code = with Console = edit stdout, Log = FakeLog.new() { main() }
  expect code == 0
  expect stdout.out.utf8_lossy().lines() == [
    "Earliest to Iona, if ready at 07:30:",
    "  Oban 08:30 to Mull 09:20, then Mull 10:00 to Iona 10:40 (130 min)",
    "Latest to Iona, to be there by 10:30:",
    "  Oban 07:00 to Mull 07:50, then Mull 08:05 to Iona 08:45 (105 min)",
    "Quickest to Iona:",
    "  Oban 11:00 to Iona 12:15 (75 min)",
    "Worthwhile departures to Iona, from 06:00 to 12:00:",
    "  Oban 07:00 to Mull 07:50, then Mull 08:05 to Iona 08:45 (105 min)",
    "  Oban 08:30 to Mull 09:20, then Mull 10:00 to Iona 10:40 (130 min)",
    "  Oban 11:00 to Iona 12:15 (75 min)",
    "Reachable from Oban, if ready at 07:30:",
    "  Oban at 07:30",
    "  Mull at 09:20",
    "  Iona at 10:40",
    "To Iona with an hour on Mull, if ready at 06:00:",
    "  Oban 07:00 to Mull 07:50, then Mull 09:30 to Iona 10:10 (190 min)",
    "  Ashore from 07:50 to 09:30",
    "From Craignure to Iona, with 1 change:",
    "  On at Craignure 08:00, off at Fionnphort 09:10",
    "  On at Fionnphort 09:20, off at Iona 09:30",
  ]
}
