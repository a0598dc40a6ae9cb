import system { FakeLog, FakeStdout }

test "the statement ends in a fall, and the question in a rise" {
  var stdout = FakeStdout.new()
  code = with Console = edit stdout, Log = FakeLog.new() { main() }
  expect code == 0
  printed = stdout.out.utf8_lossy()
  (statement, question) = printed.cut_text("Question")
  expect statement.contains("fas   falling") and statement.contains("l     no label")
  expect question is some(text) and text.contains("fas   rising")
}
