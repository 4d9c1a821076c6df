import system { FakeLog, FakeStdin, FakeStdout }

fn run(input: [u8]) -> (Int, Text) {
  var stdout = FakeStdout.new()
  code = with Stdin = FakeStdin.new(input), Console = edit stdout, Log = FakeLog.new() { main() }
  (code, stdout.out.utf8_lossy())
}

expect run("NAME  LAST SEEN\nann   yesterday\nbob")
  == (
    0,
    `{"line":2,"fit":"aligned","cells":{"NAME":"ann","LAST SEEN":"yesterday"}}`
      + "\n"
      + `{"line":3,"fit":"aligned","cells":{"NAME":"bob","LAST SEEN":""}}`
      + "\n",
  )

expect run("") == (1, "")
expect run([255]) == (1, "")
