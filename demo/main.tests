import system { FakeLog, FakeStdout }

test "the limit follows the backend, and most checkouts get through a flood of exports" {
  var stdout = FakeStdout.new()
  code = with Console = edit stdout, Log = FakeLog.new() { main() }
  output = stdout.out.utf8_lossy()
  expect code == 0 and output.lines().size == 3
  for line in output.lines() {
    numbers = line.words().filter_map(word => word.trim_suffix(";").to_int())
    [workers, limit, checkouts, refused_checkouts, exports, refused_exports] =
      numbers else panic("a line has six numbers")
    expect workers / 2 < limit < workers * 3
    expect checkouts > 10 * refused_checkouts and 0 < exports < refused_exports
  }
}
