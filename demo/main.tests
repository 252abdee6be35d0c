import system { FakeLog, FakeStdout }

test "the erratum gets its record back, and keeps it" {
  var stdout = FakeStdout.new()
  code = with Console = edit stdout, Log = FakeLog.new() { main() }
  expect code == 0
  expect stdout.out.utf8_lossy() == """
    With the mistake:
      9107031 -> 31452104
      77000456123 -> 31452104
      404 -> unknown
      aliases of 31452104: [9107031, 18442010, 31999887, 77000456123]
    After undoing it:
      9107031 -> 31452104
      77000456123 -> 31999887
      404 -> unknown
      aliases of 31452104: [9107031, 18442010]
    Refused: 31999887 and 31452104 were declared distinct

    """
}
