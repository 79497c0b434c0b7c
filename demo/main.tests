import system { FakeLog, FakeStdout }

test "the export holds up the script, and the later filter doesn't" {
  var stdout = FakeStdout.new()
  code = with Console = edit stdout, Log = FakeLog.new() { main() }
  expect code == 0
  expect stdout.out.utf8_lossy().trim_end() == """
    photo    |        @@@@@@@@        |
    blurred  |     .:-+#%@@%#+-:.     |
    export borrows the blurred photo in place, at address 72
    the script's next allocation is queued behind: export
    invert asks for a direct borrow, and gets one that's copied
    export ends, and the collection moves its photo to 40
    the script has its 24 bytes
    inverted |@@@@@@@@        @@@@@@@@|
    """
}
