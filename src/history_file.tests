import system { FakeDisk }

with Fs, Disk, FileInfo, FileControl = FakeDisk.new()

test "a row that another program saves during the turn isn't lost" {
  io.save("history", "old\n")
  turn = take_turn("history")
  io.save("history", "old\ntyped\n")
  expect turn.save("history", turn.text + "sent\n") fails :not_saved(_)
  expect io.read_text("history") == "old\ntyped\n"
}
