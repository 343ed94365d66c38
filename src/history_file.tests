import file_details
import system { FakeDisk }

with Fs, Disk, FileInfo, FileControl = FakeDisk.new()

test "a row that another program saves during the turn isn't lost" {
  io.save("history", "old\n")
  turn = take_turn("history")
  io.save("history", "old\ntyped\n")
  expect turn.save("history", turn.text + "sent\n") fails :not_saved(_)
  expect io.read_text("history") == "old\ntyped\n"
}

test "a read-only history gives no turn, though its folder would allow a new copy" {
  io.save("history", "old\n")
  file_details.chmod("history", 0o444)
  expect take_turn("history") fails io.Error { reason: :denied, .. }
}

test "a byte-order mark stays" {
  io.save("history", "\u{feff}old\n")
  turn = take_turn("history")
  turn.save("history", turn.text + "sent\n")
  expect io.read("history") == "\u{feff}old\nsent\n".bytes
}
