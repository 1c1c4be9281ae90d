import system { FakeDisk }
import ./player { Player }

with Fs, Disk, FileInfo, FileControl = FakeDisk.new()

test "a wide terminal shows the loom beside the bench" {
  var player = Player()
  expect not player.press("\t").contains("╦")
  player.session.resize((each(132, 201), 40))
  expect player.screen().contains("╦{"═".repeat(48)}╦") and player.screen().contains("Tied for")
}
