import system { FakeDisk }

test "a back that's replaced after the listing isn't vouched for"
    with Fs, Disk, FileInfo, FileControl = FakeDisk.new() {
  Fs.write_file("art/back.png", "old")
  art = ArtFolder.open("art")
  expect art.digest("back.png") == sha256.sha256("old")
  io.save("art/back.png", "new")
  expect art.digest("back.png") fails io.Error { reason: :changed, .. }
}
