import file_details
import system { FakeDisk }
import time

with Fs, Disk, FileInfo, FileControl = FakeDisk.new()

const dispute = Dispute {
  id: "CB/1",
  network: "red",
  reason_code: "13.1",
  opened: time.Date { year: 2027, month: 1, day: 5 },
}

const slip = "exhibits/CB%2F1/slip"

test "only plain files directly in the dispute's folder, with no dot in front, are exhibits" {
  for name in ["CB%2F1/slip", "CB%2F1/.DS_Store", "CB%2F1/old/scan", "CB%2F2/theirs", "loose"] {
    Fs.write_file("exhibits/{name}", "Signed")
  }

  Fs.write_file("exhibits/CB%2F1/zero", "")
  file_details.make_symlink("slip", "exhibits/CB%2F1/link")
  file_details.make_symlink("nothing", "exhibits/CB%2F1/broken")
  expect measure(dispute) == Map.of_pairs([("slip", 6), ("zero", 0)])
}

test "no folder means no exhibits" {
  Fs.write_file(each("other", "exhibits", "exhibits/CB%2F1", "exhibits/CB%2F2/theirs"), "x")
  expect measure(dispute).is_empty() and load(dispute, [], Map()) == []
}

test "a link in the folder's place can't lead to another dispute's files" {
  Fs.write_file("exhibits/D2/theirs", "x")
  file_details.make_symlink("D2", "exhibits/CB%2F1")
  expect measure(dispute) fails io.Error { reason: :link, .. }
}

test "an exhibit or a folder that can't be read isn't taken for a missing one" {
  Fs.write_file(slip, "Signed")
  place: Path = each("exhibits", "exhibits/CB%2F1", "exhibits/CB%2F1/slip")
  file_details.chmod(place, 0)
  expect measure(dispute) fails io.Error { reason: :denied, .. }
}

test "an exhibit may hold any bytes" (contents: List<u8>) {
  Fs.write_file(slip, contents)
  expect load(dispute, ["slip"], measure(dispute)) == [Exhibit { name: "slip", contents }]
}

test "an exhibit whose size has changed since it was measured isn't loaded" {
  Fs.write_file(slip, "Signed")
  sizes = measure(dispute)
  Fs.write_file(slip, each("", "Signe", "Signed."))
  expect load(dispute, ["slip"], sizes) fails io.Error { reason: :changed, .. }
}

test "an exhibit that has become a link since it was measured isn't followed" {
  Fs.write_file(slip, "Signed")
  Fs.write_file("exhibits/D2/slip", "Theirs")
  sizes = measure(dispute)
  io.remove("exhibits/CB%2F1/slip")
  file_details.make_symlink("../D2/slip", "exhibits/CB%2F1/slip")
  expect load(dispute, ["slip"], sizes) fails io.Error { reason: :link, .. }
}

test "contents are written in standard padded base64" {
  expect json.encode(Exhibit { name: "a", contents: [0xfb, 0xff, 0xbf, 0] })
    == `{"name":"a","base64":"+/+/AA=="}`
}
