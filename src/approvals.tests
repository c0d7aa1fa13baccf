import system { FakeDisk }
import ./rows { BadLine }
import ./samples { word_of }

with Fs, Disk, FileInfo, FileControl = FakeDisk.new()

const two_lines = "barnabókasafn\t[[barna bóka] safn]\nhús\thús\tintended\n"

test "approved entries are saved and read back, and open ones are left out" {
  var (file, _) = open("approved.tsv")
  expect file.save([Entry.new(word_of("a+b"), none)] + parse(two_lines)) is none
  expect io.read_text("approved.tsv") == two_lines
  expect open("approved.tsv").1 == parse(two_lines)
}

test "a session can't save over what another has saved" {
  var (first, _) = open("approved.tsv")
  var (second, _) = open("approved.tsv")
  expect first.save(parse(two_lines)) is none
  expect second.save(parse(each("", two_lines))) fails io.Error { reason: :changed, .. }
  expect io.read_text("approved.tsv") == two_lines
}

test "a power cut at any step of a save leaves the old approvals or the new" {
  before = "ab\t[a b]\n"
  io.save("approved.tsv", before)
  var (file, _) = open("approved.tsv")
  Disk.power_loss_after = each(0..10)
  is_confirmed = (file.save(parse(two_lines)) is none) catch _ { false }
  Disk.restart(each(0..10))
  after = io.read_text("approved.tsv")
  expect after == two_lines or (after == before and not is_confirmed)
}

test "a damaged file is refused and left alone" {
  line = each(
    "ab",
    "ab\t[a b",
    "áb\t[a b]",
    "ba\t[a b]",
    "ab\t[a b]\tx",
    "\u{200b}\t\u{200b}\tintended",
    "barnabókasafn\t[barna [bóka safn]]",
  )
  io.save("approved.tsv", two_lines + line)
  expect open("approved.tsv") fails BadLine { number: 3, .. }
  expect io.read_text("approved.tsv") == two_lines + line
}
