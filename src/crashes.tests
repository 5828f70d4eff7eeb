// What the engine does after a kill or a power cut. recovery.tests tries the same on bare pages.
import file_details
import io
import system { FakeDisk }
import ./edits { EditList }
import ./index { NewCue, Request, WrongRevision }
import ./places
import ./plain_list { Past, create_film, long_cue, new_model, page_size, stretch }
import ./times { Period }

with Fs, Disk, FileInfo, FileControl = FakeDisk.new()

test "once a retry has been refused, power cuts don't take back the first try" {
  set_time_limit(120s)
  var model = new_model()
  model.add([NewCue { period: Period { start: 0, end: 1 }, text: "" }])
  shift = Request.shift(times.all_time, 5)
  Disk.snapshot_at = each(0..10)
  _ = index.apply("film", shift, if_revision: 1)

  with Fs, Disk, FileInfo, FileControl = Disk.at_snapshot() {
    _ = index.apply("film", shift, if_revision: 1) catch WrongRevision(_) {}
    Disk.restart(0)

    Disk.garbles_torn_writes = true
    Disk.power_loss_after = each(0..3)
    _ = index.status("film") catch _ {}
    Disk.restart(each(0..20))
    expect index.query("film", times.all_time).map(cue => cue.period.start) == [5]
  }
}

test "an index recovers from a lost block of its header, with pages left over after its end" {
  create_film(each(Past.all))
  var contents = Fs.files["film"]
  before = index.query("film", times.all_time)
  size = contents.size
  lost_size = each(places.header_size, places.block_size)
  contents[each(places.headers)..][..lost_size].fill(each(u8(0), 'a'))
  Fs.files["film"] = contents + List.filled(each(100, 2 * places.block_size), u8('b'))
  expect index.query("film", times.all_time) == before

  _ = index.apply("film", each(Request.add([]), Request.add([long_cue()])))
  after = index.check("film")
  expect not after.has_damaged_header and after.cue_count >= before.size
  expect size <= Fs.files["film"].size == places.first_page + after.page_count * page_size
}

// ## A disk that has no sync

type Reading = query | status | check | dry_run

fn Reading.answer(self) -> Text {
  match self {
    :query => "{index.query("film", times.all_time)}"
    :status => "{index.status("film")}"
    :check => "{index.check("film")}"
    :dry_run => "{index.preview("film", EditList.of([stretch(0, 500, 0)]))}"
  }
}

test "wherever a change was killed, a disk with no sync can be read, but not changed" {
  set_time_limit(120s)
  create_film(:one_cue)
  Disk.snapshot_at = each(0..10)
  _ = index.apply("film", :shift(times.all_time, 5))

  with Fs, Disk, FileInfo, FileControl = Disk.at_snapshot() {
    if each(none, places.primary_header, places.mirror_header) is some(at) {
      Fs.files["film"][at + places.revision_byte] ^= 1
    }

    reading = each(Reading.all)
    file_details.chmod("film", 0o444)
    expected = reading.answer()
    file_details.chmod("film", 0o644)

    // Nothing reaches the disk, not even a second sync.
    changes = Disk.changes_tried
    Disk.sync_yielding.answer_next(:failed(:invalid))
    expect reading.answer() == expected
    expect Disk.changes_tried == changes

    Disk.sync_yielding.answer_next(:failed(:invalid))
    expect index.apply("film", :add([])) fails io.Error { reason: :invalid, .. }
  }
}
