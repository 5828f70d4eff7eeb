// A cue's text. A long one has pages of its own, which no shift has to rewrite.
import ./fields { PageRef, damaged }
import ./links
import ./pager { Snapshot, Transaction }

pub type StoredText = in_leaf(Text) | chained(PageRef)

pub fn store(edit change: Transaction, take text: Text, max_in_leaf: Size) -> StoredText {
  if text.size <= max_in_leaf { return :in_leaf(text) }

  // Each page holds the next one's checksum, so the last is written first.
  var head: PageRef? = none
  for part in reverse text.bytes.chunks(links.capacity(change.page_size())).list() {
    head = change.write(links.encode(head, part))
  }

  :chained(head else panic("a long text has at least one part"))
}

pub fn StoredText.load(self, snapshot: Snapshot) -> Text {
  if self is :in_leaf(text) { return text }
  var bytes = List<u8>()
  @each_page(snapshot, (_, part) => bytes.extend(part))
  bytes.into_text() else fail damaged("a cue's text isn't UTF-8")
}

// The pages that the text has to itself.
pub fn StoredText.pages(self, snapshot: Snapshot) -> List<PageRef> {
  var pages = List<PageRef>()
  @each_page(snapshot, (page, _) => pages.push(page))
  pages
}

fn StoredText.each_page(self, snapshot: Snapshot, visit: fn(PageRef, [u8])) {
  :chained(first) = self else return
  var next: PageRef? = first
  while next is some(page) {
    link = links.decode(snapshot.read(page))
    visit(page, link.payload)
    next = link.next
  }
}
