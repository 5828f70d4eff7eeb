// A cue's text. A long one has pages of its own, which no shift has to rewrite.
import ./fields { PageNumber, PageRef, damaged }
import ./links { Link }
import ./model { Pages }
import ./pager { Snapshot, Transaction }

pub type StoredText = in_leaf(Text) | chained(PageRef)

pub fn store(edit change: Transaction, take text: Text, max_in_leaf: Size) -> StoredText {
  claim every pages: Pages {
    if succeeds and pages.agree() { pages.text(result) == (old text).bytes }
  }

  claim every pages: Pages, number: PageNumber {
    if succeeds and pages.agree() {
      change.times_spare(pages, number) + pages.text_uses(result, number)
        == (old change).times_spare(pages, number)
    }
  }

  if text.size <= max_in_leaf { return :in_leaf(text) }

  // Each page holds the next one's checksum, so the last is written first.
  var head: PageRef? = none
  parts = text.bytes.chunks(links.capacity(change.page_size())).list()
  for at, part in reverse parts {
    invariant every pages: Pages {
      if pages.agree() { pages.text_from(head) == parts[at..].flat_map(each => each) }
    }

    invariant every pages: Pages, number: PageNumber {
      if pages.agree() {
        change.times_spare(pages, number) + pages.chain_from(head).count_of(number)
          == (old change).times_spare(pages, number)
      }
    }

    head = write_part(edit change, head, part)
  }

  :chained(head else panic("a long text has at least one part"))
}

pub fn StoredText.load(self, snapshot: Snapshot) -> Text {
  claim every pages: Pages {
    if succeeds and pages.agree() { result.bytes == pages.text(self) }
  }

  if self is :in_leaf(text) { return text }
  var bytes = List<u8>(), next = @first_page()
  while next is some(page) {
    invariant every pages: Pages {
      if pages.agree() { bytes + pages.text_from(next) == pages.text(self) }
    }

    link = read_part(snapshot, page)
    bytes.extend(link.payload)
    next = link.next
  }

  bytes.into_text() else fail damaged("a cue's text isn't UTF-8")
}

// The pages that the text has to itself.
pub fn StoredText.pages(self, snapshot: Snapshot) -> List<PageRef> {
  claim every pages: Pages, number: PageNumber {
    if succeeds and pages.agree() {
      result.count(page => page.number == number) == pages.text_uses(self, number)
    }
  }

  var chain = List<PageRef>(), next = @first_page()
  while next is some(page) {
    invariant every pages: Pages, number: PageNumber {
      if pages.agree() {
        chain.count(done => done.number == number) + pages.chain_from(next).count_of(number)
          == pages.text_uses(self, number)
      }
    }

    chain.push(page)
    next = read_part(snapshot, page).next
  }

  chain
}

// Gives up the pages that the text has to itself.
pub fn StoredText.release(self, edit change: Transaction) {
  claim every pages: Pages, number: PageNumber {
    if succeeds and pages.agree() {
      change.times_spare(pages, number)
        == (old change).times_spare(pages, number) + pages.text_uses(self, number)
    }
  }

  chain = @pages(change.base)
  for at, page in chain {
    invariant every pages: Pages, number: PageNumber {
      change.times_spare(pages, number)
        == (old change).times_spare(pages, number)
          + chain[..at].count(done => done.number == number)
    }

    change.release(page)
  }
}

pub fn StoredText.first_page(self) -> PageRef? {
  if self is :chained(page) { page } else { none }
}

fn read_part(snapshot: Snapshot, page: PageRef) -> Link { links.decode(snapshot.read(page)) }

fn write_part(edit change: Transaction, next: PageRef?, part: [u8]) -> PageRef {
  change.write(links.encode(next, part))
}
