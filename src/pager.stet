// The pages of an open archive, decoded and cached.
import io
import lru { Lru }
import ./branch { Branch }
import ./free_page { FreePage }
import ./header { Header }
import ./leaf { Leaf }
import ./page { Damaged, PageNumber, damaged }
import ./page_file { PageFile }
import ./text_page { TextPage }
import ./transaction { Transaction }

// A reader only comes back to the branches above it.
const reader_cache_pages = 64

pub type Node = leaf(Leaf) | branch(Branch) | text(TextPage) | free(FreePage)

// The first byte of a page's payload.
const leaf_kind = 'L'
const branch_kind = 'B'
const text_kind = 'T'
const free_kind = 'F'

spec fn stored(node: Node) -> [u8] {
  match node {
    :leaf(held) => [leaf_kind] + leaf.stored(held)
    :branch(held) => [branch_kind] + branch.stored(held)
    :text(held) => [text_kind] + text_page.stored(held)
    :free(held) => [free_kind] + free_page.stored(held)
  }
}

spec fn fits(node: Node) -> Bool {
  match node {
    :leaf(held) => held.fits()
    :branch(held) => held.fits()
    :text(_) | :free(_) => true
  }
}

fn Node.encode(self) -> List<u8> {
  claim fits(self) and result == stored(self) and result.size <= page.payload_size

  var out = List<u8>()
  out.reserve(page.payload_size)
  match self {
    :leaf(held) => {
      out.push(leaf_kind)
      held.encode_to(edit out)
    }
    :branch(held) => {
      out.push(branch_kind)
      held.encode_to(edit out)
    }
    :text(held) => {
      out.push(text_kind)
      held.encode_to(edit out)
    }
    :free(held) => {
      out.push(free_kind)
      held.encode_to(edit out)
    }
  }

  out
}

fn decode_node(payload: [u8]) -> Node? {
  claim every node: Node {
    if fits(node) and payload.starts_with(stored(node)) { result == node }
  }

  match try payload.first() {
    pager.leaf_kind => :leaf(try leaf.decode(payload[1..]))
    pager.branch_kind => :branch(try branch.decode(payload[1..]))
    pager.text_kind => :text(try text_page.decode(payload[1..]))
    pager.free_kind => :free(try free_page.decode(payload[1..]))
    else => none
  }
}

// A page of any kind reads back as it was written.
pub proof fn pages_read_back(number: PageNumber, node: Node) {
  claim if node.encode() returns payload {
    decode_node(page.unseal(number, page.seal(number, payload))) == node
  }
}

type Cached { node: Node, is_dirty: Bool }

// Where a pager's pages come from, and whether it may change them.
type Source = reading(PageFile) | changing(Transaction)

fn Source.read<T: Owned, E>(self, number: PageNumber, use: fn([u8]) -> T fails E) -> T {
  match self {
    :reading(file) => file.read(number, use)
    :changing(begun) => begun.read(number, use)
  }
}

fn Source.transaction(edit self) -> edit Transaction {
  :changing(begun) = edit self else panic("a change has begun")
  begun
}

// Only `trim` evicts, so a page may be overfull or half rearranged until then.
pub type Pager {
  pub header: Header,
  source: Source,
  cache_pages: Size,
  cache: Lru<PageNumber, Cached> = Lru.new(max_entries: Int.max_value(), max_weight: 0),
  has_edits: Bool = false,  // to any page, even one that has left the cache since
}

// The payloads of the pages that an empty archive has.
pub fn new_archive() -> List<List<u8>> { [Header {}.encode(), Node.leaf(leaf.empty()).encode()] }

pub fn reader_of(take file: PageFile) -> Pager {
  Pager { header: read_header(file), source: :reading(file), cache_pages: reader_cache_pages }
}

fn read_header(file: PageFile) -> Header {
  claim if succeeds { last header.decode returned found and result == found }

  file.read(0, header.decode)
}

pub fn Pager.into_file(take self) -> PageFile {
  :reading(file) = take @source else panic("no change has begun")
  file
}

// Lets writers in while `wait` runs. Pages may have split or shifted by the time it returns, so a
// reader has to find its place again by key.
pub fn Pager.unlock_during<E>(edit self, wait: fn() fails E) {
  :reading(file) = edit @source else panic("no change has begun")
  if file.unlock_during(wait) {
    @header = read_header(file)
    @cache.clear()
  }
}

// Goes on from reading to a change, in a turn that no other command shares. It commits all that
// `edits` does, or none of it if that fails.
pub fn Pager.change<E>(take self, cache_pages: Size, edits: fn(edit Pager) fails E) {
  committed = @header
  begun = transaction.begin(@into_file(), committed.page_count)
  var writer = Pager { header: committed, source: :changing(begun), cache_pages }
  edits(edit writer) catch failure {
    // This only frees space, and the next writer does it too.
    writer.source.transaction().discard() catch _ {}
    fail failure
  }

  if writer.has_edits or writer.header != committed { writer.commit() }
}

fn Pager.commit(take self) {
  for number in @cache.entries.map(cached => cached.key).sorted() {
    cached = @cache.lookup(number) else panic("it was just listed")
    if cached.is_dirty { @source.transaction().write(number, cached.node.encode()) }
  }

  :changing(begun) = take @source else panic("a change has begun")
  begun.commit(@header.encode())
}

pub fn Pager.sync_tidying(edit self) { @source.transaction().sync_tidying() }

// Brings the cache back down to its size. Call it between operations.
pub fn Pager.trim(edit self) {
  while @cache.size() > @cache_pages and @cache.pop_oldest() is some((number, cached)) {
    if cached.is_dirty { @source.transaction().write(number, cached.node.encode()) }
  }
}

// Stores a new page in place of a free one, or else at the end of the file.
pub fn Pager.add(edit self, take node: Node) -> PageNumber {
  claim if old @header.first_free_page is not none { @header.page_count == old @header.page_count }

  // It never takes the place of a page that's in use.
  claim if succeeds {
    result == old @header.page_count or Pager.next_free(_, result) returned _
  }

  number = @header.first_free_page else @header.page_count
  if @header.first_free_page is none {
    @header.page_count += 1
  } else {
    @header.first_free_page = @next_free(number)
    @header.free_count =
      Size.of(@header.free_count - 1) else fail damaged(0, "it counts too few free pages")
  }

  @overwrite(number, node)
  number
}

// Erases a page that nothing leads to any more, and keeps it for `add`.
pub fn Pager.free(edit self, number: PageNumber) {
  claim @header.first_free_page == number and @header.page_count == old @header.page_count

  @overwrite(number, :free(FreePage { next: @header.first_free_page }))
  @header.first_free_page = number
  @header.free_count += 1
}

// The free page that comes after this one.
pub fn Pager.next_free(edit self, number: PageNumber) -> PageNumber? {
  :free(held) = @node(number, will_edit: false) else fail damaged(number, "it isn't free")
  held.next
}

fn Pager.overwrite(edit self, number: PageNumber, take node: Node) {
  _ = @cache.put(number, Cached { node, is_dirty: true }, weight: 0)
  @has_edits = true
}

fn Pager.node(edit self, number: PageNumber, will_edit: Bool) -> edit Node
    fails io.Error | Damaged {
  index = @cache.find_index(number) else @load(number)
  edit cached = @cache.value(index)
  if will_edit { (cached.is_dirty, @has_edits) = (true, true) }
  cached.node
}

// Returns the page's index in the cache.
fn Pager.load(edit self, number: PageNumber) -> Int {
  if number >= @header.page_count { fail damaged(number, "it's past the last page") }
  node = @source.read(number, decode_node) else fail damaged(number, "its contents are invalid")
  _ = @cache.put(number, Cached { node, is_dirty: false }, weight: 0)
  @cache.peek_index(number) else panic("it was just cached")
}

// A `read_` call lends its page to `use`, which can't change it. So every change is made through an
// `edit_` call, which marks the page to be saved. The pager knows nothing of fences, so a leaf is
// usually read by `index.read_checked_leaf`.
pub fn Pager.read_leaf<T: Owned, E>(
  edit self,
  number: PageNumber,
  use: fn(Leaf) -> T fails E,
) -> T {
  :leaf(held) = @node(number, will_edit: false) else fail damaged(number, "it isn't a leaf")
  use(held)
}

pub fn Pager.edit_leaf(edit self, number: PageNumber) -> edit Leaf fails io.Error | Damaged {
  :leaf(held) = edit @node(number, will_edit: true) else fail damaged(number, "it isn't a leaf")
  held
}

pub fn Pager.read_branch<T: Owned, E>(
  edit self,
  number: PageNumber,
  use: fn(Branch) -> T fails E,
) -> T {
  :branch(held) = @node(number, will_edit: false) else fail damaged(number, "it isn't a branch")
  use(held)
}

pub fn Pager.edit_branch(edit self, number: PageNumber) -> edit Branch fails io.Error | Damaged {
  :branch(held) = edit @node(number, will_edit: true) else fail damaged(number, "it isn't a branch")
  held
}

pub fn Pager.read_text<T: Owned, E>(
  edit self,
  number: PageNumber,
  use: fn(TextPage) -> T fails E,
) -> T {
  :text(held) = @node(number, will_edit: false) else fail damaged(number, "it isn't text")
  use(held)
}

pub fn Pager.edit_text(edit self, number: PageNumber) -> edit TextPage fails io.Error | Damaged {
  :text(held) = edit @node(number, will_edit: true) else fail damaged(number, "it isn't text")
  held
}
