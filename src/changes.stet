// Follows a document's tracked changes. They're listed once, and the body has marks that name them.
import ./etree { Element }

pub type Kind = insertion | deletion | formatting
pub data Change { kind: Kind, author: Text }

// If a mark makes no sense, there's no telling which text was discarded.
pub data BadMark { id: Text }

pub BadMark is Shown {
  fn text(self) -> LogLine {
    "the file is damaged: the marks of tracked change {@id} don't match"
  }
}

// A region has several changes if one person deleted what another had inserted.
type Region { changes: List<Change> = [], deleted: Element? = none }

pub type Tracker { regions: Map<Text, Region>, open: Map<Text, List<Change>> }

pub fn Tracker.of(body: Element) -> Tracker {
  var tracker = Tracker { regions: Map(), open: Map() }
  tracker.find_regions(body)
  tracker
}

fn Tracker.find_regions(edit self, parent: Element) {
  for node in parent.children {
    :element(element) = node else continue
    if element.name == "text:changed-region" {
      id = element.attribute("text:id") else element.attribute("xml:id") else ""
      if @regions.has(id) { fail BadMark { id } }
      @regions[id] = Region.of(element, id)
    } else {
      @find_regions(element)
    }
  }
}

table kind_named(name: Str) -> Kind? {
  "text:insertion"     => :insertion
  "text:deletion"      => :deletion
  "text:format-change" => :formatting
  else                 => none
}

fn Region.of(listing: Element, id: Str) -> Region {
  var region = Region {}
  for node in listing.children {
    :element(element) = node else continue
    kind = kind_named(element.name) else continue
    region.changes.push(Change { kind, author: author_of(element) else "Unknown Author" })
    if kind == :deletion and region.deleted is none { region.deleted = element }
  }

  if region.changes.is_empty() { fail BadMark { id } }
  region
}

fn author_of(change: Element) -> Text? {
  info = try change.child("office:change-info")
  name = (try info.child("dc:creator")).text()
  if name.is_blank() { none } else { name.trim() }
}

pub fn Tracker.start(edit self, id: Str) {
  region = @regions.get(id) else fail BadMark { id }
  if @open.has(id) { fail BadMark { id } }
  @open[id] = region.changes
}

pub fn Tracker.end(edit self, id: Str) { _ = @open.swap_remove(id) else fail BadMark { id } }

// Returns the element that holds the text which a change deleted. It only does so once.
pub fn Tracker.take_deleted(edit self, id: Str) -> Element? {
  edit region = @regions.get(id) else fail BadMark { id }
  region.deleted.take()
}

// The changes that have started and not ended.
pub fn Tracker.current(self) -> List<Change> { @open.values().flat_map(changes => changes) }

pub fn Tracker.finish(self) {
  for id, _ in @open { fail BadMark { id } }
}
