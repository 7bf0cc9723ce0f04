// What an import did that the writer wouldn't take for granted.
import json { Json }
import ./draft { Draft }
import ./search { which_book }
import ./source { Source }

// What became of an entry, with the key of the source that it's here as.
pub type Fate = added(Text) | taken_for(Text) | blank

pub data Notice { name: Text, came_as: Text, fate: Fate }

// `left_out` doesn't count the entries that couldn't be read, whose keys are empty if they had
// none.
pub data ImportReport {
  added: Int,
  left_out: Int,
  notices: List<Notice>,
  unread_keys: List<Text> = [],
}

pub ImportReport is Json

pub fn report_on(entries: [Draft], fates: [Fate], unread_keys: [Text]) -> ImportReport {
  require fates.size == entries.size

  // An entry is listed unless it was added under the key that it came with.
  claim every at, entry in entries {
    fates[at] == :added(entry.key) or result.notices.has(notice_of(entry, fates[at]))
  }

  claim every notice in result.notices { notice.fate != :added(notice.came_as) }
  claim result.unread_keys == unread_keys

  var notices = List<Notice>()
  for at, entry in entries {
    if fates[at] != :added(entry.key) { notices.push(notice_of(entry, fates[at])) }
  }

  added = fates.count(it => it is :added(_))
  ImportReport { added, left_out: fates.size - added, notices, unread_keys }
}

fn notice_of(entry: Draft, fate: Fate) -> Notice {
  Notice { name: name_of(entry.unkeyed()), came_as: entry.key, fate }
}

fn name_of(entry: Source) -> Text {
  untitled = entry.creators().first().map(it => "An entry by {it.family}") else "An entry"
  name = if entry.get(:title).is_empty() { untitled } else { entry.get(:title) }
  [name, which_book(entry)].filter(it => not it.is_empty()).join(", ")
}

pub fn ImportReport.lists_nothing(self) -> Bool { @notices.is_empty() and @unread_keys.is_empty() }

pub fn ImportReport.summary(self) -> Text {
  unread = @unread_keys.size
  if unread > 0 and @added + @left_out == 0 {
    return "No entry could be read, so nothing was added."
  }

  var summary = "Added {@added.with_noun("source", "sources")}."
  if @left_out > 0 {
    summary.add(" Left out {@left_out}, as blank or already here.")
  }

  if unread > 0 {
    summary.add(" Couldn’t read {unread.with_noun("entry", "entries")}.")
  }

  summary
}
