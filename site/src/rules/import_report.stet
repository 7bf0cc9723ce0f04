// What an import did that the writer wouldn't take for granted.
import json { Json }
import ./draft { Draft }
import ./search { which_book }
import ./source { Source }

// What became of an entry, with the key of the source that it's here as.
pub type Fate = added(Text) | taken_for(Text) | blank

pub data Notice { name: Text, came_as: Text, fate: Fate }
pub data ImportReport { added: Int, left_out: Int, notices: List<Notice> }
pub ImportReport is Json

pub fn report_on(entries: [Draft], fates: [Fate]) -> ImportReport {
  require fates.size == entries.size

  // An entry is listed unless it was added under the key that it came with.
  claim every at, entry in entries {
    fates[at] == :added(entry.key) or result.notices.has(notice_of(entry, fates[at]))
  }

  claim every notice in result.notices { notice.fate != :added(notice.came_as) }

  var notices = List<Notice>()
  for at, entry in entries {
    if fates[at] != :added(entry.key) { notices.push(notice_of(entry, fates[at])) }
  }

  added = fates.count(it => it is :added(_))
  ImportReport { added, left_out: fates.size - added, notices }
}

fn notice_of(entry: Draft, fate: Fate) -> Notice {
  Notice { name: name_of(entry.unkeyed()), came_as: entry.key, fate }
}

fn name_of(entry: Source) -> Text {
  untitled = entry.creators().first().map(it => "An entry by {it.family}") else "An entry"
  name = if entry.get(:title).is_empty() { untitled } else { entry.get(:title) }
  [name, which_book(entry)].filter(it => not it.is_empty()).join(", ")
}

pub fn ImportReport.summary(self) -> Text {
  remark = if @left_out > 0 { " Left out {@left_out}, as blank or already here." } else { "" }
  "Added {@added.with_noun("source", "sources")}.{remark}"
}
