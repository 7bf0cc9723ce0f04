// Lists the entries that imports gave new keys, left out or couldn't read.
import ../desk
import ../rules/import_report { Notice }

pub view ImportReports() {
  if desk.import_reports.is_empty() { return }

  <section class="report" aria-label="What the import changed">
    <header>
      <h3>"After importing"</h3>
      <button class="small" aria-label="Dismiss the list" on.click={desk.dismiss_import_reports()}>
        "Dismiss"
      </button>
    </header>
    // A new key starts it from the top, where the latest import is.
    <div class="scroller" tabindex="0" key={desk.import_reports.size}>
      for at, report in desk.import_reports key at {
        <p role="status">{report.summary()}</p>
        <ul>
          for position, unread in report.unread_keys key position {
            <li><UnreadEntry name={unread}/> " couldn’t be read, and was left out."</li>
          }
          for position, notice in report.notices key position { <Line notice={notice}/> }
        </ul>
      }
    </div>
  </section>
}

view Line(notice: Notice) {
  <li>
    <cite>{notice.name}</cite>
    if notice.came_as.is_empty() {
      " came with no key"
    } else {
      " came as " <Key name={notice.came_as}/>
    }
    match notice.fate {
      :added(key) => { ", and is now " <Key name={key}/> "." }
      :taken_for(key) => {
        ", and was left out because it’s here as " <Key name={key}/> "."
      }
      :blank => ", and was left out because it has no author or title."
    }
  </li>
}

pub view UnreadEntry(name: Str) {
  if name.is_empty() { "An entry with no key" } else { <Key name={name}/> }
}

view Key(name: Str) { <span class="key">{name}</span> }
