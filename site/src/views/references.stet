// The bibliography at the end of the preview.
import ../desk
import ../rules/naming { Named }
import ./words { Words }

pub view References() {
  if desk.listed.entries.is_empty() { return }
  <h3>{desk.chosen_style.list_heading}</h3>
  <ul class.numbered={desk.chosen_style == :numbered}>
    for entry in desk.listed.entries key entry.work.source.key {
      <li>
        if desk.chosen_style == :numbered { <span class="entry-number">"[{entry.number}]"</span> }
        <span class="reference">
          <Words spans={desk.chosen_style.reference(Named { ..entry.work, shows_gaps: true })}/>
        </span>
      </li>
    }
  </ul>
}
