// The bibliography at the end of the preview.
import ../desk
import ../rules/bibliography { Entry }
import ../rules/citable { Citable }
import ./tour
import ./words { FixableWords }

pub view References() {
  if desk.listed.entries.is_empty() { return }
  <h3>{desk.chosen_style.list_heading}</h3>
  <small class="hint">"Click an entry to visit each place that cites it."</small>
  <ul class.numbered={desk.chosen_style == :numbered}>
    for entry in desk.listed.entries key entry.work.source.key { <Reference entry={entry}/> }
  </ul>
}

view Reference(entry: Entry) {
  live key: Text = entry.key()
  live times_cited = desk.places_citing(@key).size

  // The button is for the keyboard, and its click reaches the whole entry's handler.
  <li class.toured={tour.is_touring(@key)} on.click={tour.visit(@key)}>
    if desk.chosen_style == :numbered { <span class="entry-number">"[{entry.number}]"</span> }
    <span class="reference">
      <FixableWords
        spans={desk.chosen_style.reference(Citable { ..entry.work, shows_gaps: true })}
      />
    </span>
    <button
      id="entry-{@key}"
      class="plain times"
      aria-label="Visit {@times_cited.with_noun("citation", "citations")} of {@key}"
    >
      "{@times_cited}×"
    </button>
  </li>
}
