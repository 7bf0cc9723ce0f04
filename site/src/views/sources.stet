// The list of every source, cited or not.
import icons { Icon }
import ../desk
import ../rules/citable { Citable }
import ../rules/search { byline, search, which_book }
import ../rules/source { Source }
import ./essay_field
import ./import_dialog { start_import }
import ./import_reports { ImportReports }
import ./source_form { add_source, edit_source }
import ./words { Words }

pub view Sources() {
  var query = ""
  live shown = search(desk.shelf.sources, @query)

  <section class="column">
    <header>
      <h2>"Sources"</h2>
      <small class="tally">"{desk.listed.entries.size} of {desk.shelf.sources.size} cited"</small>
      <button class="small" aria-label="Add a source" on.click={add_source()}>
        <Icon name={icons.plus}/>"Add"
      </button>
    </header>
    <div class="tools">
      <input
        type="search"
        aria-label="Find a source"
        placeholder="Find by author or title"
        value={edit @query}
      />
      <button class="ghost" on.click={start_import()}>"Import"</button>
    </div>
    <ImportReports/>
    <div class="scroller">
      <ul tabindex="-1">
        for listed in @shown { <SourceRow listed={listed}/> }
      </ul>
      if desk.shelf.sources.is_empty() {
        <p class="muted">"No sources yet. Add each one once, and cite it as often as you like."</p>
      } else if @shown.is_empty() {
        <p class="muted">"No source matches that."</p>
      }
    </div>
  </section>
}

view SourceRow(listed: Source) {
  live times_cited = desk.places_citing(listed.key).size
  live missing = listed.missing().map(it => it.label.lower_ascii())

  <li>
    <button
      class="plain summary"
      aria-label="Edit {listed.key}"
      on.click={edit_source(listed.key, listed.missing().first() else :authors)}
    >
      <strong>{byline(listed)}</strong>
      <span class="title"><Words spans={Citable { source: listed }.title()}/></span>
      if not which_book(listed).is_empty() { <span class="which-book">{which_book(listed)}</span> }
      <small>
        <span class="key">"@{listed.key}"</span>
        <span class="use">
          if @times_cited == 0 { "not cited" } else { "cited {@times_cited}×" }
        </span>
        if not @missing.is_empty() { <span class="flaw">"no {@missing.join(", ")}"</span> }
      </small>
    </button>
    <button
      class="ghost small cite"
      aria-label="Cite {listed.key}"
      on.click={essay_field.cite(listed.key)}
    >
      "Cite"
    </button>
  </li>
}
