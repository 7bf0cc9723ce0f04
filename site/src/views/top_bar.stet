import ../desk
import ../rules/style { Style }
import ./file_menu { DownloadButton, FileMenu }

table specimen(shown: Style) -> Str {
  :author_date => "(Ng, 2020a)"
  :numbered    => "[1–3, 5]"
  :footnote    => "² Ibid., 12."
}

pub view TopBar() {
  <header>
    <h1>"Ibid." <small>"Essay citation editor"</small></h1>
    <div class="styles" role="group" aria-label="Citation style">
      for choice in Style.all {
        <button
          class="plain"
          aria-label={choice.label}
          aria-pressed={choice == desk.chosen_style}
          on.click={desk.choose_style(choice)}
        >
          {choice.label}
          <small>{specimen(choice)}</small>
        </button>
      }
    </div>
    <div class="actions"><DownloadButton/><FileMenu/></div>
  </header>
}
