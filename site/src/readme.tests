// README.md's examples for a newcomer, which have to run as they're shown there.
import test_tabs { css, open_tab }
import ./import_steps { import_entries }
import ./rules/printed { body }
import ./rules/style { Style }

test "the first essay is printed as shown, in each style" with test_tabs {
  set_time_limit(120s)
  tab = open_tab("/")
  tab.click("Start your own")
  import_entries(tab, [
    `@book{ng, author={Ng, Al}, title={Tides}, publisher={Faber}, year=2020}`,
    `@book{ito, author={Ito, Kei}, title={Salt}, publisher={Faber}, year=1999}`,
    `@book{roy, author={Roy, Uma}, title={Reeds}, publisher={Faber}, year=2001}`,
  ])
  tab.type(
    "Essay text",
    "@ng [12] calls the sea slow. Marshes are slower [@ito, 4], and older [@ito, 9]. Most agree [@ng; @ito; @roy].",
  )

  preview = css(".paper p, .notes li, .paper > h3, .entry-number, .reference")
  expect tab.texts(preview) == [
    "Ng (2020, p. 12) calls the sea slow. Marshes are slower (Ito, 1999, p. 4), and older (Ito, 1999, p. 9). Most agree (Ito, 1999; Ng, 2020; Roy, 2001).",
    "References",
    "Ito, K. (1999). Salt. Faber.",
    "Ng, A. (2020). Tides. Faber.",
    "Roy, U. (2001). Reeds. Faber.",
  ]

  tab.click("Numbered")
  expect tab.texts(preview) == [
    "Ng [1, p. 12] calls the sea slow. Marshes are slower [2, p. 4], and older [2, p. 9]. Most agree [1–3].",
    "References",
    "[1]",
    "A. Ng, Tides. Faber, 2020.",
    "[2]",
    "K. Ito, Salt. Faber, 1999.",
    "[3]",
    "U. Roy, Reeds. Faber, 2001.",
  ]

  tab.click("Footnotes")
  expect tab.texts(preview) == [
    "Ng1 calls the sea slow. Marshes are slower,2 and older.3 Most agree.4",
    "Al Ng, Tides (Faber, 2020), 12.",
    "Kei Ito, Salt (Faber, 1999), 4.",
    "Ibid., 9.",
    "Ng, Tides; Ito, Salt; Uma Roy, Reeds (Faber, 2001).",
    "Bibliography",
    "Ito, Kei. Salt. Faber, 1999.",
    "Ng, Al. Tides. Faber, 2020.",
    "Roy, Uma. Reeds. Faber, 2001.",
  ]
}

fn table_row(essay: Str) -> List<Text> { Style.all.map(it => body(it, essay)) }

test table_row {
  "So [@ng, 12]."                  => ["So (Ng, 2020, p. 12).", "So [1, p. 12].", "So.^1"]
  "@ng argues"                     => ["Ng (2020) argues", "Ng [1] argues", "Ng^1 argues"]
  "@ng's [12] view"                => ["Ng’s (2020, p. 12) view", "Ng’s [1, p. 12] view", "Ng’s^1 view"]
  "So [@ng, as cited in @ito, 4]." => ["So (Ng, 2020, as cited in Ito, 1999, p. 4).", "So [1, as cited in 2, p. 4].", "So.^1"]
  "Ng agrees [-@ng, 12]."          => ["Ng agrees (2020, p. 12).", "Ng agrees [1, p. 12].", "Ng agrees.^1"]
}
