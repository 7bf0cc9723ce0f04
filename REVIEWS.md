# Reviews

## 2027-01-08, at 3d77731

I read the rules, formats and views, and tried:

- About 50 odd essays in all three styles: minuses, look-alikes, pages, remarks, notes of one's own, and the gaps that README.md names.
- 30,000 random scraps of markup, each with a change of key, and with Cite and completion at every position. Nothing panicked, and no change of key changed the paper.
- Completion and 400 random steps in Chromium, and about 30 BibTeX entries, some of them broken.
- Saving a backup and getting it back, damaged backups, Delete and Undo, two tabs, and full storage. Nothing was lost.
- 2,000 imported sources and an 80,000-word essay, in the simulated browser. The import, all three styles and the Word file took 19 seconds together.

Below, `ng` is Al Ng's *Tides* (2020), and `ito` is Kei Ito's *Salt* (1999). I saw each bug on the page.

### Bugs, worst first

1. **Enter after a finished key and a colon swaps in another source.**
   - Input: with the sample's sources, type `In the words of @franklin:`, and press Enter to begin a long quotation. It's the same if `@franklin` was picked from the list.
   - Right: a new line, after "In the words of Franklin and Gosling (1953):", as the preview already had it. The key was whole, and Enter after `@watson.` does give a new line.
   - Did: the colon brought up a list with just Maddox's *Rosalind Franklin: The Dark Lady of DNA*, and Enter picked it. The essay became `In the words of @maddox`, with no colon and no new line. The quotation is credited to Maddox, and Franklin left the bibliography. An essay that cites both an author and a book about them can easily meet this.

2. **An import drops entries that it can't read, and doesn't say so.**
   - Input: import these three. The second lacks a brace, and the third is in parentheses, which BibTeX allows.

         @book{roy, author={Roy, Uma}, title={Reeds}, publisher={Faber}, year=2001}
         @book{fox, author={Fox, Di}, title={On {DNA}, publisher={Faber}, year=1990}
         @book(kay, author={Kay, Bo}, title={Dew}, publisher={Faber}, year=1991)

   - Right: `fox` and `kay` are added, or else listed as left out. README.md says that an import lists each entry that it left out.
   - Did: "Added 1 source.", with no list. The count is the only sign, which nobody would notice in a long file. The same happened to the last entry of a paste that missed its final brace, and to an entry with `note={see notes\\}`.

3. **Footnotes garble the punctuation of citations that are side by side.**
   - Input: `Two studies agree [@ng], [@ito].`, which is natural in the numbered style, where it gives "[1], [2]." Switch to footnotes.
   - Right: "Two studies agree.¹,²", since a switch of style should need no retyping.
   - Did: "Two studies agree,.¹,²" in the preview and the Word file, with "Nothing missing". The copy has ",." too. Three citations give ",,.", and a semicolon between two gives ";.". Likewise, `"stop" [@ng]...` gives “stop.”..¹, with the ellipsis cut in two.

4. **One author's works are listed out of date order if one has just an initial.**
   - Input: import `@book{z, author={Ng, A.}, title={Zinc}, publisher={Faber}, year=2024}`, and cite `[@ng; @z]` in author-date.
   - Right: 2020 before 2024. Both entries print "Ng, A.", so a reader sees one author, whose works go by year.
   - Did: it listed "Ng, A. (2024)" above "Ng, A. (2020)", and cited "(Ng, 2024; Ng, 2020)".

5. **An imported name that ends in a comma becomes one family name.**
   - Input: import a book of 1945 with `author={Orwell, George,}`, as catalogs often punctuate a name, and cite it.
   - Right: (Orwell, 1945), and "Orwell, G." in the bibliography.
   - Did: (Orwell George, 1945), and "Orwell George.", with "Nothing missing".

6. **Several pages get "p." if a word joins them.**
   - Input: `[@ng, 12 and 15]`, in author-date or the numbered style.
   - Right: "pp. 12 and 15". README.md counts both as pages, and `12, 15` gets "pp.".
   - Did: "p. 12 and 15". `12 to 14` gave "p. 12 to 14" too.

### For the owner to decide

These look deliberate, and README.md gives most of them. Only the first is ever among the things to check.

- **A minus is refused whenever two sources of one year both have one.** `Ng says [-@ng, 12]. Ito says [-@brine, 4].`, with both from 2020, prints "Ng says (Ng, 2020, p. 12). Ito says (Ito, 2020, p. 4).", which is what the ticket wanted rid of. The more minuses an essay has, the more are refused. Should the name in your sentence be enough to tell them apart?
- **A date with no name can point to the wrong source.** `[@ito; -@ng]` prints (Ito, 1999; 2020), even when a real Ito 2020 is in the bibliography. With Al Ng and Bo Ng both cited for 2020, `Ng says [-@ng]` prints "Ng says (2020)", which could be either.
- **Ibid. can seem to lend a page.** After `[@ng, 12]`, `[@ng, my translation]` prints "Ibid., my translation.", just as `[@ng, 12, my translation]` does. After `^[See @ng, p. 12.]`, `[@ng]` prints "Ibid."
- **Ibid. can drop a remark.** A second `[@ng, xii, my italics]` prints just "Ibid.", and so does a second `[@ng, 327a, my translation]`. With a plain page number, the remark is kept.
- **A key after most slashes isn't cited.** `[@ng]/@ito` prints "(Ng, 2020)/@ito", with no underline, and Ito isn't in the bibliography.
- **Some wording makes two sources look alike.** `@mcdonald's` and the company McDonald's both print "McDonald’s (2010)". In `[@ng, 7; 8, quoted in @ito]`, the numbered style's 8 reads as a source.
- **An import leaves debris.** `Reading \enquote{Hamlet}` prints "Reading enquoteHamlet", and `Ly{\ensuremath{\alpha}}` prints "Lyensuremathalpha". `Austen, Jane, 1775-1817` is cited as "Austen Jane". `edition={2nd edn}, volume={vol. 3}` prints "2nd edn ed., Vol. vol. 3".
- **An apostrophe that begins a word curls the wrong way,** so `the '90s` prints "the ‘90s".
