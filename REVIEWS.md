# Reviews

Each review is as it was written. Still open are bugs 4 and 5 of the first, and bugs 3 to 11 of the second. Of the gaps, the owner has decided that two sources of one year keep their names, and `[@ito; -@ng]` now names Ng. README.md has today's rules.

## 2027-01-08, at 3d77731

I read the rules, formats and views, and tried:

- About 50 odd essays in all three styles: minuses, look-alikes, pages, remarks, notes of one's own, and the gaps that README.md names.
- 30,000 random scraps of markup, each with a change of key, and with Cite and completion at every position. Nothing panicked, and no change of key changed the paper.
- Completion and 400 random steps in Chromium, and about 30 BibTeX entries, some of them broken.
- Saving a backup and getting it back, damaged backups, Delete and Undo, two tabs, and full storage. Nothing was lost.
- 2,000 imported sources and an 80,000-word essay, in the simulated browser. The import, all three styles and the Word file took 19 seconds together.

Below, `ng` is Al Ng's *Tides* (2020), and `ito` is Kei Ito's *Salt* (1999). I saw each bug on the page.

### Bugs, worst first

1. **Enter after a finished key and a colon swaps in another source.**
   - Input: with the sample's sources, type `In the words of @franklin:`, and press Enter to begin a long quotation. It's the same if `@franklin` was picked from the list.
   - Right: a new line, after "In the words of Franklin and Gosling (1953):", as the preview already had it. The key was whole, and Enter after `@watson.` does give a new line.
   - Did: the colon brought up a list with just Maddox's *Rosalind Franklin: The Dark Lady of DNA*, and Enter picked it. The essay became `In the words of @maddox`, with no colon and no new line. The quotation is credited to Maddox, and Franklin left the bibliography. An essay that cites both an author and a book about them can easily meet this.

2. **An import drops entries that it can't read, and doesn't say so.**
   - Input: import these three. The second lacks a brace, and the third is in parentheses, which BibTeX allows.

         @book{roy, author={Roy, Uma}, title={Reeds}, publisher={Faber}, year=2001}
         @book{fox, author={Fox, Di}, title={On {DNA}, publisher={Faber}, year=1990}
         @book(kay, author={Kay, Bo}, title={Dew}, publisher={Faber}, year=1991)

   - Right: `fox` and `kay` are added, or else listed as left out. README.md says that an import lists each entry that it left out.
   - Did: "Added 1 source.", with no list. The count is the only sign, which nobody would notice in a long file. The same happened to the last entry of a paste that missed its final brace, and to an entry with `note={see notes\\}`.

3. **Footnotes garble the punctuation of citations that are side by side.**
   - Input: `Two studies agree [@ng], [@ito].`, which is natural in the numbered style, where it gives "[1], [2]." Switch to footnotes.
   - Right: "Two studies agree.¹,²", since a switch of style should need no retyping.
   - Did: "Two studies agree,.¹,²" in the preview and the Word file, with "Nothing missing". The copy has ",." too. Three citations give ",,.", and a semicolon between two gives ";.". Likewise, `"stop" [@ng]...` gives “stop.”..¹, with the ellipsis cut in two.

4. **One author's works are listed out of date order if one has just an initial.**
   - Input: import `@book{z, author={Ng, A.}, title={Zinc}, publisher={Faber}, year=2024}`, and cite `[@ng; @z]` in author-date.
   - Right: 2020 before 2024. Both entries print "Ng, A.", so a reader sees one author, whose works go by year.
   - Did: it listed "Ng, A. (2024)" above "Ng, A. (2020)", and cited "(Ng, 2024; Ng, 2020)".

5. **An imported name that ends in a comma becomes one family name.**
   - Input: import a book of 1945 with `author={Orwell, George,}`, as catalogs often punctuate a name, and cite it.
   - Right: (Orwell, 1945), and "Orwell, G." in the bibliography.
   - Did: (Orwell George, 1945), and "Orwell George.", with "Nothing missing".

6. **Several pages get "p." if a word joins them.**
   - Input: `[@ng, 12 and 15]`, in author-date or the numbered style.
   - Right: "pp. 12 and 15". README.md counts both as pages, and `12, 15` gets "pp.".
   - Did: "p. 12 and 15". `12 to 14` gave "p. 12 to 14" too.

### For the owner to decide

These look deliberate, and README.md gives most of them. Only the first is ever among the things to check.

- **A minus is refused whenever two sources of one year both have one.** `Ng says [-@ng, 12]. Ito says [-@brine, 4].`, with both from 2020, prints "Ng says (Ng, 2020, p. 12). Ito says (Ito, 2020, p. 4).", which is what the ticket wanted rid of. The more minuses an essay has, the more are refused. Should the name in your sentence be enough to tell them apart?
- **A date with no name can point to the wrong source.** `[@ito; -@ng]` prints (Ito, 1999; 2020), even when a real Ito 2020 is in the bibliography. With Al Ng and Bo Ng both cited for 2020, `Ng says [-@ng]` prints "Ng says (2020)", which could be either.
- **Ibid. can seem to lend a page.** After `[@ng, 12]`, `[@ng, my translation]` prints "Ibid., my translation.", just as `[@ng, 12, my translation]` does. After `^[See @ng, p. 12.]`, `[@ng]` prints "Ibid."
- **Ibid. can drop a remark.** A second `[@ng, xii, my italics]` prints just "Ibid.", and so does a second `[@ng, 327a, my translation]`. With a plain page number, the remark is kept.
- **A key after most slashes isn't cited.** `[@ng]/@ito` prints "(Ng, 2020)/@ito", with no underline, and Ito isn't in the bibliography.
- **Some wording makes two sources look alike.** `@mcdonald's` and the company McDonald's both print "McDonald’s (2010)". In `[@ng, 7; 8, quoted in @ito]`, the numbered style's 8 reads as a source.
- **An import leaves debris.** `Reading \enquote{Hamlet}` prints "Reading enquoteHamlet", and `Ly{\ensuremath{\alpha}}` prints "Lyensuremathalpha". `Austen, Jane, 1775-1817` is cited as "Austen Jane". `edition={2nd edn}, volume={vol. 3}` prints "2nd edn ed., Vol. vol. 3".
- **An apostrophe that begins a word curls the wrong way,** so `the '90s` prints "the ‘90s".

## 2027-01-08, second review, at c0aa510

The code is the same as above, so those six bugs stand, and aren't repeated. I looked where that review didn't, always on the built page in Chromium:

- Completion and Cite in the middle of text that's already there, keys that move the caret, and Undo and Redo after a change of key or of essay.
- BibTeX with odd names, accents and links, and how styles shorten, sort and punctuate odd titles and quotations.
- 120 random libraries of sources that clash, in all three styles. SPEC.md's three rules held in every one.
- Printing, in dark mode too, a phone's screen, and downloads under odd titles.
- Speed. A file of 3,000 entries took 7 seconds to import, and a second import added nothing. With 80,000 words and 500 sources, a keystroke took under 0.4 seconds.

`ng` and `ito` are as above, and the other keys with no entry given are the sample's.

### Bugs, worst first

1. **Completion deletes the writer's next word inside a citation.**
   - Input: in `So [@cobb; but see @sayre].`, put the caret just before "but". Type `@madd`, pick Maddox by Enter or a click, and type `; `.
   - Right: `So [@cobb; @maddox; but see @sayre].` Outside brackets, completion does keep the next word.
   - Did: "but" was deleted with no warning, and it printed "(Cobb & Comfort, 2023; Maddox, 2002; see Sayre, 1975)". A source that disagreed now reads as support. "contra" went the same way from `[contra @cobb]`.

2. **Initials are dropped or made up.**
   - Input: import an article with `author={Watson, James D and Crick, Francis HC}`, and books with `author={Tolkien, JRR}` and `author={Tocqueville, Alexis de}`. Cite them in author-date or the numbered style.
   - Right: "Crick, F. H. C.", as in the sample, "Tolkien, J. R. R." and "Tocqueville, A. de". Catalogs often run initials together, and "de" isn't a given name.
   - Did: "Crick, F. H.", "Tolkien, J." and "Tocqueville, A. D.", with "Nothing missing".

3. **An import misspells a letter that has two accents.**
   - Input: import a book with `author={Nguy{\~{\^e}}n, Du}` and `title={Truy{\d{\^e}}n}`, and cite it.
   - Right: Nguyễn and *Truyện*.
   - Did: Nguyên, which is another name, and *Truyên*, in every style and with "Nothing missing". It looks right at a glance, unlike the debris above.

4. **An import breaks a link that has braces.**
   - Input: import and cite books with `url={https://example.org/a{\_}b}` and `doi={{10.1038/171737a0}}`. Those are ordinary BibTeX, and a title loses such braces.
   - Right: `https://example.org/a_b` and `https://doi.org/10.1038/171737a0`.
   - Did: `https://example.org/a{_}b` and `{10.1038/171737a0}`, with "Nothing missing". `url={\url{https://example.org/c}}` gave `url{https://example.org/c}`.

5. **After the caret has moved away, Enter still completes at the old place.**
   - Input: the essay has the lines `One says so ` and `Two.`. At the end of the first, type `@watson`. Press Ctrl+End and Enter, and type `Three.`
   - Right: a third line. Left and Home close the list, since the caret has left the key.
   - Did: the list stayed open, and Enter sent the caret back, so the first line became `One says so @watsonThree.` It also stays open after Ctrl+Home, Ctrl+Left, Shift+Right, Page Up and Ctrl+A.

6. **A short note cuts a title inside a quotation or a parenthesis.**
   - Input: with footnotes, cite these books by Roy, and then cite them again where ibid. can't be used: `Reading 'Ode to a Nightingale' Again`, `Growing Up (Slowly and Alone) in Leeds` and `"Call Me Ishmael: Loomings" Revisited`.
   - Right: short titles that close what they open.
   - Did: `Roy, Reading ‘Ode`, `Roy, Growing Up (Slowly` and `Roy, “Call Me Ishmael`.

7. **A title that begins with a quotation mark is listed before A.**
   - Input: cite `ng`, and a web page with no author that's called `"We Were Wrong," Says Minister`. Or cite Roy's `Apples` and `"Zinc" and Its Uses`, both of 2001.
   - Right: the page under W, after Ng, and *Apples* before *“Zinc”*, since that's where a reader looks for them.
   - Did: the page was first in the bibliography, and *“Zinc”* was before *Apples*, in author-date and with footnotes. *“Zinc”* got 2001a.

8. **Footnotes add a period to a quoted question that ends in italics or an inner quotation.**
   - Input: `He asks "*Why?*" [@ng].` and `He asks "what is 'time?'" [@ng].`
   - Right: no period, as `He asks "Why?" [@ng].` gives “Why?”¹.
   - Did: “*Why?*.”¹ and “what is ‘time?’.”¹

9. **An import takes a work by other authors for one that's here.**
   - Input: import two books under one key, with the same title, publisher and year. One is by `Kay, Bo and Ito, Kei`, and the other by `Kay, Ben and Ito, Yu`.
   - Right: both are added. README.md leaves an entry out under its key only if no detail disagrees.
   - Did: the second was left out, and the list said that it was here already. Titles of `C++ Primer` and `C\# Primer` were taken for one too.

10. **The word "page" is taken for a label when no number follows it.**
    - Input: `[@ng, page numbers missing]` and `[@ito, pages unnumbered]`.
    - Right: the words as typed, as for `[@ng, epilogue]`.
    - Did: "(Ng, 2020, p. numbers missing)" and "(Ito, 1999, p. unnumbered)". Footnotes dropped the word, as in "(Faber, 2020), numbers missing."

11. **A quotation that breaks off with a dash gets an opening mark at its end.**
    - Input: `"But I—" she began.`
    - Right: “But I—” she began.
    - Did: “But I—“ she began. Likewise, `pre-"modern"` gave pre-”modern”.

### For the owner to decide

- **A deleted source's key passes to a new one.** Cite `@roy2001`, delete that source, and add another Roy of 2001 with the key left blank. The old citations now credit the new book, and lose their underline. That suits typing the same book again, but nothing tells the two cases apart.
- **A key straight after a Chinese character isn't cited.** Chinese has no spaces, so `据@ng所说` and `[见@ito]` are natural. They're printed as typed, with no underline.
- **An import ignores some fields without saying so.** `subtitle` is dropped, so *Works: The Poems* and *Works: The Plays* both print as *Works*. A `@misc` loses its site's name from `journal` or `howpublished`, and `year={1990-1995}` becomes 1990.
- **A citation that's used as a noun vanishes from its sentence in footnotes.** `As shown in [@ito], it is` suits the numbered style, but becomes "As shown in,¹ it is", and isn't among the things to check.
- **A typed "n.d." sorts last, and a blank year first.** So one author's "n.d.-a" and "n.d.-b" can have dated works between them. "c. 1600" comes after 2001.
- **A very long title may stop a download.** The file is named after the whole title. With 245 bytes or more, which is about 130 Russian letters, neither the Word file nor the backup arrived, and 230 worked. I don't count it as a bug, since my Chromium had no window, and one that has may ask for another name.
