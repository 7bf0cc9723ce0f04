# Who Saw the Double Helix?

In April 1953, @helix proposed a structure for DNA in little more than a page. It was one of four papers that made the case that spring [@helix; @wilkins; @franklin; @genetical], using a method that a father and son had worked out forty years before [@father; @son].

The story that most people know is Watson's, in which one glance at a photograph gives the game away [@watson, ch. 23]. He casts Rosalind Franklin as an obstacle [@watson, ch. 2], and makes amends only in his last pages [@watson, epilogue].

## A fourth partner

Her biographer finds a careful experimenter, who was close to the answer herself [@maddox]. Letters that came to light later go further, and show her as an equal member of a group of *four* [see @cobb; @maddox]. Her own paper, after all, already called the structure "probably helical" [@franklin, 741].
