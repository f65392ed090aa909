# You Supply the Clues

A locked-room mystery that nobody has solved, because nobody has done it yet. The Crystal Swan has
vanished and left a puddle. Six guests, six methods and four motives make 144 solutions, and the page
has no favourite.

In each chapter Inspector Dowse makes an inquiry, and you choose what she finds. The board strikes
out the solutions that your clue contradicts. When one is left, she gathers the guests and explains
it from your own clues. Try to keep her guessing until Chapter Eight, and then to do that with each
of the six guests as the thief.

- **Point at a result** to see what it would strike out, or at a suit on the board to read it.
- **The tabs** turn back to any chapter, where you can rewrite the book from there.
- **Ask your editor** says how long each choice can last, and **Why this inquiry?** shows the
  Inspector's working.
- **The facts** has everything that's known before the first chapter.
- **Your shelf** keeps the books that you finish, and a link lends one to a friend. The shelf and the
  book in progress are saved in your browser.

It's written in Stet, whose pages are experimental, and has only been tried in Chromium. These need
Node 22.15 or later:

    stet run --watch    # serves it at http://127.0.0.1:8080
    stet test           # runs the tests, some of them in Chromium
    stet prove          # proves the claims
    stet release        # writes the site to site/dist

## The rules, and how they're checked

The proofs are about the code in site/src/rules. That the page shows their answers is only tested.

**Every offered clue leaves at least one solution standing, and the count is exact.** It's proved
that the solutions standing are just those that fit every clue so far, each counted once, and that
there's always at least one. An offer's number is the number that's left if you take it. Every
result of the inquiry that's still possible is offered, and each rules something out. A test plays
all 144 books through the page, and compares each offer with the board's number and its marks.

**The detective picks the inquiry that best divides the solutions.** You choose the result, so "best"
is taken to mean that its largest share is smallest. Ties go to the inquiry that leaves fewest on
average, and then to a fixed order. It's proved that none of her 13 inquiries does better on those
two measures, and that whatever happened, each has exactly one result.

**The final explanation agrees with every clue, and relies on no new fact.** It's proved that the
verdict fits every clue, that she is given all of your clues to mention and no others, and that the
ones her argument rests on leave no other solution. Nobody is cleared while a solution still blames
them, and only the thief can have lied. The wording is only tested: in all 144 books, each sentence
that she quotes was shown in a chapter or is in The facts. The few words that join those sentences
were checked by reading.

These are only tested, though in every position of the game: that no book runs past eight chapters,
that each guest can be unmasked in the eighth, and that the editor's hints are right. Saving, the
shelf, links and the drawings are tested on examples.

No proof reads English. That a clue's sentence means what its code does was checked by reading, by
counting each clue's solutions by hand, and by a test of the clues that clear or convict a witness.

## The code

| In site/src | |
|-|-|
| rules/ | The solutions, the clues, the detective, the story and the summation, with their claims |
| words/ | The cast, and the prose of the chapters and the summation |
| art/ | The portraits and the rooms, in SVG |
| views/ | The book, the board and the dialogs |
| desk.stet | What's saved |

The detective always makes the same choice in the same position, so each solution ends exactly one
book, and rules/library.stet works them all out when the page is built. The clues were tuned so that
always taking the largest number usually falls short. Changing what a clue allows, or the order of the
inquiries, changes the books, and so changes what old links lead to.

The page uses Stet's look, icons, dialog, tabs and toasts. It leaves out these parts:

- **tooltips,** since a mark on the board has to be readable by a tap. A caption does that job.
- **data_table,** since the board is a drawing and the notebook is a bar chart, and neither has
  anything to sort or filter.
- **undo,** since a book is a list of clues, and rewriting just shortens it.
- **the tabs widget for the chapters,** which are a table of contents. Turning to one moves the focus
  to its title, where the widget would keep it on the tab.
