# You Supply the Clues

A locked-room mystery that nobody has solved, because nobody has done it yet. The Crystal Swan has
vanished and left a puddle. Six guests, six methods and four motives make 144 solutions, and the page
has no favourite.

In each chapter Inspector Dowse makes an inquiry, and you choose what she finds. The board strikes
out the solutions that your clue contradicts. When one is left, she gathers the guests and explains
it from your own clues. Try to keep her guessing until Chapter Eight, and then to do that with each
of the six guests as the thief.

- **Point at a result** to see what it would strike out, or at a suit on the board to read it.
- **The tabs** turn back to any chapter, where you can rewrite the book from there. **Undo**
  takes that back.
- **Ask your editor** says how long each choice can last, and **Why this inquiry?** shows the
  Inspector's working.
- **The facts** has everything that's known before the first chapter.
- **Commissions** has eight more puzzles, which are described below.
- **Your shelf** keeps the books that you finish, and a link lends one to a friend. The shelf and the
  books in progress are saved in your browser, and a warning stays up while any of them isn't.
- **In a high-contrast theme,** the board takes the theme's colors, and a suit that's out is hollow.

It's written in Stet, whose pages are experimental, and has only been tried in Chromium. These need
Node 22.15 or later:

    stet run --watch    # serves it at http://127.0.0.1:8080
    stet test           # runs the tests, some of them in Chromium. --scripts adds those in test/
    stet prove          # proves the claims
    stet release        # writes the site to site/dist

## The commissions

A commission is the same mystery, with some things ruled out before the Inspector arrives. The game
with nothing ruled out is the original case. **Commissions** lists all nine, and none is locked.

| | Name | Ruled out | Solutions | Last chapter |
|-|-|-|-|-|
| 1 | A Clear Conscience | Canon Teal, the otter | 100 | Seven |
| 2 | No Hard Feelings | Lady Heron, the ice double, revenge | 75 | Seven |
| 3 | Nothing to Fear | Freddie Snipe, fear | 90 | Seven |
| 4 | A Tight Fit | Lola Plover, the ice key | 100 | Eight |
| 5 | The Silent Bugle | Colonel Coot | 120 | Eight |
| 6 | The One That Got Away | Lady Heron, the fishing rod | 100 | Eight |
| 7 | Without a Bang | Dr. Bittern, the ice key | 100 | Eight |
| 8 | No Love Lost | Canon Teal, the fishing rod, love | 75 | Seven |

- The Prologue and The facts say what's ruled out and why. It's never counted or accused, and the
  summation takes it as given. A clue keeps all its own words, in every commission. They may mention
  what's ruled out, but she never says that a clue clears it or rules it out.
- A book that reaches the last chapter wins its commission. Every commission can be won, and no book
  runs longer. One is begun if its book in progress has a clue, or it has a book on the shelf.
- Under the letter for a full-length book, a button opens the first of the eight that isn't won.
- Where several offers could have lasted, the letter compares yours with the one that leaves the most
  solutions, and then the most suspects.
- Each has its own book in progress, its own Undo and its own part of the shelf. The trophies belong
  to the original, and so does whatever was saved or lent before there were commissions.
- A warning of damage says which commission it's for, and shows in all of them.
- `?commission=3` opens the third, and `?commission=3&book=60` lends one of its books. An unknown
  book gives a notice and your own book for that commission. An unknown commission gives a notice and
  your own original book.

## A cleared witness's word

Four clues are a guest's unsupported word, whose meaning depends on whether that guest is the thief.
If none of the solutions standing as the chapter opens has the witness as the thief, one more sentence
follows the meaning. It's the same whether an earlier clue or the commission cleared them.

| Clue | Sentence |
|-|-|
| no_romance | She has already been cleared, so the motive was not love. |
| dark_prayer | He has already been cleared, so the motive was revenge. |
| missing_tonic | She has already been cleared, so the motive was fear. |
| silent_night | She has already been cleared, so no door, hatch or skylight was opened in the night. |

- It's on the offer and in the written chapter, in lent books too. Neither that chapter's own clue nor
  a later one adds it or takes it away.
- A step of the summation has it only if its chapter has it, and the commission or her earlier steps
  have cleared that witness. Otherwise the step gives the fact and the meaning alone. A red herring
  shows only its fact.
- No other clue has one. The Colonel and Freddie are never questioned once they're cleared.

## The rules, and how they're checked

Each rule is for the original and all eight commissions. The proofs are about the code in
site/src/rules. They take `Clue.allows` as saying what each clue means, and the table `Commission` as
saying what's ruled out. Three things that several rules depend on are only tested:

- **That the page shows the proved answers.** One test plays through every position of all nine, and
  reads back the offers, the hints, the notebook, the board and the summation.
- **That the list of all 904 books is right.** Links, the shelf, wins, trophies and the editor's hints
  and letter look books up in it. Each book's number, clues and verdict are compared with
  lent_books.txt and lent_commissions.txt.
- **Reading and writing the browser's storage, and hearing of other tabs' saves.** What a tab makes of
  what it has read is proved, as described below.

**Every commission can be won, and what it rules out is never counted or accused.** It's proved that
each has a story that a reader could write and that closes in its last chapter, that no story runs
longer, and that no solution standing, and no verdict, has its guest, method or motive. It's also
proved which books win a commission or a trophy, when a commission is begun, and which comes next.
It's only tested that the commissions rule out what's listed above, and that the summation doesn't
rule those things out a second time.

**Every offered clue leaves at least one solution standing, and the count is exact.** It's proved that
the solutions standing are just those that fit the commission and every clue so far, each counted
once, and that there's always at least one. An offer's number is the number that's left if you take
it. Every result of the inquiry that's still possible is offered once, and each rules something out.
Whatever you choose, the case is closed by the end of the last chapter.

**The detective picks the inquiry that best divides the solutions.** You choose the result, so "best"
is taken to mean that its largest share is smallest. Ties go to the inquiry that leaves fewest on
average, and then to a fixed order. It's proved that she chooses by just those three measures among
her 13 inquiries, in every chapter of every story, and that whatever happened, each inquiry has
exactly one result.

**The final explanation agrees with every clue, and relies on no new fact.** It's proved that:

- the verdict fits every clue, and the clues that her argument rests on leave no other solution in
  the commission;
- each of your clues is either cited or set aside as a red herring, and no other clue is;
- she needs each clue that she cites;
- a clue clears just those guests, methods and motives that it takes out of play;
- a lie is found just when a witness said something that an innocent could say, but wouldn't have
  said of the verdict's method and motive. That witness is always the thief.

Turning those answers into sentences is only tested. All 904 summations are compared word for word
with a script, in site/src/script.tests, and each sentence that she quotes has to have been shown in
a chapter or in The facts. Her argument never needs a red herring, though she may reproach the thief
for a lie in one.

**A witness who's called cleared can be believed.** It's proved that a witness counts as cleared just
when they're the thief in none of the solutions standing. If that's so as their chapter opens, then
however the book goes on, they aren't accused or caught in a lie, and what the sentence concludes is
true of the verdict. It's also proved that a step counts its witness as cleared just when both the
earlier chapters and her earlier steps, each with the commission, leave no solution with that thief.
It's only tested that the right sentence appears in the right chapters and steps, and that the Colonel
and Freddie never need one. Those tests cover every position and summation.

**A saved or lent book stays the same book, in the same commission.** It's proved that replaying a
list of clues keeps them all, up to the first that couldn't have been chosen, that choosing adds just
that clue to the story, and that a verdict ends only one story in a commission. It's also proved that
choosing and rewriting leave the saved book alone if it isn't the one that you were shown, as in a tab
that has been asleep, and that adding a book to a shelf removes no other.

Reading the address is only tested. So is that each commission is saved under its own keys, such as
`commission-3/draft` and `commission-3/shelf`. The original's are `draft` and `shelf`, which saved/
records, so the build refuses to rename either.

**A finished book reaches the shelf, and no tab takes it off.** A tab saves only as it opens or when
it's pressed. A browser has no lock on its storage, so one that stalls in a save can still put back an
older list of books. Each newly finished book therefore also gets a receipt, which is a key of its own
such as `shelf/96`, and is never removed. The shelf is the list together with the receipts, and a list
that lacks one is mended at the next press or visit.

**What a tab couldn't save is saved at its next clue or turn of a page,** in any commission or a lent
book, once there's room. The shelf then has the books of every tab, once each. Unsaved clues are kept
if no other tab has changed a clue, even if the saved book was damaged or erased. If another tab has,
its book in progress stands, and a book that was finished here still reaches the shelf.

It's proved that whatever list a tab reads, its shelf has each book that has a receipt or that it has
yet to save, and that a book which it has yet to save stays so until it has a receipt. It's also proved
that a saved book in progress replaces the tab's unsaved clues just when its own clues have changed.
When the saves are made, and what they write, is only tested: with refused saves, reloads and crashes
at each of the presses that end a book, against a plain model of two tabs, and with tabs that stall in
Chromium.

**The page says so while anything is unsaved.** The warning is at the top of the window and of each
dialog, whichever commission is open. It can't be dismissed, keeps you from no control, and goes when
the last book in progress or shelf is saved. This is only tested, at three sizes of window.

Saving has these limits:

- A browser that's killed can lose its last minute of saves.
- A book whose shelf save was refused lives only in that tab once you press Write another. It's lost if
  that tab is closed or reloaded while the warning shows.
- If two tabs change the same book in progress at once, the later save stands, even if that tab had
  stalled.

**Damage to one saved book never costs you another, and you're told of it.** The shelf keeps every
entry that can be read, in its order, even if the text around it is no longer JSON. The book in
progress is kept up to its first clue that can't be read or couldn't have been chosen. A verdict that
its commission rules out is damage too. The page says which of the two was damaged, and in which
commission, for the rest of the visit, and on later ones until a save replaces the text. Before that
happens, the text is put aside under its key with `.unread` after it, and then `.2` and so on. A tab
that was open when the damage was done also keeps the books that it had on its shelf, and its own book
in progress if no saved clue can be read. It saves that shelf when it next finishes a new book, so a
reload before then loses the books that only it had. A book that has a receipt is never one of those.

It's proved that a repaired shelf has just the entries that were found, in order, and those that the
tab had. It's also proved that the book that you're given back has only clues that could have been
chosen. Noticing the damage, and finding the entries and the clues that are left, are only tested, by
damaging each byte of a sample shelf and book. The warnings and the putting aside are only tested too.

**Undo gives back just the book that you had, and never destroys a newer one.** Rewrite from here acts
at once, and Undo then stands at the top of each page of that book, even after a look at another
commission. It brings back the clues that there were before the latest rewrite, and opens the page
where that was pressed. The offer ends when it's used, when the clues change in any tab, or on a
reload. The buttons under the editor's letter have no Undo, since that book is on the shelf. Books are
told apart by their clues, so another tab's turning of pages isn't a change. Nor is a clue that another
tab chose and took back before this one heard of it.

It's proved that a rewrite remembers just the clues that there were and its own chapter, that Undo
brings those back if the saved clues are still the ones that the rewrite left, and that it otherwise
changes nothing. So it never costs a saved book a clue. It's only tested that Undo is offered at the
right times and in the right commission, and that it can be reached.

**Every number in the editor's letter is exact, and her advice is true of your mistake.** For a short
book she names the chapter where it went wrong, and gives the solutions and suspects that your clue
left, and those that the best offer that could have lasted would have left. If that one left more
solutions, she says that the larger number was safer. Or else, if it left more suspects, she says to
keep plenty of those. Otherwise she says that only Ask your editor would have told you.

It's proved that the four numbers are exact, that the offer that she compares yours with could have
lasted and is the best of those that could, and that the advice follows from the numbers. The advice
is about those two offers alone, so a third may leave even more and still fall short. It's only tested
that every short book gets advice, and that she names the right chapter. All 904 letters are compared
word for word.

These are only tested, though in every position of the game: that each guest can be unmasked in the
original's eighth chapter, and that the editor's hints are right. The drawings are tested on examples,
and the board's contrast is measured through one book in a light and a dark high-contrast theme.

**No proof reads English.** A test parses each clue's meaning, with a small glossary of its own, and
compares it with the clue's code on all 144 solutions. A cleared witness's sentence is read in the
same way. Other tests hold each clue's fact and the Inspector's own words to an approved text, look
for key words in the accusation's sentences, and look for a few phrases by which an innocent witness
would deny The facts. That the glossary and the approved text are right, and that the latter states
nothing new, was checked by reading. So was the rest of the prose: the prologue, each chapter's
opening and passage, and that no commission's reasons contradict a clue.

## The code

| In site/src | |
|-|-|
| rules/ | The solutions, the commissions, the clues, the detective, the story, the summation and what a tab has yet to save, with their claims |
| words/ | The cast, and the prose of the chapters and the summation |
| art/ | The portraits and the rooms, in SVG |
| views/ | The book, the board and the dialogs |
| address.stet | What an address asks for, and each book's link |
| desk.stet | What's saved, in a drawer for each commission |
| saving.stet | Reads and writes a drawer's keys, and notices damage, which rules/salvage.stet then reads |
| lent_books.txt, lent_commissions.txt | The 144 and the 760 books as they were published, for the tests |

The scripts in test/ drive the built site in Chromium, for what a page test can't arrange: high
contrast, a stalled tab, and the refusal of one key's saves.

The detective always makes the same choice in the same position, so each solution ends exactly one
book in a commission, and rules/library.stet works them all out when the page is built. The clues were
tuned so that in the original always taking the largest number usually falls short. Changing what a
clue or a commission allows, or the order of the inquiries or the clues, changes the books, and so
would change what old links lead to. The tests refuse that.

The page uses Stet's look, icons, dialog, tabs and toasts. It leaves out these parts:

- **tooltips,** since a mark on the board has to be readable by a tap. A caption does that job.
- **data_table,** since the board is a drawing, the notebook is a bar chart and the commissions are
  nine book covers, and none has anything to sort or filter.
- **undo,** since there's only one step to take back, and it has to be checked against the saved book.
- **toasts for Undo and the warnings of damage,** which have to stay. A toast would cover the offers
  on a phone, and its × would be one more way to lose the chapters.
- **storage's own notice of a refused save,** which can be dismissed, and covers Gather the guests.
- **storage.records for the shelf,** which has a key for each book too, but keeps them elsewhere than
  the shelves that are already saved, and reads them only after the page has opened.
- **the tabs widget for the chapters,** which are a table of contents. Turning to one moves the focus
  to its title, where the widget would keep it on the tab.
