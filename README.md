# You Supply the Clues

This page is a locked-room mystery in which you decide what the detective finds. The Crystal Swan has
vanished and left a puddle. Six guests, six methods and four motives make 144 solutions, and the page
has no favorite.

In each chapter Inspector Dowse makes an inquiry, and you choose its result. A board strikes out the
solutions that your clue contradicts. When one is left, she explains it from your own clues. Try to
keep her guessing until Chapter Eight, and then to do that with each of the six guests as the thief.

## Run it

The page is written in Stet, whose pages are experimental, and has only been tried in Chromium. You
need Node 22.15 or later. Run this in the project's folder, and open http://127.0.0.1:8080.

    stet run --watch

On a first visit, the board counts 144 solutions. These presses write a short book.

| Press | The board then counts |
|-|-|
| **Send for the Inspector** | 144 |
| **The water tasted of salt.** | 48 |
| **Turn the page**, and then **A gentleman’s brogues were wet through.** | 12 |
| **Turn the page**, and then **Canon Teal let something slip.** | 1 |
| **Gather the guests** | 1 |

You've written *The Case of the Late Quotation*. It was Canon Teal, with the diving suit, for revenge.
Your editor's letter says that you went wrong in Chapter Two, and **Your shelf** now has the book.

- Point at a result to see what it would strike out, or at a suit on the board to read it.
- The tabs turn back to any chapter, where you can **Rewrite from here**.
- **The facts** has all that's known at the start, and **Why this inquiry?** shows her working.
- **Lend it to a friend** copies a link to a finished book.

`stet test --scripts` runs the tests, some of them in Chromium, and `stet prove` proves the claims.
`stet release` writes the site to site/dist.

## The commissions

A commission is the same mystery with some things ruled out, and the Prologue and The facts say which
and why. **Commissions** lists these eight after the original case, and none is locked. Each of the
nine has its own book in progress, its own Undo and its own part of the shelf.

| | Name | Ruled out | Solutions | Last chapter |
|-|-|-|-|-|
| 1 | A Clear Conscience | Canon Teal, the otter | 100 | Seven |
| 2 | No Hard Feelings | Lady Heron, the ice double, revenge | 75 | Seven |
| 3 | Nothing to Fear | Freddie Snipe, fear | 90 | Seven |
| 4 | A Tight Fit | Lola Plover, the ice key | 100 | Eight |
| 5 | The Silent Bugle | Colonel Coot | 120 | Eight |
| 6 | The One That Got Away | Lady Heron, the fishing rod | 100 | Eight |
| 7 | Without a Bang | Dr. Bittern, the ice key | 100 | Eight |
| 8 | No Love Lost | Canon Teal, the fishing rod, love | 75 | Seven |

## The rules of the game

Each rule holds in all nine. What's **proved** is true of the code in site/src/rules for every input.
What's **only tested** has been tried on the cases in the tests. The first three rules are the brief's.

### 1. Every offered clue leaves a solution standing, and the count is exact

- **Proved:** The solutions standing are just those that fit the commission and every clue, each
  counted once, and there's always at least one. An offer's number is the number left if you take it.
  Every result that's still possible is offered once, and each rules something out.

### 2. The detective picks the inquiry that best divides the solutions

- **Proved:** Of her 13 inquiries, she makes the one whose largest share is smallest, since you choose
  the result. Ties go to the one that leaves fewest on average, and then to a fixed order. Whatever
  happened, each inquiry has exactly one result.

### 3. The final explanation agrees with every clue, and relies on no new fact

- **Proved:** The verdict fits every clue. She cites each of your clues or sets it aside as a red
  herring, and uses no other. The cited clues leave no other solution, and she needs them all. A clue
  clears just the guests, methods and motives that it takes out of play. She finds a lie just when a
  witness said what an innocent could say, but wouldn't have said of the verdict's method and motive.
  That witness is always the thief.
- **Only tested:** All 904 summations match a script word for word, and quote only what a chapter or
  The facts has shown. A red herring shows only its fact, though she may reproach the thief for a lie
  in one.

### 4. What a commission rules out is never counted or accused

- **Proved:** No solution standing, and no verdict, has that guest, method or motive.
- **Only tested:** The commissions rule out what the table says, and the summation takes that as
  given. A clue keeps all its words, which may mention what's ruled out, but she never says that a
  clue clears it or rules it out.

### 5. A book that reaches the last chapter wins, and every commission can be won

- **Proved:** Some book that you could write closes in the last chapter, and none runs longer. Only in
  the original does such a book win a trophy, which is its thief's. Until it's won, a commission is
  begun if its book in progress has a clue, or it has a book on the shelf. The next commission is the
  first of the eight that isn't won.
- **Only tested:** Each of the six trophies can be won. A button under a full-length book's letter
  opens the next commission.

### 6. A witness who's called cleared can be believed

Four clues are a guest's unsupported word. If the commission or an earlier clue has cleared that guest
as the chapter opens, one more sentence follows the clue's meaning.

| Clue | Sentence |
|-|-|
| no_romance | She has already been cleared, so the motive was not love. |
| dark_prayer | He has already been cleared, so the motive was revenge. |
| missing_tonic | She has already been cleared, so the motive was fear. |
| silent_night | She has already been cleared, so no door, hatch or skylight was opened in the night. |

- **Proved:** A witness is cleared just when no solution standing has them as the thief. However the
  book goes on, they aren't accused or caught in a lie, and the sentence's conclusion is true of the
  verdict. A step of the summation counts them as cleared just when their chapter did, and the
  commission or her earlier steps have cleared them too.
- **Only tested:** The sentence is on just those offers, chapters and steps, in lent books too. The
  chapter's own clue and later ones neither add it nor take it away. No other clue has one, since the
  Colonel and Freddie are never questioned once they're cleared.

### 7. Your editor's numbers are exact, and her advice is true of your mistake

Her letter for a short book compares your clue with the best offer that could have lasted, which is
the one that leaves the most solutions, and then the most suspects. If that left more solutions than
yours, she says that the larger number was safer. If it only left more suspects, she says to keep
plenty of those. Otherwise she says that only **Ask your editor** would have told you. A third offer
may leave even more and still fall short.

- **Proved:** She picks that offer, her counts of solutions and suspects are exact for both, and her
  advice follows from them.
- **Only tested:** Every short book gets advice, and she names the chapter where it went wrong. All
  904 letters are compared word for word. Ask your editor is right about how long each choice can last.

### 8. Undo gives back just the book that you had, and never destroys a newer one

- **Proved:** Undo brings back the clues from before the rewrite, and opens the chapter where that was
  pressed. If the clues are no longer those that the rewrite left, it changes nothing.
- **Only tested:** Rewrite from here acts at once. Undo for the latest rewrite is then within reach at
  the top of each page of that book, even after a look at another commission. The offer ends when it's
  used, when the clues change in any tab, or on a reload. Another tab's turning of pages isn't a
  change, and nor is a clue that it chose and took back before this tab heard of it. The buttons under
  the letter have no Undo, since that book is on the shelf.

### 9. A saved or lent book stays the same book, in the same commission

- **Proved:** Replaying clues keeps them all, up to the first that couldn't have been chosen. Choosing
  adds just that clue, and a verdict ends only one book in a commission. Choosing and rewriting leave
  the saved book alone if it isn't the one that you were shown, as in a tab that has been asleep.
- **Only tested:** `?commission=3` opens the third commission, and `?commission=3&book=60` lends one of
  its books. An unknown book gives a notice and your own book for that commission, and an unknown
  commission gives a notice and your own original book. Whatever was saved or lent before there were
  commissions belongs to the original.

### 10. The board can be read in a high-contrast theme

- **Only tested:** It takes the theme's colors, and a suit that's out is hollow. The contrast is
  measured through one book, in a light theme and a dark one.

## The rules of saving

The shelf and the books in progress are saved in your browser, within these limits:

- A browser that's killed can lose its last minute of saves.
- If a finished book's save to the shelf is refused and you press Write another, the book is only in
  that tab. It's lost if the tab is closed or reloaded while the warning shows.
- If two tabs change the same book in progress at once, the later save stands, even if that tab had
  stalled.

### 11. The page says so while anything is unsaved

- **Only tested:** A warning is at the top of the window and of each dialog, whichever commission is
  open. It can't be dismissed, keeps you from no control at three sizes of window, and goes when
  everything is saved.

### 12. What a tab couldn't save is saved at its next clue or turn of a page

- **Proved:** Unsaved clues are kept unless another tab has changed a clue, in which case its book
  stands. They outlast a saved book that's found damaged or erased, and an empty one that replaces
  damaged text.
- **Only tested:** Once there's room, that press saves them from any commission or a lent book. The
  shelf then has the books of every tab, once each, even one whose clues gave way to another tab's.

### 13. A finished book reaches the shelf, and no tab takes it off

A browser has no lock on its storage, so a tab that stalls can put back an older list of books. Each
newly finished book therefore also gets a receipt, which is a key of its own and is never removed.

- **Proved:** Adding a book removes no other. Whatever list a tab reads, its shelf also has each book
  that has a receipt or is unsaved, and a book stays unsaved until it has a receipt.
- **Only tested:** A tab saves only as it opens or when it's pressed, and that mends a list which lacks
  a book. The tests refuse saves, reload, crash and stall tabs, and compare two tabs with a plain model.

### 14. Damage to one saved book never costs you another, and you're told of it

- **Proved:** A repaired shelf has just the entries that were found, in order, and the books that an
  open tab had. The book that you're given back has only clues that could have been chosen. If no clue
  was found, an open tab keeps its own.
- **Only tested:** Every entry that can be read is found, even if the text is no longer JSON. So is each
  clue, up to the first that can't be read or couldn't have been chosen. The tests damage each byte of
  a sample shelf and book. A verdict that its commission rules out is damage too.
- **Only tested:** A warning says which commission's shelf or book was damaged, and shows in all nine.
  It stays for that visit, and returns on later ones until a save replaces the text. An open tab saves
  its repaired shelf when it next finishes a new book, so a reload before then loses any book that
  only it had and that has no receipt.

### 15. Each commission is saved under its own keys

| Key | Holds |
|-|-|
| `draft` | The original's book in progress |
| `shelf` | Its list of finished books |
| `shelf/96` | The receipt for its book 96 |
| `draft.unread`, and then `draft.unread.2` | Damaged text, put aside before a save replaces it. A shelf has these too |
| `commission-3/draft`, and so on | The same for a commission |

- **Only tested:** The page saves under these keys. Besides that, saved/ records `draft` and `shelf`,
  so the build refuses to rename either.

## What the proofs rest on

They take `Clue.allows` as saying what each clue means, and the table `Commission` as saying what's
ruled out. These things are only tested, and several rules depend on them:

- **The page shows the proved answers.** One test plays through every position of all nine, and reads
  back the offers, hints, notebook, board and summation. The drawings are tested on examples.
- **The list of all 904 books is right.** Links, the shelf, wins, trophies, hints and letters look
  books up in it. It's compared with the published books, in lent_books.txt and lent_commissions.txt.
- **The page reads and writes the storage correctly,** notices damage, and hears of other tabs' saves.
- **The English says what the code does.** A test parses each clue's meaning and each cleared
  witness's sentence with a small glossary, and compares it with the code on all 144 solutions. Others
  hold the clues' facts and the Inspector's words to an approved text, look for key words in the
  accusation, and look for phrases by which an innocent witness would deny The facts.

The glossary, the approved text and the rest of the prose were checked only by reading. So was that
the approved text states nothing new, and that no commission's reasons contradict a clue.

## The code

| In site/src | Holds |
|-|-|
| rules/ | The game, and what a tab has yet to save, with their claims |
| words/, art/ | The prose, and the drawings in SVG |
| views/ | The book, the board, the dialogs and the warnings |
| address.stet | What an address asks for, and each book's link |
| desk.stet | A drawer for each commission, whose `press` says what's saved and in what order |
| saving.stet | The keys, and how each is read and written |

A test is beside the file that it's about, or in site/src under the name of its subject. A test of
saving is in the first of these that fits: damage.tests, two_tabs.tests, refused_saves.tests or
saving.tests. helpers.tests has the shared books and steps. The scripts in test/ arrange what a page
test can't: high contrast, a stalled tab, and the refusal of one key's saves.

rules/library.stet works out every book when the page is built. Changing what a clue or a commission
allows, or the order of the inquiries or the clues, would change where old links lead, so the tests
refuse that. The clues were tuned so that always taking the largest number usually falls short in the
original.

The page uses Stet's look, icons, dialog, tabs and toasts, but leaves out these parts:

- **Tooltips** can't be read by a tap, so the board has a caption.
- **data_table** has nothing to sort or filter in a drawn board, a bar chart or nine covers.
- **undo** is more than one step needs, and that step has to be checked against the saved book.
- **A toast** would cover the offers on a phone, and can be closed. Undo and the warnings have to stay.
- **storage's own notice** of a refused save can be dismissed, and covers Gather the guests.
- **storage.records** would keep the shelf elsewhere than it's already saved, and read it only after the
  page has opened.
- **The tabs widget** keeps the focus on the tab, and turning to a chapter moves it to the title.
