# Reviews

## 2027-01-09, of af91157

One bug, which loses books. Everything below was seen on the built page in Chromium. Clues have their
saved names.

### What was tried

- All 904 books, played at 390 wide and compared with a separate model: the inquiries, offers, counts,
  board, cleared witnesses' sentences, summations, lies, letters and shelf links. All agreed.
- 23 odd saves (empty, cut short, doubled, 2 MB), 14 odd addresses, a site in a subfolder, storage that's
  blocked or really full, two tabs, the back/forward cache, a refused clipboard and dark mode.
- Double clicks and double taps on Rewrite from here, at seven sizes of window.

### Bug: after one refused save and a save in another tab, a tab stops saving that book or shelf

It needs the browser's storage to have been full for one press. There's room from then on.

**Finished books are lost.**

1. In tab A, choose muddy_water, silent_night, wet_galoshes, missing_tonic, no_romance, no_grudges,
   blank_blotter, and turn the page.
2. Fill the storage, and choose silent_dog. The page says "Your changes couldn't be saved on this
   device." Free the storage.
3. Open tab B, rewrite from Chapter One, finish salt_water, wet_brogues, teal_slips, and close B.
4. In A, dismiss the notice. Press Gather the guests and Write another, and finish icy_water, bare_face,
   heron_slips, no_grudges, missing_tonic. Choose a clue in commission 3, which is saved.
5. Open the original again, with a reload.

The shelf should have Incurious Dog, Late Quotation and Empty Bottle. README.md says that a refused save
is tried again after the next that works, and that a book is lost only if the browser refuses every save.

It has only Late Quotation. The gilt book and its trophy are gone, and so is Empty Bottle, which was
written wholly while there was room. Until the reload, A's shelf showed both, and not B's book. The
notice stays if it's left alone, but once dismissed it doesn't come back. Without step 3, both are kept.

**So is a book in progress, even if the other tab only turns a page.**

    tab = open_tab("/"); tab.click("Send for the Inspector")
    tab.set_storage_full(true); tab.click(css("[data-clue=muddy_water]")); tab.set_storage_full(false)
    other = open_tab("/"); other.click("Prologue"); other.close()
    tab.click("Turn the page"); tab.click(css("[data-clue=silent_night]")); tab.reload()

The tabs should count 144, 48, 24, as they did before the reload, since no other tab wrote a clue. They
count 144, and the saved book has no clues. Going on to Chapter Seven first loses all seven.

### For the owner to decide

1. **The summation can lean on a clue that it has set aside.** The counts in README.md's question are
   right. The worst are `?commission=4&book=78` and `?commission=7&book=78`, where one step reads "She has
   already been cleared, so the motive was not love. That clears Lady Heron, and rules out love." Also, in
   19 books such as `?book=25`, she calls a chapter a red herring that she can do without, and then ends
   "What is more, she lied to me in" that chapter.
2. **An open tab's books outlast a damaged shelf only until a reload.** Finish a book and press Write
   another. From another tab, set `shelf` to `nonsense`. The first tab warns, and still shows the book.
   Choose a clue and reload, and the shelf is empty. Should the tab save what it has at once?
3. **A damaged book can lose clues that are still there to read.** With its `[` lost,
   `{"clues":"salt_water","wet_brogues"],"page":2}` opens with no clues. And a tab that's open on seven
   chapters drops to one when the second saved clue is damaged. Both get the warning.
4. **"The larger number was the safer one here" is told to 34 books where the largest offer also falls
   short.** In commission 7, take wet_galoshes (24). The letter compares it with 36, but the largest is
   dry_boots (40), which can't win. That follows your rule, but a reader may take it to mean the largest.
5. **A slow second press on Rewrite from here can cost the book.** An offer can appear under the pointer.
   A second press within half a second is ignored. One at 0.6 s takes that offer, which ends the Undo:
   from Chapter Two of seven, six chapters were gone.

## 2027-01-09, a second review, of 826180f

One new bug, which loses books but needs unlucky timing. The code hasn't changed since the review above,
so its bug and its questions stand. Everything below was seen on the released site in Chromium.

### What was tried

- 3,200 random presses in two tabs, with Back, Forward, reloads, lent books and frozen tabs. The pages,
  counts, hints, Undo, shelf and covers agreed with a separate model. At 374 points the book and the board
  were also compared with a newly opened tab's, and were the same.
- A second tab that's frozen, busy, slowed or suspended while the first finishes up to 25 books.
- Double clicks and taps on the nine covers and 14 other controls, at three sizes. None chose a clue by
  mistake. Also a held Enter on Rewrite from here, and following the summation by keyboard and by touch.
- The board's captions at eight sizes from 320 to 3440 wide, and high contrast.
- Storage with room for the book in progress but not the shelf, storage that's cleared from another tab,
  and a browser that's closed or killed.
- The prose that no test reads, against the clues and the commissions. I found no contradiction.

### Bug: an idle tab that stalls can take finished books off the shelf, with no warning

Nothing is pressed in the second tab, and no save is refused. That tab has to stall within a few
milliseconds of the first one's closing a case, and stay so until another book is finished. To time it,
step 1 holds it with an alert.

1. Open the original in tabs A and B, in separate windows. In B's console, run:

       { const set = Storage.prototype.setItem
         Storage.prototype.setItem = function (key, text) {
           if (key == "shelf" && !window.held) { window.held = true; alert("held") }
           return set.call(this, key, text) } }

2. In A, finish salt_water, wet_brogues, teal_slips, and press Write another. B shows the alert.
3. In A, finish muddy_water, silent_night, wet_galoshes, missing_tonic, no_romance, no_grudges,
   blank_blotter, silent_dog, and press Write another. Both books are on the saved shelf.
4. Close B's alert, and open Your shelf in A.

It should have Late Quotation and Incurious Dog, and one trophy. README.md says that a finished book
reaches the shelf, and that adding a book removes no other.

It has only Late Quotation, and no trophy, before and after a reload. There's no notice, and no copy of
the shelf is put aside.

It happens with the page untouched, too. I suspended B's process (SIGSTOP) 0 to 50 ms after A's last
clue, finished two more books, and let B go on. In 3 of 14 tries, at 5, 6 and 10 ms, the shelf went from
three books to one. With B slowed 20 times and A played by a fast script, 1 run in 13 lost a book. Nothing
was lost when Chromium itself froze B at such a moment (10 tries), or when B was stopped before the case
closed (42 tries). So a reader should meet it rarely.

### For the owner to decide

1. **A browser that's killed loses a book that was shown on the shelf.** I finished an eight-chapter book,
   and killed Chromium 3 s later, and in another try 15 s later. Both times it came back at Chapter Five,
   with an empty shelf and no warning. After 70 s, or an ordinary quit, the book was kept.
   `stet doc storage.slot` says that a minute of saves can be lost, but README.md says only that the rule
   is tested with crashes.
2. **Write another can erase the only saved copy of a book.** It has no Undo "since that book is on the
   shelf", but it's also offered when the shelf's save was refused. With 20 characters of room left, choose
   the last clue of step 3's book, dismiss the notice, and press Gather the guests and Write another.
   Storage then has neither the book nor a shelf. One tab is enough.
3. **The "couldn't be saved" notice covers Gather the guests,** at 1366×768, 1920×1080, 390×844 and
   375×667, so a reader is likely to dismiss it. If only the shelf's saves then go on failing, it doesn't
   come back. With a damaged shelf of 29 readable books and 600 characters of room, I dismissed it after
   one new book, and finished a second with no notice. The shelf showed 31, and 29 after a reload.
4. **In a light high-contrast theme, the board's names and lines all but vanish.** They stay the colour
   of chalk, on white. The portraits, the suits that are standing and the counts can still be seen.
