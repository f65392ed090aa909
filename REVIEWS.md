# Reviews

## 2027-01-09, of af91157

One bug, which loses books. Everything below was seen on the built page in Chromium. Clues have their
saved names.

### What was tried

- All 904 books, played at 390 wide and compared with a separate model: the inquiries, offers, counts,
  board, cleared witnesses' sentences, summations, lies, letters and shelf links. All agreed.
- 23 odd saves (empty, cut short, doubled, 2 MB), 14 odd addresses, a site in a subfolder, storage that's
  blocked or really full, two tabs, the back/forward cache, a refused clipboard and dark mode.
- Double clicks and double taps on Rewrite from here, at seven sizes of window.

### Bug: after one refused save and a save in another tab, a tab stops saving that book or shelf

It needs the browser's storage to have been full for one press. There's room from then on.

**Finished books are lost.**

1. In tab A, choose muddy_water, silent_night, wet_galoshes, missing_tonic, no_romance, no_grudges,
   blank_blotter, and turn the page.
2. Fill the storage, and choose silent_dog. The page says "Your changes couldn't be saved on this
   device." Free the storage.
3. Open tab B, rewrite from Chapter One, finish salt_water, wet_brogues, teal_slips, and close B.
4. In A, dismiss the notice. Press Gather the guests and Write another, and finish icy_water, bare_face,
   heron_slips, no_grudges, missing_tonic. Choose a clue in commission 3, which is saved.
5. Open the original again, with a reload.

The shelf should have Incurious Dog, Late Quotation and Empty Bottle. README.md says that a refused save
is tried again after the next that works, and that a book is lost only if the browser refuses every save.

It has only Late Quotation. The gilt book and its trophy are gone, and so is Empty Bottle, which was
written wholly while there was room. Until the reload, A's shelf showed both, and not B's book. The
notice stays if it's left alone, but once dismissed it doesn't come back. Without step 3, both are kept.

**So is a book in progress, even if the other tab only turns a page.**

    tab = open_tab("/"); tab.click("Send for the Inspector")
    tab.set_storage_full(true); tab.click(css("[data-clue=muddy_water]")); tab.set_storage_full(false)
    other = open_tab("/"); other.click("Prologue"); other.close()
    tab.click("Turn the page"); tab.click(css("[data-clue=silent_night]")); tab.reload()

The tabs should count 144, 48, 24, as they did before the reload, since no other tab wrote a clue. They
count 144, and the saved book has no clues. Going on to Chapter Seven first loses all seven.

### For the owner to decide

1. **The summation can lean on a clue that it has set aside.** The counts in README.md's question are
   right. The worst are `?commission=4&book=78` and `?commission=7&book=78`, where one step reads "She has
   already been cleared, so the motive was not love. That clears Lady Heron, and rules out love." Also, in
   19 books such as `?book=25`, she calls a chapter a red herring that she can do without, and then ends
   "What is more, she lied to me in" that chapter.
2. **An open tab's books outlast a damaged shelf only until a reload.** Finish a book and press Write
   another. From another tab, set `shelf` to `nonsense`. The first tab warns, and still shows the book.
   Choose a clue and reload, and the shelf is empty. Should the tab save what it has at once?
3. **A damaged book can lose clues that are still there to read.** With its `[` lost,
   `{"clues":"salt_water","wet_brogues"],"page":2}` opens with no clues. And a tab that's open on seven
   chapters drops to one when the second saved clue is damaged. Both get the warning.
4. **"The larger number was the safer one here" is told to 34 books where the largest offer also falls
   short.** In commission 7, take wet_galoshes (24). The letter compares it with 36, but the largest is
   dry_boots (40), which can't win. That follows your rule, but a reader may take it to mean the largest.
5. **A slow second press on Rewrite from here can cost the book.** An offer can appear under the pointer.
   A second press within half a second is ignored. One at 0.6 s takes that offer, which ends the Undo:
   from Chapter Two of seven, six chapters were gone.
