# Reviews

Bugs 1, 4 and 5 have since been fixed, and 2, 3 and 6 are open. Of the points for the owner, four are settled: a listener's Sunday night runs on, the rule on same-hour repeats stays, and a category's form gives both the list's new size and any titles past its end.

## 2027-01-08, of f17ecae

Three bugs were found, none of them in the arithmetic. All were seen in the built page, in Chromium.

### What was tried

- 300 random mixes, with up to six dayparts, lists of 1 to 999 songs and random listening times, against a separate model. Both kinds of suggestion, the marks, counts, percentages, return times, hour log and download all agreed. So did taking a listener's size and undoing it, in the 110 mixes that had one.
- Mouse, touch and keys, double clicks, odd list sizes and titles, and 18 links, most of them damaged.
- Two tabs, going back to a page after another tab's change, full storage, and replacing, deleting and bringing back saved mixes.
- The largest mix, with 5,994 titles, 15 saved copies and all-day listeners. A click took about a second.

### Bugs, worst first

**1. The listener's button can set a size, and a list, that it didn't show.**

- Input: on the opening mix, type 36 in New songs' **Songs** field, and don't press Enter. Scroll down to the Commuter's button, which reads "Use 25 songs in Hits", 35 → 17 (39% → 19%). Click or tap it.
- Right answer: the ticket says that pressing it "resizes that list and nothing else", and leaves just the figures that it promised. So either Hits gets 25 songs, or the press takes no size and the new offer is shown. New songs keeps the 36 that was typed.
- What it did: Hits stayed at 20, and **New songs became 33**, with no message. The Commuter had 28 repeats (31%). Typing 40 in Hits' own field and pressing the same button gave **43** hits.

**2. The chosen category changes when an earlier one is removed in another tab.**

- Input: open the opening mix in two tabs, and choose New songs in the first. In the second, remove Hits and give its slots to Oldies.
- Right answer: the first tab stays on New songs, which is still there. The ticket says that the button keeps up with the chosen category, and with changes from another tab.
- What it did: the first tab went over to Oldies, with its chart and "Use 223 songs in Oldies". One tab does the like: remove Hits in favor of Oldies and press Undo, and the choice goes from Oldies to New songs.

**3. A Turkish title can be entered twice, in different case.**

- Input: give Hits the titles Işık, IŞIK, Gece and Yol.
- Right answer: refuse IŞIK, which is Işık in capitals. README.md says that texts are the same if they differ only in case, and it does refuse STRASSE after Straße.
- What it did: it saved four songs. The log has Işık at 0:00 on Monday and IŞIK at 0:10, before the other two have played, and the page says "Soonest return: 45 min".

### For the owner to decide

These are named gaps, or look deliberate. Each was tried, and could hurt.

- **A listener's Sunday night stops at midnight, though a daypart's runs on into Monday.** With 11 pm to 5 am on Saturday, the Commuter hears 72 songs, including 10 repeats. With the same on Sunday, it's 12 songs and "They hear no repeats". The page doesn't say that five hours were left out.
- **The rule on same-hour repeats often withholds a listener's size.** This is README.md's open question. Of the 166 random mixes in which a nearby size would have helped, 56 got no button.
- **A download that's played week after week brings songs back early.** On the opening mix, the oldie Midnight Stranger plays on Sunday at 9:05 pm, and would play again on Monday at 12:05 am. The page says that the soonest return is 2 d 7 h.
- **One saved mix that can't be read hides all the others, without a word.** The three samples show in their place, and the next save or delete moves the real ones to a key that the page doesn't show.
- **Titles that look alike can count as two songs.** One list took both "Don't Stop" and "Don’t Stop", and "Hello" both with and without a hidden joiner (U+200D).
- **Titles that were stored before tidying can make a link that won't open.** With "Hey Jude" stored twice, once with a double space, **Copy link** succeeds, and whoever opens it is told that it may have been cut short.
- **Ctrl+Z in a Songs field undoes only the text.** Type 21 for Hits, press Enter and then Ctrl+Z. The field says 20, but every figure is for 21 until the focus leaves.

## 2027-01-08, a second review, of 6eb478c

The code is the same as above, so this one looked elsewhere. It found three more bugs, none of them in the arithmetic, and numbers them on from the first three. All were seen in the built page, in Chromium.

### What was tried

- About 800 random actions in two tabs, among them trades, forms, saving, deleting, Undo and Redo. Each Undo and Redo gave the mix that a separate model expected. At 135 points, the page was compared with a freshly loaded one, and nothing was stale.
- Forms, menus and half-typed sizes left open while another tab changed the mix. Two links in a row, Back after a link, and a link opened over a form.
- Changing titles after a list has shrunk, Hebrew and Arabic text, and 31 awkward titles in the download.
- Sorting, paging and deleting among 50 saved mixes, five deletions in a row, and half-typed listening times.
- Printing, high contrast, dark mode, a phone 320 pixels wide and one on its side, and Ctrl+Z in a form and on a Russian keyboard.

### Bugs, worst first

**4. A form for a removed daypart or category overwrites a different one that was added since.**

- Input: add the daypart Morning, Monday to Friday, 6 am to 10 am. Open its form, and change its end to 11 am. In a second tab, remove Morning, add Night on the same days from 10 pm to 2 am, and trade one of Night's slots from Hits to Oldies. Save the form in the first tab.
- Right answer: README.md says "If another tab removes a daypart whose form is open, saving adds it again as a copy of the usual hour". So Morning comes back at 5/3/4, and Night stays, since the two don't overlap.
- What it did: the form said "Another tab has changed this daypart's name or times", which wasn't so, and never named Night. Its button read **Replace**. **Night was gone**, and Morning had Night's clock, 4/3/5.
- Categories do the same. Open Hits' form, and in a second tab remove Hits and add Jazz, with three titles. Saving Hits' form **erased Jazz and its titles**, and so did that form's button for removing Hits. The second tab's Undo is cleared, so only the first tab can bring Jazz back.

**5. The week chart is blank in high contrast, and on paper.**

- Input: open the page with forced colors on, as Windows' contrast themes have them (emulated here). Or print it without background graphics, which is Chromium's default.
- Right answer: the week's bars and repeat marks show. SPEC.md says that the page "lays out a week and exposes songs that land at the same hour every day".
- What it did: the chart had its day and hour labels, and **no bars or red lines at all**. Its legend had no swatches. The headline and the figures still showed.

**6. A Hebrew or Arabic name or title splits the time that follows it.**

- Input: rename Hits to להיטים, and press + beside New songs' slots.
- Right answer: the menu's line has the name and then "4 h → 5 h", as it does for any other name.
- What it did: from left to right, it showed **"4", the name, and "h → 5 h"**. With the title نور العين in Hits, **Show titles** likewise showed "7:45", the title, and "am".

### For the owner to decide

These look deliberate, or are named gaps. Each was tried, and could hurt.

- **A title that was just added may never play, without a word.** Give Hits 20 titles and press **Use 19 songs**. Then delete the first line of its form, and add a new release at the end. The list stays at 19, and the new release is nowhere in the week. The form says that adding or removing lines resizes the list to fit, and doesn't show which titles are past the end. Oldies then refuses that title, as "already in Hits".
- **Naming one song cuts its list to one song.** Type a single title for Oldies, and its 220 songs become 1. The form's hint covers this, but it doesn't give the new size before you save.
- **A link opened in a new tab can take an unsaved mix for good.** The page does ask first. But it replaces the mix in every tab, and only the new tab can undo that. Once it's closed, the old mix is gone.
- **Some titles that look like dates or times have no ' in the download.** "4:44" and "7/11" get one, but "3 AM", "May 16" and "Dec. 1963" don't, so a spreadsheet may convert them. There was no spreadsheet here to confirm that.
- **A name or title can look blank.** A category named only with a joiner (U+200D) is saved, and so is a line that has only U+FE0F, which counts as a song.
