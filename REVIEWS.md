# Reviews

## 2027-01-08, of f17ecae

Three bugs were found, none of them in the arithmetic. All were seen in the built page, in Chromium.

### What was tried

- 300 random mixes, with up to six dayparts, lists of 1 to 999 songs and random listening times, against a separate model. Both kinds of suggestion, the marks, counts, percentages, return times, hour log and download all agreed. So did taking a listener's size and undoing it, in the 110 mixes that had one.
- Mouse, touch and keys, double clicks, odd list sizes and titles, and 18 links, most of them damaged.
- Two tabs, going back to a page after another tab's change, full storage, and replacing, deleting and bringing back saved mixes.
- The largest mix, with 5,994 titles, 15 saved copies and all-day listeners. A click took about a second.

### Bugs, worst first

**1. The listener's button can set a size, and a list, that it didn't show.**

- Input: on the opening mix, type 36 in New songs' **Songs** field, and don't press Enter. Scroll down to the Commuter's button, which reads "Use 25 songs in Hits", 35 → 17 (39% → 19%). Click or tap it.
- Right answer: the ticket says that pressing it "resizes that list and nothing else", and leaves just the figures that it promised. So either Hits gets 25 songs, or the press takes no size and the new offer is shown. New songs keeps the 36 that was typed.
- What it did: Hits stayed at 20, and **New songs became 33**, with no message. The Commuter had 28 repeats (31%). Typing 40 in Hits' own field and pressing the same button gave **43** hits.

**2. The chosen category changes when an earlier one is removed in another tab.**

- Input: open the opening mix in two tabs, and choose New songs in the first. In the second, remove Hits and give its slots to Oldies.
- Right answer: the first tab stays on New songs, which is still there. The ticket says that the button keeps up with the chosen category, and with changes from another tab.
- What it did: the first tab went over to Oldies, with its chart and "Use 223 songs in Oldies". One tab does the like: remove Hits in favor of Oldies and press Undo, and the choice goes from Oldies to New songs.

**3. A Turkish title can be entered twice, in different case.**

- Input: give Hits the titles Işık, IŞIK, Gece and Yol.
- Right answer: refuse IŞIK, which is Işık in capitals. README.md says that texts are the same if they differ only in case, and it does refuse STRASSE after Straße.
- What it did: it saved four songs. The log has Işık at 0:00 on Monday and IŞIK at 0:10, before the other two have played, and the page says "Soonest return: 45 min".

### For the owner to decide

These are named gaps, or look deliberate. Each was tried, and could hurt.

- **A listener's Sunday night stops at midnight, though a daypart's runs on into Monday.** With 11 pm to 5 am on Saturday, the Commuter hears 72 songs, including 10 repeats. With the same on Sunday, it's 12 songs and "They hear no repeats". The page doesn't say that five hours were left out.
- **The rule on same-hour repeats often withholds a listener's size.** This is README.md's open question. Of the 166 random mixes in which a nearby size would have helped, 56 got no button.
- **A download that's played week after week brings songs back early.** On the opening mix, the oldie Midnight Stranger plays on Sunday at 9:05 pm, and would play again on Monday at 12:05 am. The page says that the soonest return is 2 d 7 h.
- **One saved mix that can't be read hides all the others, without a word.** The three samples show in their place, and the next save or delete moves the real ones to a key that the page doesn't show.
- **Titles that look alike can count as two songs.** One list took both "Don't Stop" and "Don’t Stop", and "Hello" both with and without a hidden joiner (U+200D).
- **Titles that were stored before tidying can make a link that won't open.** With "Hey Jude" stored twice, once with a double space, **Copy link** succeeds, and whoever opens it is told that it may have been cut short.
- **Ctrl+Z in a Songs field undoes only the text.** Type 21 for Hits, press Enter and then Ctrl+Z. The field says 20, but every figure is for 21 until the focus leaves.
