# Reviews

## 2027-01-08, at 87a7af4

Two bugs, and neither is in the puzzle's rules, in Check or in Hint. All of this was seen on the built page, in Chromium. Phones were emulated.

### What I tried

- Check, Cancel marked and three hints from each of about 1,100 random plans and sets of dreams, over all 240 towns, against a solver of my own. Many led to a crude word, and 111 hints had no clean win. Every verdict, mark and preference agreed, and no dream or hint spelled a crude word.
- About 2,000 random clicks, taps, drags, Undos, Clears and reloads, at 1280x800, 390x800 and 844x390, against a model of the plan. All agreed, except that a second tap on the same spot within half a second is dropped, as Stet means it to be.
- Hint on a plan that can't win, in the six hardest cities: at most 0.13 s, or 0.83 s with the processor slowed six times.
- Bad links, Back, damaged saves, two tabs, a win while storage was full, a held key, keys behind a dialog, and messages in windows from 320 to 1366 pixels wide.

### Bugs

**1. Small and large phones don't get the sideways layout.**

- Input: open city-1 with no save, at 640x360 or 568x320. Then at 915x412 or 932x430.
- Right answer: README.md says "On a phone held sideways, the heading and the controls take one row each, so that two rows of a city show." That's so at 641x360, 667x375, 844x390 and 900x412, where 32 letters and all five buttons are in sight.
- What it did: at 640x360 and 568x320, not one letter can be read without scrolling. The controls take two rows, and the map is a strip 175 or 135 pixels tall that shows the sky and one roof. At 915x412 and 932x430 it draws the desktop's side panel, and Undo, Clear, Hint, Check and the bell are below the window's edge, wholly or nearly, until the page is scrolled.

**2. After a save is damaged, opening a second tab silently wipes the first tab's plan and hints.** Play never damages a save, so this is rare.

- Input: in hamlet-1, send the P of PAL to the front of SIN, the S of SIN to the front of LAD, and the L of LAD to the end of PAL. Take a hint. From outside that tab, change `"from":1` to `"from":-1` in the stored `journal`. The tab still shows SAD, ALL and PIN. Now open hamlet-2 in a second tab.
- Right answer: the first tab keeps its vans and its dream. README.md says of a save that can't be read, "A tab that was already open keeps its towns", and nobody has changed hamlet-1.
- What it did: the first tab went back to LAD, PAL and SIN, with no dream, no message and Undo grayed out. Only the second tab said that the game had started afresh. An award that the first tab had won was still in its list of towns.

### For the owner to decide

README.md or the last closing note names each of these, so I haven't counted them as bugs.

- **A screen reader can be offered a crude word.** In hamlet-13, send the E of TIE to the end of NOR, and pick up the T of GUT. One gap is named "Turn TIE into TIT", before the player has chosen it. Should a gap's name keep the secret too?
- **Hint can ask a child to guess a crude word.** In hamlet-13, send the T of GUT to the end of TIE. Check says "This plan can still win, and as a grand loop." Hint says "TIE becomes a secret word", and then gives ORE and GNU, which leave only TIT. Should it suggest canceling that van instead?
- **The notice that nothing could be saved covers the controls on a phone.** At 390x800 with storage full, it hides Back to morning and the lower half of both links to the next town, until it's dismissed.
- **Messages still cover the menu in some windows that are wider than they're tall,** such as 568x320, 640x360 and 800x600. The one about an unreadable save stays there until it's dismissed.
