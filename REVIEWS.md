# Reviews

## 2027-01-08, at 87a7af4

Two bugs, and neither is in the puzzle's rules, in Check or in Hint. All of this was seen on the built page, in Chromium. Phones were emulated.

### What I tried

- Check, Cancel marked and three hints from each of about 1,100 random plans and sets of dreams, over all 240 towns, against a solver of my own. Many led to a crude word, and 111 hints had no clean win. Every verdict, mark and preference agreed, and no dream or hint spelled a crude word.
- About 2,000 random clicks, taps, drags, Undos, Clears and reloads, at 1280x800, 390x800 and 844x390, against a model of the plan. All agreed, except that a second tap on the same spot within half a second is dropped, as Stet means it to be.
- Hint on a plan that can't win, in the six hardest cities: at most 0.13 s, or 0.83 s with the processor slowed six times.
- Bad links, Back, damaged saves, two tabs, a win while storage was full, a held key, keys behind a dialog, and messages in windows from 320 to 1366 pixels wide.

### Bugs

**1. Small and large phones don't get the sideways layout.**

- Input: open city-1 with no save, at 640x360 or 568x320. Then at 915x412 or 932x430.
- Right answer: README.md says "On a phone held sideways, the heading and the controls take one row each, so that two rows of a city show." That's so at 641x360, 667x375, 844x390 and 900x412, where 32 letters and all five buttons are in sight.
- What it did: at 640x360 and 568x320, not one letter can be read without scrolling. The controls take two rows, and the map is a strip 175 or 135 pixels tall that shows the sky and one roof. At 915x412 and 932x430 it draws the desktop's side panel, and Undo, Clear, Hint, Check and the bell are below the window's edge, wholly or nearly, until the page is scrolled.

**2. After a save is damaged, opening a second tab silently wipes the first tab's plan and hints.** Play never damages a save, so this is rare.

- Input: in hamlet-1, send the P of PAL to the front of SIN, the S of SIN to the front of LAD, and the L of LAD to the end of PAL. Take a hint. From outside that tab, change `"from":1` to `"from":-1` in the stored `journal`. The tab still shows SAD, ALL and PIN. Now open hamlet-2 in a second tab.
- Right answer: the first tab keeps its vans and its dream. README.md says of a save that can't be read, "A tab that was already open keeps its towns", and nobody has changed hamlet-1.
- What it did: the first tab went back to LAD, PAL and SIN, with no dream, no message and Undo grayed out. Only the second tab said that the game had started afresh. An award that the first tab had won was still in its list of towns.

### For the owner to decide

README.md or the last closing note names each of these, so I haven't counted them as bugs.

- **A screen reader can be offered a crude word.** In hamlet-13, send the E of TIE to the end of NOR, and pick up the T of GUT. One gap is named "Turn TIE into TIT", before the player has chosen it. Should a gap's name keep the secret too?
- **Hint can ask a child to guess a crude word.** In hamlet-13, send the T of GUT to the end of TIE. Check says "This plan can still win, and as a grand loop." Hint says "TIE becomes a secret word", and then gives ORE and GNU, which leave only TIT. Should it suggest canceling that van instead?
- **The notice that nothing could be saved covers the controls on a phone.** At 390x800 with storage full, it hides Back to morning and the lower half of both links to the next town, until it's dismissed.
- **Messages still cover the menu in some windows that are wider than they're tall,** such as 568x320, 640x360 and 800x600. The one about an unreadable save stays there until it's dismissed.

## 2027-01-08, second review, at 49bc9ea

Three small bugs. None loses a save or gives a wrong verdict. The code hasn't changed since the review above, so its two bugs are still open. All of this was seen on the built page, in Chromium. Phones and high contrast were emulated.

### What I tried

- Winning all 240 towns in one save, each by a random win from a solver of my own, booked by keyboard in a random order. The windows, the lights and the awards were all right. No town took much over half a second to load.
- Putting a letter back where it was, double clicks, a held Enter, keys and a resize during a drag, two fingers, and a long press.
- Dialogs while the vans drive and at night, shortcuts with nothing focused, and whether the arrow keys leave the focus hidden, in seven windows down to 320x256.
- Storage that's blocked outright, and Back to a page that the browser had kept while the save changed.
- The loudness of the sounds, dark mode and high contrast.
- Adding to crude.txt and others.txt as README.md says, in a copy. The tests of the dictionary, towns, verdicts and hints still passed.

### Bugs

**1. Putting a letter back in its own gap can change the plan unseen, and then Check marks a different van.** It happens where the letter came in just before one that was later sent away.

- Input: in village-3, with no save, send the T of TILT to the front of SOLD, and then the S of SOLD to the front of TILT. Check says "This plan can't win. Cancel the S from SOLD." Pick up the T in TOLD and put it back at the front, or just drag it 8 pixels to the right and let go.
- Right answer: nothing changes, since the T is in the same gap and the windows still spell SILT and TOLD. README.md says that Check's answer shows "until the plan changes", and that Check spares the vans "that were booked earliest". Putting back the S of SILT does change nothing, and a test is named "putting a newcomer back where it was isn't a step to undo".
- What it did: Check's answer and its mark went, and a second Check said "Cancel the T from TILT." The next Undo changed no letter on the map. Canceling the S in place of that Undo left STOLD, not TSOLD, so the T had moved behind the S.

**2. In high contrast, the list of towns doesn't show which are won.**

- Input: with forced colors on, as in Windows' contrast themes, win hamlet-1 by a grand loop. Go to hamlet-2, and open Towns.
- Right answer: hamlet-1 stands out. README.md says of a grand loop, "The list of towns marks it".
- What it did: hamlet-1 is a bare number, like the towns that aren't begun. The legend's "begun", "lights on" and "grand loop" have no pictures beside them. Only the tally says that one is lit.

**3. Mute doesn't silence the bell.**

- Input: complete a plan in hamlet-1, ring the bell, and press Mute at once.
- Right answer: silence. The bell is the game's longest sound, and so the likeliest reason to press Mute in a classroom.
- What it did: the bell struck twice more at full loudness, and was still fading five seconds later. I measured this at the page's audio output.

### For the owner to decide

- **Hint spells out some words that a teacher may mind.** The ticket says that 21 words are crude "and no others", so these aren't bugs. Each is the first hint after one van. Should they go in crude.txt?
  - In city-21, send the S of SHAVE to the end of PROOF: "PROOF becomes POOFS."
  - In village-28, send the E of REAR to the end of DISK: "DISK becomes DIKE."
  - In borough-3, send the B of BOOM to just after the G of GUSTY: "GUSTY becomes BUSTY."
  - In city-51, send the O of BOWL to just after the A of GRAPE: "GRAPE becomes GROPE."
  - ERECT, HUMP, LUBE, SPANK and THONG also come up after one van.
- **A missing word can cost a fair win.** README.md says that some are missing. In borough-15, the plan that spells SHIN, GENT, RUSK, HOVER, PUMP, WHEAL, SABLE and STUN gets "RUSK isn’t in the town’s dictionary." DUMB and ADDER are missing too, though no house is one move from either.
- **Rules doesn't list the keys in a window up to 768 pixels wide.** That looks meant for phones, but it also takes in a 1366-pixel laptop that's zoomed to 200%. README.md says, with no exception, that Rules lists the keys.
