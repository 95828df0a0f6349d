# Reviews

## 2027-01-08, of 71ac767

Two small bugs. Neither loses a kept dance, and nothing was found wrong in the knocks, the steps, a replay or its count.

### Bugs

1. **If the kept dances can't be read, the page says that there are none.**
   - Input: keep three dances. Reload while the browser refuses to open its database, and then let it open again. The refusal was injected, by making `indexedDB.open` throw, as test/support/no_storage.js does.
   - Right answer: the page says that it couldn't read the dances. The player has three, and "A kept dance goes only when the player deletes it", so they mustn't be told that they have none.
   - What it did: it said "None yet. Press Record, and then drum.", with no warning. The next recording was "Kept as Dance 1", and was listed alone. After another reload the list was Dance 3, Dance 2, Dance 1 and Dance 1.
2. **A double click on Play can cancel the replay and drum instead.**
   - Input: at 1366 by 768, keep six dances, and turn on Count me in. Scroll Dance 6 as near to the middle of the window as it goes. Double-click its Play, with 150 ms between the clicks and the mouse still.
   - Right answer: Dance 6 is counted in and played. The player pressed only Play, and Play during a count starts a new one (the ticket's case 4).
   - What it did: the first click started the count and brought the stage under the pointer. The second was taken as a tap on the stage, so the count ended and the dance never came. In one of two tries, the book gained a step. It's the same with the switch off, and at 1920 by 1080. At 390 by 800, the second click lands on the Pat pad. Where it landed on the list, the replay went on.

### For the owner to decide

README.md names each of these gaps, and each was tried.

1. **Should leaving the page keep a running recording, or ask first?** A reload loses it, up to two minutes' worth, with no question. That's easy to run into in a hidden tab. With Sound off, desktop Chromium slows the tab about twentyfold, so 30 seconds after the last tap the recording still hadn't ended by itself, and a reload lost it. With Sound on, it was kept in time. In a browser started with its audio muted, the page was still making knocks 18 seconds after the last tap.
2. **Should Stop during a count be silent?** He drops from where he's held for the count. Stop at about 0.6 s brought seven knocks of his feet in half a second, just when a musician has called the dance off.
3. **Is the count even enough?** By the dance's clock it's exact. As sent to Web Audio in eight real-time counts, the first gap was 438 to 467 ms, and the later ones were 458 to 472. So the first can be some 25 ms short, which is more than the "few milliseconds" that decision 4 mentions. Nobody has judged it by ear.
4. **Should a retried save bring back a deleted dance?** Rename a dance while storage is full, free the storage, and delete that dance in a second tab. The first tab's next recording saves it again.

### What else was tried

All of it was in the built page, in Chromium.

- Eighty random sessions of keys, clicks, the pointer, arrows and a kept beat, with frames of 1 to 50 ms. Each was recorded in mid swing, and replayed with or without a count. Every knock matched in sound and moment, each count had four even knocks and 1 to 4, the book didn't change, and he was still and silent five seconds later.
- A two-minute dance with 12 taps and 125 moves of the stick a second. It replayed the same after a reload, at about 1 ms of work a frame.
- A full disk quota, site data cleared in mid visit, a step book that can't be saved, a thirteenth dance, two tabs that record and delete, and a dance deleted while another tab was renaming it.
- The switches after a reload and after Back, and the drumming keys after each dialog.
- Names with markup, emoji, right-to-left marks and very wide letters. A name of one invisible character, such as U+200B, is taken.
- The count and a long name at 320 by 568, 568 by 320 and 768 by 1024.

### What's called proved

These three slips were planted together in a scratch copy, and every claim was still proved. README.md now calls those parts only tested.

- A replay plays every tap as a Thump.
- The recorder gets no taps and no time while a beat is being kept.
- A frame that runs past the end of a count drops the rest of it, and doesn't put him in the dance's opening.

## 2027-01-08, a second review, of 0b487a5

Three small bugs, in the sound and the pads. None loses data or names a wrong step. The code is the same as above, so that review's findings are still open. Sound was measured as it's sent to Web Audio, and not judged by ear.

### Bugs

1. **The tune drops beats at a tempo that the page itself asks for.**
   - Input: follow the mule kick's hint, and drum F at 220 bpm, 100 times. Be as uneven as a hand is: each tap was off by a random error with a standard deviation of 15 ms.
   - Right answer: 100 beats of the jig, since the squeezebox plays "at the pace of your tapping". README.md names no limit to that.
   - What it did: 75 taps brought a beat, and the other 25 brought no notes, so the jig stumbles. The same hand at 200 bpm got 98, and exact taps at 220 got 100. Exact taps at 240 got 50.
2. **On a touch screen, the first press's knocks come in a heap, and some are lost.**
   - Input: open the page at 390 by 800, with touch emulated. As the first press, hold the Thump pad for 0.2 s. Try it again on a fresh page, for 0.6 s.
   - Right answer: the knocks that are heard keep their order and spacing, to within decision 4's "few milliseconds". README.md excuses silence before the first press, but not a jumble.
   - What it did: six knocks that were made at 0, 29, 30, 62, 213 and 233 ms were set to sound at 0, 12, 14, 9, 6 and 2 ms after the finger lifted. The longer press gave the same heap, and five of its eleven knocks were never sounded. The numbers vary by run, and a press of 50 ms is nearly right.
3. **A pad goes dark as it's struck.** This is only looks.
   - Input: press F, and watch the Thump pad frame by frame.
   - Right answer: it lights up on the beat, and its label stays readable.
   - What it did: its background was wholly transparent for the first two frames, which left the label unreadable on the dark page. It was about half lit at 60 ms and fully lit at 110 ms, and the light ended at 120 ms.

### For the owner to decide

1. **Should a finger on the plank drum it?** On a touch screen, the welcome says "Tap the plank, and he'll dance." Four taps on the drawn plank made no tap of the board: he only crouched, and the welcome stayed. A mouse or a pen does drum there, and the page's heading does point to the pads.
2. **Should the book's words for a step be enough to find it?** README.md says that some recipes need the middle of the ring, but the ring shows only after a demonstration, and the words cover far more. The cramp roll's "Flat-footed, upright" fits the opening stance, where five minutes at its beat gave 28 cramp rolls and 234 toe shuffles. Of the arrow keys' stances that fit the words, another step was commoner in 32 of 36 for the slap kick, which never came in 12 of them. It was 27 of 36 for the walking roll, 8 of 12 for the cramp roll, 41 of 72 for the mule kick, and 25 of 54 for the running shuffle. This was run on the rules, with the uneven hand of bug 1.
3. **Should turning Sound or Tune off silence the squeezebox at once, as a count does?** With taps 0.85 s apart, new notes still began almost half a second after the switch went off.

### What else was tried

Nothing was found wrong in these. In the built page, in Chromium:

- A double click or tap on Delete where "Delete it" comes up under the finger, Enter held on a pad and on Record, two fingers at once, a pen, the keys in and around each dialog, and renaming while a recording ends.
- Back and a frozen tab while another tab records and deletes, leaving in mid recording and coming Back, two windows adding to the book at once, site data blocked by the browser's own setting, and a browser killed just after a save.
- Twelve two-minute dances, with a kept beat and a moving stick. All were listed 0.2 s after a reload, or 0.6 s with the processor slowed fourfold.
- A loop for eight minutes with sound. It kept about 60 frames a second, and memory didn't grow.
- A light scheme, forced colors, and fonts of 16, 24 and 32 pixels in nine window sizes. The page scrolls sideways only with large fonts in narrow windows.

On the rules, through tests that weren't committed:

- Eighty minutes of violent taps and moves of the stick. No knee went through the plank, a sole sank about 10 units at most and for under 50 ms, and he always stood again.
- 1,350 demonstrations, started from random states. Each showed its step.
