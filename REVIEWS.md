# Reviews

## 2027-01-08, of 71ac767

Two small bugs. Neither loses a kept dance, and nothing was found wrong in the knocks, the steps, a replay or its count.

### Bugs

1. **If the kept dances can't be read, the page says that there are none.**
   - Input: keep three dances. Reload while the browser refuses to open its database, and then let it open again. The refusal was injected, by making `indexedDB.open` throw, as test/support/no_storage.js does.
   - Right answer: the page says that it couldn't read the dances. The player has three, and "A kept dance goes only when the player deletes it", so they mustn't be told that they have none.
   - What it did: it said "None yet. Press Record, and then drum.", with no warning. The next recording was "Kept as Dance 1", and was listed alone. After another reload the list was Dance 3, Dance 2, Dance 1 and Dance 1.
2. **A double click on Play can cancel the replay and drum instead.**
   - Input: at 1366 by 768, keep six dances, and turn on Count me in. Scroll Dance 6 as near to the middle of the window as it goes. Double-click its Play, with 150 ms between the clicks and the mouse still.
   - Right answer: Dance 6 is counted in and played. The player pressed only Play, and Play during a count starts a new one (the ticket's case 4).
   - What it did: the first click started the count and brought the stage under the pointer. The second was taken as a tap on the stage, so the count ended and the dance never came. In one of two tries, the book gained a step. It's the same with the switch off, and at 1920 by 1080. At 390 by 800, the second click lands on the Pat pad. Where it landed on the list, the replay went on.

### For the owner to decide

README.md names each of these gaps, and each was tried.

1. **Should leaving the page keep a running recording, or ask first?** A reload loses it, up to two minutes' worth, with no question. That's easy to run into in a hidden tab. With Sound off, desktop Chromium slows the tab about twentyfold, so 30 seconds after the last tap the recording still hadn't ended by itself, and a reload lost it. With Sound on, it was kept in time. In a browser started with its audio muted, the page was still making knocks 18 seconds after the last tap.
2. **Should Stop during a count be silent?** He drops from where he's held for the count. Stop at about 0.6 s brought seven knocks of his feet in half a second, just when a musician has called the dance off.
3. **Is the count even enough?** By the dance's clock it's exact. As sent to Web Audio in eight real-time counts, the first gap was 438 to 467 ms, and the later ones were 458 to 472. So the first can be some 25 ms short, which is more than the "few milliseconds" that decision 4 mentions. Nobody has judged it by ear.
4. **Should a retried save bring back a deleted dance?** Rename a dance while storage is full, free the storage, and delete that dance in a second tab. The first tab's next recording saves it again.

### What else was tried

All of it was in the built page, in Chromium.

- Eighty random sessions of keys, clicks, the pointer, arrows and a kept beat, with frames of 1 to 50 ms. Each was recorded in mid swing, and replayed with or without a count. Every knock matched in sound and moment, each count had four even knocks and 1 to 4, the book didn't change, and he was still and silent five seconds later.
- A two-minute dance with 12 taps and 125 moves of the stick a second. It replayed the same after a reload, at about 1 ms of work a frame.
- A full disk quota, site data cleared in mid visit, a step book that can't be saved, a thirteenth dance, two tabs that record and delete, and a dance deleted while another tab was renaming it.
- The switches after a reload and after Back, and the drumming keys after each dialog.
- Names with markup, emoji, right-to-left marks and very wide letters. A name of one invisible character, such as U+200B, is taken.
- The count and a long name at 320 by 568, 568 by 320 and 768 by 1024.

### What's called proved

These three slips were planted together in a scratch copy, and every claim was still proved. README.md now calls those parts only tested.

- A replay plays every tap as a Thump.
- The recorder gets no taps and no time while a beat is being kept.
- A frame that runs past the end of a count drops the rest of it, and doesn't put him in the dance's opening.
