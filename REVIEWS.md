# Reviews

## 2027-01-08, of e43ed1f

Two bugs, both in how the page is drawn. I found none in the rules. A dash marks a long note, and the examples are in Buzzard Narrows (`?canyon=8`), starting afresh.

### What I tried

All of it was on the released site, in Chromium. I tried no real phone, screen reader or other browser, and didn't listen to the sound.

- 1,260 random moves across two tabs, in trail and open-range canyons, against a separate model written from the field guide. They included singing, taking back, practice, hints, rounds, reloads and starting over. The replies, steps, counts, suspects and stars all agreed. No final call had been tried, and every winning three triggered each trick.
- Double clicks and taps on the main buttons, keys while a dialog is open, Back during a question, and odd addresses.
- Storage that's full or blocked, a save that's damaged or cut short, and two tabs saving at once.
- 200 calls with 3,000 tried tunes, where a move took under 0.3 s. Windows from 320 to 1,920 px wide, and phones held sideways.

### Bugs

**1. On a phone held sideways, the journal shrinks until no reply can be seen.**

- Input: a touch screen with 800 × 280 px for the page, which is about what a 360 × 800 phone leaves under the browser's bars. Sing 1 2 and then 1 3 5. Add Stepping Stone, Horse Trade and Heavy Load to the hunch.
- Right answer: the calls and replies can be read, and Take it back can be pressed. README.md says that the journal draws every reply, so that you can play with the sound off, and the ticket says that taking back works on a phone.
- What it did: the journal's list is 0 px tall. Only the heading and the count of suspects show, however the page is scrolled, so no entry or button can be seen or tapped. Before the hunch is added, the list is 27 px tall, and one tune's drawing needs 69. At 844 × 340 it's 87 px, and 46 with that hunch. It's fine upright, and at 667 × 375.

**2. The button on the warning that a save failed can hardly be read.** This is minor.

- Input: fill the site's local storage, and sing 1 2.
- Right answer: "Your changes couldn't be saved on this device", with a legible Dismiss button.
- What it did: the warning can be read, but Dismiss is near-white on cream (#fcfaf6 on #f4e4c4).

### For the owner to decide

I saw each of these. README.md names the first two as choices, and now names the next two as well.

- **A reload while storage is full undoes what should last.** Sing 1 5 6-, add Uphill to the hunch, fill the storage, practice 6 4 7- 7-, reload and coax: the first final call is 6 4 7- 7-. A call that was taken back returns in the same way, with its button. The page does warn when a save fails.
- **Another canyon's corral works out a final call.** In mid-round, ride to Echo Gulch and practice 6 4 7- 7- with Hiccup, Backtrack, Waterhole. It shows the reply, and Back returns to the waiting call. The last ticket accepts this.
- **Two tabs that save at the same instant lose one move, with no warning, even in different canyons.** With a script pressing Enter in both at once, one call of the two was lost, seven times out of seven. A person could hardly be that quick.
- **A save that's cut short loses every canyon.** With its last nine characters gone, a canyon whose own text was whole started afresh too. The page warns, and keeps the old text under a second key, but gives the player no way to get it back.
- **Start over doesn't work by bare click events.** If the page has had no key or pointer event since it loaded, a script's `click()` on Canyons and then on Start Buzzard Narrows over gets "This page changed before you could answer", each time. A mouse, a finger and the keyboard all work. It's worth trying with a real screen reader or voice control.

## 2027-01-08, of 736e53b

A second look at the same code, where the review above didn't go. Two new bugs, one in the sound and a minor one in the drawing. I found none in the rules, and no lost data. The two bugs above are still open.

### What I tried

The page was the released site, in headless Chromium. I measured its sound but didn't hear it, and tried no real phone, screen reader or other browser.

- Every chain of tricks on all 8.1 million calls, in a separate model written from the field guide. It gives the page's 726 jackalopes: 12, 96 and 618. Each trick of each has at least 5,184 final calls that trigger it, so a player won't run out.
- The sound as it plays: taking back, muting, riding away, a 22-note reply, held keys, a suspended speaker, and 60 replays in a row. Neither that reply nor quick typing clipped, and a call that was taken back fell silent.
- Saves written by three earlier builds (546ea03, 45941f1 and 55ac9f2), with the old tab left open. A round in progress carried over, and the old tab overwrote nothing.
- Wins in all nine trail canyons and 45 on the open range, each at eight widths. Whether every control can be reached, short of the win, in 11 small windows or with large text. Dark mode and high contrast.
- Dragging a hunch into order by mouse and by finger, the keys after each kind of click, Caps Lock and the number pad, and a refused clipboard.
- Today's canyon in six locales and time zones, Back to a cached page after another tab had moved on, and clearing storage with the page open.

### Bugs

**1. Holding R down on a long tune bogs the sound down, long after the key is let go.**

- Input: in `?canyon=260`, sing 1- 7- 1- 7- 1- 7-, whose reply has 22 notes. Hold R for 2 s, at 30 repeats a second. Then sing 1 3 5-.
- Right answer: the new call and its reply play at once, at 300 ms a beat and in step with the drawing. The replays were all cut off, and README.md says that a note lasts for its beats.
- What it did: the browser couldn't make the sound fast enough to play it. The audio clock fell to a fifth of real time, so the next 3 s of sound took 15 s. It kept up again only after 41 s, and 46 s on a second try.
- It happens on the trail too: in Buzzard Narrows, the same call with R held for 3 s left the sound slow for 17 s. It doesn't happen with R held on 1 3 5-, or when each replay is left to finish. These times are from a four-core machine with no sound card, and will vary.

**2. After a win, a long step runs out of its panel.** This is minor.

- Input: in `?canyon=833`, whose tricks are Gallop, Horse Trade, Hiccup, sing 1, coax, and predict all three. The last call is 1 2- 6 1-.
- Right answer: "Here's what it did to that last call" shows each step whole. The last is 1- 2- 2- 6- 6- 1- 1- 1-.
- What it did: in a window 1,130 px wide, the last note is outside the panel, with its number hidden under the journal. On a phone 360 px wide, that note is off the screen, and the whole page becomes 391 px wide and slides sideways. Canyons 260 and 749 overflow at both widths too. No trail canyon did.

### For the owner to decide

- **Muting in one tab doesn't stop a tune that's playing in another.** That tab's button shows as muted while the tune plays on at full volume. Muting in the tab itself stops it.
- **A tab left open across a release stops saving, and doesn't say to reload.** Once the new build has been used in another tab, the old one answers calls and warns "Your changes couldn't be saved on this device". That protects the save, but the old tab's moves are gone after a reload.
