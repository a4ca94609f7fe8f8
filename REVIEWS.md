# Reviews

## 2027-01-08, of e43ed1f

Two bugs, both in how the page is drawn. I found none in the rules. A dash marks a long note, and the examples are in Buzzard Narrows (`?canyon=8`), starting afresh.

### What I tried

All of it was on the released site, in Chromium. I tried no real phone, screen reader or other browser, and didn't listen to the sound.

- 1,260 random moves across two tabs, in trail and open-range canyons, against a separate model written from the field guide. They included singing, taking back, practice, hints, rounds, reloads and starting over. The replies, steps, counts, suspects and stars all agreed. No final call had been tried, and every winning three triggered each trick.
- Double clicks and taps on the main buttons, keys while a dialog is open, Back during a question, and odd addresses.
- Storage that's full or blocked, a save that's damaged or cut short, and two tabs saving at once.
- 200 calls with 3,000 tried tunes, where a move took under 0.3 s. Windows from 320 to 1,920 px wide, and phones held sideways.

### Bugs

**1. On a phone held sideways, the journal shrinks until no reply can be seen.**

- Input: a touch screen with 800 × 280 px for the page, which is about what a 360 × 800 phone leaves under the browser's bars. Sing 1 2 and then 1 3 5. Add Stepping Stone, Horse Trade and Heavy Load to the hunch.
- Right answer: the calls and replies can be read, and Take it back can be pressed. README.md says that the journal draws every reply, so that you can play with the sound off, and the ticket says that taking back works on a phone.
- What it did: the journal's list is 0 px tall. Only the heading and the count of suspects show, however the page is scrolled, so no entry or button can be seen or tapped. Before the hunch is added, the list is 27 px tall, and one tune's drawing needs 69. At 844 × 340 it's 87 px, and 46 with that hunch. It's fine upright, and at 667 × 375.

**2. The button on the warning that a save failed can hardly be read.** This is minor.

- Input: fill the site's local storage, and sing 1 2.
- Right answer: "Your changes couldn't be saved on this device", with a legible Dismiss button.
- What it did: the warning can be read, but Dismiss is near-white on cream (#fcfaf6 on #f4e4c4).

### For the owner to decide

I saw each of these. README.md names the first two as choices, and now names the next two as well.

- **A reload while storage is full undoes what should last.** Sing 1 5 6-, add Uphill to the hunch, fill the storage, practice 6 4 7- 7-, reload and coax: the first final call is 6 4 7- 7-. A call that was taken back returns in the same way, with its button. The page does warn when a save fails.
- **Another canyon's corral works out a final call.** In mid-round, ride to Echo Gulch and practice 6 4 7- 7- with Hiccup, Backtrack, Waterhole. It shows the reply, and Back returns to the waiting call. The last ticket accepts this.
- **Two tabs that save at the same instant lose one move, with no warning, even in different canyons.** With a script pressing Enter in both at once, one call of the two was lost, seven times out of seven. A person could hardly be that quick.
- **A save that's cut short loses every canyon.** With its last nine characters gone, a canyon whose own text was whole started afresh too. The page warns, and keeps the old text under a second key, but gives the player no way to get it back.
- **Start over doesn't work by bare click events.** If the page has had no key or pointer event since it loaded, a script's `click()` on Canyons and then on Start Buzzard Narrows over gets "This page changed before you could answer", each time. A mouse, a finger and the keyboard all work. It's worth trying with a real screen reader or voice control.
