# Reviews

Bugs 1 to 5 below have been fixed, and README.md has the owner's answers to the questions.

## 2027-01-09, of 42c12c5

### Bugs, worst first

**1. A bag that's knocked off the back of the board can score three.**

- Input: in a new match, these throws come down, in this order. Spots are in millimeters, after the wobble, as `come_down` in site/src/helpers.tests takes them.

  | Side | Across | Along | Arc | Face |
  |-|-|-|-|-|
  | You | 48 | 1151 | 57 | slick |
  | Dee | 0 | 620 | 45 | grippy |
  | You | 54 | 1082 | 32 | grippy |

- Right answer: your second bag shoves your first over the back edge, so the first falls to the grass and is removed. You have "1 this round", with 0 in the hole.
- What it did: "4 this round", with "1 in the hole". The first bag is seen going over the back edge, and none of its beads comes within 9 cm of the hole's middle while it's on top. Seen in a page test and in the built page.
- It's rare: 2 of about 22,000 rounds of two to four throws aimed around and behind the hole, and none of 12,000 mixed rounds. The other was (-28, 1197, 32, grippy), (61, 991, 46, grippy), (18, 1106, 49, slick), (5, 1113, 40, grippy), where `toss.play_out` calls the third bag in the hole.

**2. The browser's Back button brings back an old match, and the next throw replaces the newer one.**

- Input, all in one tab of Chromium, with the built site on a plain file server: open the page at 0 to 0, and go to another page. Open the game again by its address, play a round and score it (mine made it 2 to 0). Press Back twice. Throw a bag, and reload.
- Right answer: 2 to 0. README.md says that on opening the page again in the same browser you have the same scores, and that a throw counts once it leaves the hand. Its one exception is for two open tabs.
- What it did: Back showed 0 to 0 with all the bags unthrown, and no notice. After the throw and the reload it was still 0 to 0, and the scored round was gone for good.

**3. A swing that's let go on the mark is called late, if no control has the focus.**

- Input: in Chromium, hold Space on the board. While it's held, click some plain text, such as the title "Bags on the Board". Let go of Space at exactly 900 ms.
- Right answer: "On the mark · 8 cm". README.md says that a swing goes by the clock, however few frames are drawn, and that the focus may move within the page.
- What it did: from "On the mark" to "30 ms late · 11 cm" at full speed, and up to "100 ms late · 18 cm" with the processor slowed six times. With the page kept busy for 300 ms around the letting go, it gave "230 ms late · 30 cm". Without the click, all of those read "On the mark · 8 cm".

### For the owner to decide

README.md allows each of these, and each could hurt a player.

- **Changing hands in a forgotten tab wipes out the match.** One tab was at 15 to 12, and an older one at 0 to 0. I chose Steady hand in the older one and reloaded the first, which then read 0 to 0, with no notice. The ticket says that changing hands never changes a score. Should the switch alone replace another tab's match?
- **A second tab gives a second swing.** I swung for 30 cm in one tab, swung the same bag for 8 cm in another, and reloaded the first. It had the better throw.
- **Nothing says when the match stops being kept.** At 12 to 0 I filled the browser's storage, and threw. Play went on as usual, and a reload then gave 0 to 0, with no notice before or after. Should the page warn?

### Tried, and found sound

- The physics, outside the page: 12,000 rounds of eight bags, at the hole, the edges, in piles and with the rival's plans. No bag was torn, sunk or left in the air, no landing took over six seconds, and every board passed the checks on kept bags.
- Swings in the built page, by mouse, finger, Space and Enter: letting go outside the window, and, during the swing, opening New match, tabbing away, changing hands, pressing a second key and reloading.
- Double clicks on Score the round, Play again and New match, a held Enter, a phone of 390 by 800, and a kept match that's empty or cut short.
- Thirteen minutes of random swings, reloads and changes of hands against June and Walt, through ten rounds, a win and Play again. Every round added up, the scores and the switch always agreed with what was kept, and no bag in the air got a second spot.

I had only Chromium, and no real phone or screen reader.

## 2027-01-09, a second look, of 4d944fd

The code is the same as above, so bugs 1 to 3 still stand, and I didn't try them again. Everything here but the physics was seen in the built page, in Chromium.

### Bugs, worst first

**4. After the browser restarts its graphics, the yard is blank, then shrunken, and the pointer aims somewhere else.**

- Input: open a match at 1280 by 800, at a pixel density of 2, with Steady hand. Have Chromium restart its graphics process, as it does after a driver fault. I used the DevTools protocol's `Browser.crashGpuProcess`. The page lives on, and its canvas hears `contextlost` and then `contextrestored`. Click at (245, 180), which is where the hole is drawn from then on, and throw.
- Right answer: the yard is shown as before, and pointing at the hole aims at the hole, (0, 990). README.md says that you drag on the board to aim.
- What it did: the yard stayed blank until the click. It was then drawn at half size in the top left corner, and the click aimed at (-450, 1220), off the board's back corner. The bag scored nothing. On a phone of 390 by 800, at a density of 3, the yard was a third of its size.
- It stayed that way through the rival's turn and a new match. A reload or a resize mends it, and the kept match isn't harmed.

**5. A second touch on the yard takes the aim, and the finger that's dragging stops working.**

- Input: on a phone of 390 by 800, put a finger on the board at (190, 250). Touch the yard's edge at (20, 300) for a moment with another, as a thumb that holds the phone might. Drag the first finger on to the hole, at (205, 144), lift it, and throw.
- Right answer: the aim is the hole, where the drag ended. The same drag with no second touch aims at (-2, 984).
- What it did: the aim jumped to (-450, 0), on the grass, and ignored the rest of the drag. The bag was thrown with that aim. The ring does show it, and a new drag mends it.

### For the owner to decide

- **Just looking at an old tab can wipe out the match.** I threw, and went to a new tab while the bag was in the air. There I played the round out and scored it, for 2 to 0, and closed that tab. The old one came to the front, finished its throw, and replaced the kept match with its own, at 0 to 0, though I pressed nothing in it. README.md allows this, since that tab "last moved". Should a tab that has fallen behind be able to replace the match by itself?
- **A stalled connection stops the match at "Dee is thinking".** The page fetches a second script, `worker-jobs-….js`, when the rival first thinks. With that request left unanswered, Dee was still thinking two minutes later, and nothing said why. If the request fails outright, she throws within seconds. Should she stop waiting for it?
- **Scrolling a phone from Throw costs a bag.** At 390 by 800, Throw spans the screen near the bottom. A swipe of 300 pixels up from it, over half a second, scrolled nothing, and threw "360 ms early · 30 cm". README.md allows this, since sliding off doesn't end a swing.
- **On a small phone held sideways, you swing blind.** At 667 by 375, with all of Throw in view, none of the yard or the meter is. Only 390 by 800 is promised.
- **A second finger's tap is mostly ignored.** While one finger rests on the yard, tapping Steady hand changes nothing, and nor does Throw with Steady hand, though a swing works. While one holds a swing, tapping Grippy side down leaves the next throw slick. Browsers make no click of such a tap, but README.md says that the switch works at any moment, and that a change of face during a swing is for the next throw.

### Tried, and found sound

- The physics, outside the page, from the other side of bug 1: 6,000 rounds of one, three or eight bags, mostly near the hole, and about a third of the throws at the lowest arc. No bag went through the hole and was then removed, passed through the wood, or counted on the board while wholly under it. Some stop just short of dropping, as (-9, 805, 50, slick) does by 0.35 s, which the owner has already chosen to leave.
- Matches that the two earlier versions really kept, one with a bag in the air and one in mid-swing, opened in this version.
- The rival, with its script missing, cut off or replaced by a web page, and with six new matches started around its turns. On a board with five bags, it thought for under nine seconds.
- A browser that blocks all storage, and high contrast colors.
- A short press followed at once by a swing, turning the phone in mid-swing, and leaving the page in mid-swing and coming Back.
- A double tap on New match just where a rival's button then appears, a long touch with Steady hand, and aiming with all the text selected.

I too had only Chromium, with simulated touches, and no real phone or screen reader.
