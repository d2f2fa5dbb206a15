# Reviews

## 2027-01-09, of 42c12c5

### Bugs, worst first

**1. A bag that's knocked off the back of the board can score three.**

- Input: in a new match, these throws come down, in this order. Spots are in millimeters, after the wobble, as `come_down` in site/src/helpers.tests takes them.

  | Side | Across | Along | Arc | Face |
  |-|-|-|-|-|
  | You | 48 | 1151 | 57 | slick |
  | Dee | 0 | 620 | 45 | grippy |
  | You | 54 | 1082 | 32 | grippy |

- Right answer: your second bag shoves your first over the back edge, so the first falls to the grass and is removed. You have "1 this round", with 0 in the hole.
- What it did: "4 this round", with "1 in the hole". The first bag is seen going over the back edge, and none of its beads comes within 9 cm of the hole's middle while it's on top. Seen in a page test and in the built page.
- It's rare: 2 of about 22,000 rounds of two to four throws aimed around and behind the hole, and none of 12,000 mixed rounds. The other was (-28, 1197, 32, grippy), (61, 991, 46, grippy), (18, 1106, 49, slick), (5, 1113, 40, grippy), where `toss.play_out` calls the third bag in the hole.

**2. The browser's Back button brings back an old match, and the next throw replaces the newer one.**

- Input, all in one tab of Chromium, with the built site on a plain file server: open the page at 0 to 0, and go to another page. Open the game again by its address, play a round and score it (mine made it 2 to 0). Press Back twice. Throw a bag, and reload.
- Right answer: 2 to 0. README.md says that on opening the page again in the same browser you have the same scores, and that a throw counts once it leaves the hand. Its one exception is for two open tabs.
- What it did: Back showed 0 to 0 with all the bags unthrown, and no notice. After the throw and the reload it was still 0 to 0, and the scored round was gone for good.

**3. A swing that's let go on the mark is called late, if no control has the focus.**

- Input: in Chromium, hold Space on the board. While it's held, click some plain text, such as the title "Bags on the Board". Let go of Space at exactly 900 ms.
- Right answer: "On the mark · 8 cm". README.md says that a swing goes by the clock, however few frames are drawn, and that the focus may move within the page.
- What it did: from "On the mark" to "30 ms late · 11 cm" at full speed, and up to "100 ms late · 18 cm" with the processor slowed six times. With the page kept busy for 300 ms around the letting go, it gave "230 ms late · 30 cm". Without the click, all of those read "On the mark · 8 cm".

### For the owner to decide

README.md allows each of these, and each could hurt a player.

- **Changing hands in a forgotten tab wipes out the match.** One tab was at 15 to 12, and an older one at 0 to 0. I chose Steady hand in the older one and reloaded the first, which then read 0 to 0, with no notice. The ticket says that changing hands never changes a score. Should the switch alone replace another tab's match?
- **A second tab gives a second swing.** I swung for 30 cm in one tab, swung the same bag for 8 cm in another, and reloaded the first. It had the better throw.
- **Nothing says when the match stops being kept.** At 12 to 0 I filled the browser's storage, and threw. Play went on as usual, and a reload then gave 0 to 0, with no notice before or after. Should the page warn?

### Tried, and found sound

- The physics, outside the page: 12,000 rounds of eight bags, at the hole, the edges, in piles and with the rival's plans. No bag was torn, sunk or left in the air, no landing took over six seconds, and every board passed the checks on kept bags.
- Swings in the built page, by mouse, finger, Space and Enter: letting go outside the window, and, during the swing, opening New match, tabbing away, changing hands, pressing a second key and reloading.
- Double clicks on Score the round, Play again and New match, a held Enter, a phone of 390 by 800, and a kept match that's empty or cut short.
- Thirteen minutes of random swings, reloads and changes of hands against June and Walt, through ten rounds, a win and Play again. Every round added up, the scores and the switch always agreed with what was kept, and no bag in the air got a second spot.

I had only Chromium, and no real phone or screen reader.
