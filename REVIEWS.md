# Reviews

## 2027-01-08, of 4d9aa15

Two bugs, both in scrolling with a finger. They were seen in the built page in Chromium, with simulated touch and not on a real phone. A whale is given as tonnes, oil, oxygen.

### 1. Scrolling from the timeline spends a try

- **Input.** On a touch screen of 390 by 700, choose Hold Your Breath and set the oxygen to 20%. Five tries are left. To scroll down the page, put a finger at (270, 664), on the track at the foot of the window, and swipe straight up 144 pixels.
- **The right answer.** The page scrolls, the clock stays at touchdown, and five tries are left. Only running the clock spends a try, and the player neither pressed Play nor tapped or dragged along the timeline. The timeline stays at the foot of the window, where a thumb often starts to scroll, and a round never gives a try back.
- **What it did.** The page scrolled 129 pixels, and the clock also jumped to 24 years, 3 months. (60, 50%, 20%) was listed as a try, its future was shown, and four tries were left.
- It also happens at 844 by 390 and 820 by 700, and on both phones from the years below the track.

### 2. Scrolling from a slider changes the whale, and loses the attempt to beat

- **Input.** On the same phone, in free play, go to fifty years and set the oxygen to 15%, so that the mats win. To scroll back up to the pictures, put a finger on the oil slider's rail, 80 pixels from the left of the window and clear of its thumb, and swipe straight down 144 pixels. Then set the size to 70.
- **The right answer.** The page scrolls, the oil stays at 50%, and the outline for the new size is the winning (60, 50%, 15%). README.md makes an attempt only of a whale that the player has played or settled on.
- **What it did.** The page scrolled 129 pixels, the oil jumped to 21%, and the verdict became "Hagfish win". That whale was recorded, so the next outline was (60, 21%, 15%), and the win was gone.
- In Hold Your Breath with the oxygen at 20%, the same swipe took the bill from 70 to 99, and Play then spent a try on (60, 21%, 20%). After a finished try, such a swipe also sends the clock back to touchdown.

### For the owner to decide

- **Two tabs can lose a trophy,** as README.md says. Wins timed for the same millisecond lost one in 15 runs of 15. Wins 20 or 100 ms apart lost none in 10, so a player is unlikely to meet it.
- **A pennant's name covers figures,** as README.md says, though the ticket asks that pennants cover none. At 1280 by 720, the borers' name hides what's eaten and what has drifted. If Tab brought it up, it stays there during play.
- **Choosing the special that you're playing wipes its tries** without asking, as README.md says.
- **A light tap on a pennant's corner can go to its neighbor.** At 390 by 700, a tap 2 pixels inside a lower corner of the bristles' target moved the clock 11 steps away from the pennant. At 320 by 640, on (149, 10%, 99%), one on its upper left corner pressed Play. Taps down the middle, and all taps with a broad finger, hit.
- **Nothing says when a win can't be saved.** With site data blocked, the page still plays, and announces the trophy and "New best!".

### Tried, with nothing found

- All 961,056 whales, through the rules: pennants (at most two, and at least 59 steps apart), the time for which each remark is up, "Hagfish away first", oil left with no skeleton, and teams that finish without a bite.
- The proved rules, read off the page at every step of 40 whales, including the sliders' corners and a three-way tie: one whale, a dwindling carcass, one time on all three pictures, and each pennant's name and step.
- Seventy random clicks and keys in each special, against the bill, the lock and the five tries. Also spending the fifth try while another finger holds a slider.
- Pennants by mouse, keys and finger, and moving a slider while a name is up.
- Eight extreme whales on 28 screens, from 320 by 568 to 2560 by 1300. Every panel is as tall as it was before the pennants, and none cuts off its words.
- Play in real time, a reload, leaving the page and coming back, and damaged saved trophies.

No other browser was at hand.

## 2027-01-08, a second look, of 36f8354

One small bug, with a larger font. No wrong figure, lost win or panic turned up. The code hasn't changed since the review above, so its two bugs are still open, and matter more. All of this was seen in the built page in Chromium, with simulated screens, touch and settings.

### 1. With a larger font, the queue's words are printed over each other

- **Input.** Raise the browser's default font size from 16 to 20 pixels, leaving the zoom at 100%. In a window of 1280 by 720, take the first whale to 15 weeks.
- **The right answer.** "8,062 kg a year" and "765 kg a year" can each be read, as they can at 16 pixels. The page follows this setting, and those who raise it are the least able to read jumbled words.
- **What it did.** The two ran together, with the 7 printed over the end of "year". Later the timeline grew 10 pixels, at 1 year, 1 month, and the carcass and the race shrank to make room.
- At 24 pixels, the teams' names overlap from the touchdown, at 1280 by 720 and at 1366 by 650. At 1920 by 1000 the queue is fine at both sizes.

### For the owner to decide

- **In high-contrast mode, nothing shows which team you've backed** until the verdict. With forced colors, dark or light, the four cards look the same, and no name is marked in the queue or the race. The sliders lose their rails, and the pennants are empty squares with no team's color.
- **On a small phone held sideways, Play scrolls the race out of sight.** At 667 by 375, scroll to the race and press Play. The page jumps to the carcass and half of the queue, with no race or commentary. README.md only promises them all at 844 by 390.
- **A win reached by the keys during play may never become the outline.** On the first whale, press Play, key the oxygen down to 15%, and watch the mats win. Then move the oxygen again, by key or mouse. The outline is still (60, 50%, 90%). That follows README.md's rule that key presses are one drag, but the player did watch that whale to the end.
- **A trophy can be won in passing.** At fifty years on the first whale, drag the oxygen to 15% and back to 90% without letting go. The mats keep a trophy, though the drag made no attempt and they've lost the whale on show. Going round the teams with the arrow keys earns one too.
- **Holding the timeline's handle doesn't stop the clock** until the mouse moves. Held still for three seconds of play, it ran from 1 week to 28.
- **A double tap on a special can reach the page behind the menu.** At 844 by 390, one on Small Portions began the round at 64 tonnes, with a bill of 36. No try was spent.

### Tried, with nothing found

- All 57,201 whales of the specials, read off the built page, since the test of par runs as native code. Each special's smallest winning bill is its par.
- The queue at every step of 200 whales. The speeds on show are in order, and over fifty years they add up to each team's score, to within 0.35 of a point.
- Every oxygen, on 48 pairs of size and oil. Thinner air never raises the borers' score.
- Trophies and bests after Back, with and without the browser's cache of pages, in a frozen tab while another wins, on a reload at the instant of a win, and after clearing the site's data with the page open.
- Words cut off or overlapping, and panels that move, through three whales on 25 touch screens, from phones to large tablets. Only the sum was cut off, and only at 280 pixels wide.
- Letting go of a slider outside the window, taps on the sliders, the other mouse buttons, double clicks, Escape twice, turning the phone during play, a processor six times slower, dark mode, and the controls' names for a screen reader.
