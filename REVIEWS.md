# Reviews

## 8 January 2027, of 5eb56e7

Two small bugs. Nothing that was tried lost data, broke a proved rule or got a swap wrong.

### What was tried

All of it was on the built page, in Chromium.

- 2,680 random changes to 53 leagues of 2 to 8 teams, 1,156 of them swaps, compared with a model written from README.md. The seasons, the offered nights, the flags and the cards all agreed, through Undo, Redo and a reload.
- Double clicks on a swap, an offered night and **All played**, swaps from two tabs, Ctrl+Z in a dialog, and replacing a season and undoing that.
- Backups that were cut short, from a later version, or edited to break a rule. All were refused. Full storage and a damaged save each give a warning.
- 20 teams with all 380 matches in the tray, where no step took 2 seconds, and about 30 tight trays for **Find nights for all**.
- The ticket's long pub name, on cards from 320 to 1920 wide and in the print layout. Words were only split at 320.

### Bugs

**1. A round that's dropped on another doesn't swap with it, if that one is on a Monday, a Wednesday or a Friday in a Tuesday league.**

- Input: in the sample league on 8 January 2027, which replays on Mondays, click round 14 and press the left arrow. It's now on Mon 1 Feb. Drag round 16's mat, and drop it squarely on round 14's.
- Right answer: round 16 on Mon 1 Feb, and round 14 on Tue 16 Feb. README.md says "Drop it on another round to swap the two", and **Move to…** 1 February does swap them.
- What it did: it said "Round 16 on Tue 2 Feb", and left round 14 on Mon 1 Feb. So the league plays two nights running and not at all on 16 February, and nothing flags that.
- It's the same in the ticket's Dale League. With round 3 moved to Wed 10 Mar, round 5 that's dropped on it lands on Tue 9 Mar. With round 3 on Fri 12 Mar, it lands on Thu 11 Mar.

**2. A new draw's message counts matches that no longer exist as back on the board.**

- Input: in the Dale League, with nothing ticked, close the Drovers from 1 March to 8 April. The Dyers' three home matches drop into the tray. Under **Teams, pubs and dates**, remove the Dyers, save, and choose **Draw again**.
- Right answer: "6 rounds drawn". Those three matches left with the Dyers, and are on no board.
- What it did: it said "6 rounds drawn · 3 matches back on the board". The season itself is right.

### For the owner to decide

1. **Should a swap that can't be made be offered?** It's refused once the teams' other match is played, which in the second half of a season is nearly always. In the sample on 8 January, the first half is over, yet every match that's still to play shows the button.
2. **Should a swap warn if the other match's night has passed without a tick?** That match has probably been played. In the Dale League on 10 March, with round 2 not yet ticked, swapping Cobblers v Aces in round 4 rewrites 2 March as Cobblers v Aces at the Crown. The message gives the date, but doesn't say that it has passed.
3. **Should the night that a postponed match lost count as free?** In the Dale League, ending on 30 March, postpone Dyers v Aces on that day. Its slip says "No night is free", beside a **Put back** for that very night, and **Find nights for all** finds none.
4. **Should a season that starts on 1 to 3 January get the Christmas break?** README.md says that a new season closes every pub until 3 January. One whose first night is 2 January 2029 has no closure, and plays round 1 that night.
5. **Is it enough that the search can miss on a very large tray?** It missed once, with all 380 matches waiting for 20 nights after a swap. It booked 193, where 20 whole rounds would be 200. It missed none on trays of up to 60.
6. **Should a lane show all of a long pub name?** At 1280 wide, Grassington Working Men's Club's lane reads "Grassington Working Men's", with no sign that it's cut.

## 8 January 2027, of b41d204

A second look at the same code, where the first didn't go. Four small bugs: three in the closures that a new draw is given, and one in dragging a round. Nothing that was tried broke a proved rule.

### What was tried

All of it was on the built page, in Chromium. The Dale League is the ticket's, with nothing ticked.

- The league's form: removing and replacing teams and pubs, changing the dates around Christmas, and next season after a move for good.
- Draws of 9 to 20 teams with shared pubs. None had a clash or a long run, and every card had its homes, aways and byes.
- Dragging rounds by their edges, and closures by their ends, off the board and with Escape. Touch, at 390 and 1180 wide.
- Typed dates with short and long years, closures that end in 9999, and Ctrl+Z after the focused button has gone.
- The sample on 12 dates, three time zones, midnight with the page open and storage full, and restarting the browser.
- Searching, sorting and filtering **All matches**, and cards printed to A4 PDFs, in leagues of 10 to 20 teams.
- Names with markup, emoji and Hebrew, through a downloaded backup that was declined, opened and undone.

### Bugs

**1. Replacing a pub's only team can lose the pub's closures, though the page says that they're kept.**

- Input: in the Dale League, close the Drovers from 1 March to 8 April. Under **Teams, pubs and dates**, remove the Dyers, which takes the Drovers' row away too. Add a pub called Drovers, with a team called Eagles. Save, and choose **Draw again**.
- Right answer: the Drovers is still closed, and the Eagles' home matches are in the tray. The Drovers is in the league before and after the save, and the question says "Closures are kept". Failing that, it should say that this one won't be.
- What it did: the closure was gone, and matches were booked at the Drovers on 2, 23 and 30 March. It said "6 rounds drawn · 3 matches back on the board".

**2. Round 1 doesn't swap with the round that it's dropped on, if it's picked up near its left edge.** This isn't the last review's bug, since both rounds are on Tuesdays.

- Input: in the sample league on 8 January 2027, 1280 wide, choose **Start next season** and draw the rounds. Press round 1's mat 10 to 14 pixels left of its middle, which is the left sixth of it. Drag it three weeks to the right, to the same spot on round 4's mat.
- Right answer: "Round 1 on Tue 9 Nov, swapped with round 4", since README.md says "Drop it on another round to swap the two". Round 2 does swap when it's held there, and so does round 1 when it's held nearer its middle.
- What it did: it said "Round 1 on Mon 8 Nov", and left round 4 on Tue 9 Nov. So the league plays two nights running.

**3. A new draw can add a second Christmas break on top of the first.**

- Input: set up the Dale League's teams from 19 October 2027 to 23 March 2028. Change the last night to 16 December, and save. Then, in one save, change it back to 23 March, add a team at the Crown, and draw again.
- Right answer: one Christmas closure, since the season still has its own.
- What it did: Closures listed "Every pub, 21 Dec – 3 Jan · Christmas" twice, and the board drew one over the other. Removing the one on the board said "Closure removed", and left every pub closed.

**4. A season that began on 3 January gets no Christmas break when it's drawn again from the autumn.**

- Input: set up the Dale League's teams from Monday 3 January 2028 to 23 March. Change the first night to 29 November 2027, save, and draw again.
- Right answer: every pub is closed from 21 December to 3 January, and rounds 5 and 6 are on 10 and 17 January. README.md says that a season that's stretched over Christmas gets the break if the same save draws the rounds again. One that began on 10 January does get it.
- What it did: there was no closure, and rounds 5 and 6 were on 27 December and 3 January.

### For the owner to decide

1. **Should next season keep a closure that runs into it?** In the sample, close the Drovers from 1 March to 31 December 2027, and start next season. Five matches are booked there before the year's end, and nothing says that the closure was dropped.
2. **Should a card always fit one sheet?** With 14 teams, two to a pub and named after it, the cards of Grassington Working Men's Club take two sheets of A4. With 20 such teams, ten pairs of cards took 20 sheets. The break can cut a match's line in two, and the second sheet has no team's name. With short names, 20 teams fit.
3. **Should the search in All matches look for the whole phrase?** It takes each word by itself. In the sample, "Heifer A" finds 34 matches where that team has 18, "2 Feb" finds 23 February too, and "12 Jan" finds round 12 on 19 January.
4. **Should these slips change the season?** Each gives a message, and can be undone.
   - A click on a peg that slides 4 pixels closes that lane's pub for the night.
   - On a phone, a swipe up the page that starts on a closure doesn't scroll. One that drifted 6 pixels moved the closure by two days.
   - Alt+Left, which is the browser's Back, moves the round whose mat was just clicked.
   - A double click on **Put back a week** puts the rounds back two.
