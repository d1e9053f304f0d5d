# Reviews

## 8 January 2027, of 5eb56e7

Two small bugs. Nothing that was tried lost data, broke a proved rule or got a swap wrong.

### What was tried

All of it was on the built page, in Chromium.

- 2,680 random changes to 53 leagues of 2 to 8 teams, 1,156 of them swaps, compared with a model written from README.md. The seasons, the offered nights, the flags and the cards all agreed, through Undo, Redo and a reload.
- Double clicks on a swap, an offered night and **All played**, swaps from two tabs, Ctrl+Z in a dialog, and replacing a season and undoing that.
- Backups that were cut short, from a later version, or edited to break a rule. All were refused. Full storage and a damaged save each give a warning.
- 20 teams with all 380 matches in the tray, where no step took 2 seconds, and about 30 tight trays for **Find nights for all**.
- The ticket's long pub name, on cards from 320 to 1920 wide and in the print layout. Words were only split at 320.

### Bugs

**1. A round that's dropped on another doesn't swap with it, if that one is on a Monday, a Wednesday or a Friday in a Tuesday league.**

- Input: in the sample league on 8 January 2027, which replays on Mondays, click round 14 and press the left arrow. It's now on Mon 1 Feb. Drag round 16's mat, and drop it squarely on round 14's.
- Right answer: round 16 on Mon 1 Feb, and round 14 on Tue 16 Feb. README.md says "Drop it on another round to swap the two", and **Move to…** 1 February does swap them.
- What it did: it said "Round 16 on Tue 2 Feb", and left round 14 on Mon 1 Feb. So the league plays two nights running and not at all on 16 February, and nothing flags that.
- It's the same in the ticket's Dale League. With round 3 moved to Wed 10 Mar, round 5 that's dropped on it lands on Tue 9 Mar. With round 3 on Fri 12 Mar, it lands on Thu 11 Mar.

**2. A new draw's message counts matches that no longer exist as back on the board.**

- Input: in the Dale League, with nothing ticked, close the Drovers from 1 March to 8 April. The Dyers' three home matches drop into the tray. Under **Teams, pubs and dates**, remove the Dyers, save, and choose **Draw again**.
- Right answer: "6 rounds drawn". Those three matches left with the Dyers, and are on no board.
- What it did: it said "6 rounds drawn · 3 matches back on the board". The season itself is right.

### For the owner to decide

1. **Should a swap that can't be made be offered?** It's refused once the teams' other match is played, which in the second half of a season is nearly always. In the sample on 8 January, the first half is over, yet every match that's still to play shows the button.
2. **Should a swap warn if the other match's night has passed without a tick?** That match has probably been played. In the Dale League on 10 March, with round 2 not yet ticked, swapping Cobblers v Aces in round 4 rewrites 2 March as Cobblers v Aces at the Crown. The message gives the date, but doesn't say that it has passed.
3. **Should the night that a postponed match lost count as free?** In the Dale League, ending on 30 March, postpone Dyers v Aces on that day. Its slip says "No night is free", beside a **Put back** for that very night, and **Find nights for all** finds none.
4. **Should a season that starts on 1 to 3 January get the Christmas break?** README.md says that a new season closes every pub until 3 January. One whose first night is 2 January 2029 has no closure, and plays round 1 that night.
5. **Is it enough that the search can miss on a very large tray?** It missed once, with all 380 matches waiting for 20 nights after a swap. It booked 193, where 20 whole rounds would be 200. It missed none on trays of up to 60.
6. **Should a lane show all of a long pub name?** At 1280 wide, Grassington Working Men's Club's lane reads "Grassington Working Men's", with no sign that it's cut.
