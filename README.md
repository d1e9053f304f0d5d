# Pub League Fixture Calendar

A season planner for a cribbage league whose teams share pubs. It draws the home-and-away rounds and lays the winter out as a cribbage board, with a track for each team and a peg for each match. There's no server, and the season is kept in the browser.

It's written in Stet, whose pages are experimental, and has only been tried in Chromium.

    stet run --watch    # serves the page
    stet test           # runs the tests
    stet prove          # proves the claims
    stet release        # writes the site to site/dist

## Using it

The first visit shows a sample league. **Set up your own** asks for your pubs, teams and dates.

- **Move a round** by dragging its mat, with the arrow keys, or with **Move to…**. Drop it on another round to swap the two.
- **Close a pub** by dragging along its lane, or with **Close a pub**, which is the way to do it on a phone. Drag a closure or its ends to change it, and click it to name or remove it.
- **Move a team** sends it to another pub, or to a new one, for a while or for good. Click a move in the list to change or remove it.
- **The tray** holds displaced and postponed matches, each with its best nights. Click one to book it, or **Find nights for all**.
- **Swap home and away**, in a round's list or the tray, turns a match round, and the same two teams' other match with it.
- **Tick matches off** as they're played. Long runs of away matches are flagged in amber.
- **Fixture cards** prints one team's card, or all of them.
- **League** has the settings, next season and backups. Ctrl+Z undoes a change, until the page is reloaded or changed in another tab.

If another tab has saved while this one was asleep or asking a question, the change is refused, and the page shows the newer season. A form keeps what's typed unless another tab changes the league, or the closure, move, pubs or teams, that it's editing. Next season's starts over if another tab changes the pubs.

## What's proved

The proofs are about the season and the changes made to it. That a click, a drag or a form asks for the right change, and that the page shows the answer, is only tested. That includes the night that a dragged round is aimed at, and the league's form keeping each team's matches with that team.

### In every season

A saved season or a backup that breaks one of these isn't opened.

- Every pair of teams meets exactly twice, with each at home once. A match in the tray counts, though it has no night yet.
- No team has two matches on one night.
- A match that's still to play is at the pub that its home team has on its night.
- No match that's still to play is booked at a closed pub, or at one that has more matches that night than its room, counting the played ones.
- A match is only displaced while its pub is closed or full that night, or one of its teams is playing.
- A match has its round's night, unless it's played, postponed or rearranged.
- No team's move is to its own pub, or shares a night with another of its moves.

### In every change

Undo, Redo, a new season and opening a backup replace the whole season, and are outside these proofs. So is a refusal because another tab has saved.

- **Played matches.** No change moves or alters one, except taking back its own tick. Then it keeps its night and goes to the pub that its home team has that night. It drops into the tray just if that pub is closed, or other matches fill it.
- **Nights.** Short of a new draw, a match only changes its night if it's booked from the tray or goes with its round.
- **The tray.** Short of a new draw, a match only drops in if it's postponed, its pub is closed, or it goes with its round. Or else its pub would have too many, after a change of room, a team's move, a swap or its own untick. A postponed match waits until it's booked.
- **Booking and ticking.** A booked match can always be postponed or ticked, a tick taken back, and a match in the tray booked on any free night of the season. Only a tick makes a match played. That the tick isn't offered before the match's night is only tested.
- **Rearranged matches.** A match is rearranged once it's booked or unticked off its round's night. It stays so until it's booked again, wherever its round goes.
- **Moving a round.** It can go anywhere in the season, unless it or the round that's there is over. A round is over once one of its matches is played, and the rest are played, postponed or rearranged. It takes its own matches, apart from those three kinds, and no others. It disturbs no round but the one that it swaps with.
- **Putting a round back a week.** It goes at least a week later, and may take other rounds back too. Just where they all land is only tested. No change puts two rounds on one night, if none shared one before.
- **Swapping home and away.** It's refused just if one of the two teams' matches has been played. It turns both round, and changes no match's night or round, or whether it's postponed or rearranged. Short of a new draw, nothing else changes who's at home.
- **Moving a team.** It's refused just for the reasons under "Rules for moving a team", and a move can always be removed. Adding, changing or removing one changes no match's night. Which reason is given, and that a pub's capitals are ignored, is only tested.
- **When a swap or a team's move changes a booked match's pub,** the match is displaced just if the new pub is closed or was already full. No other match leaves the board.
- **Changing a pub's room.** It's never refused. A match only loses its table if the pub is still full without it, and each match that stays is played or has the better right, as the rules below give it.
- **Changing the season's dates.** If the refusal names a match, only matches in the tray are in the way, and that one lost the latest night. If it says that a match would be outside the season, then a round or a match on the board would be.
- **Nothing else changes.** A change that's accepted is carried out, and leaves the closures, the moves and the league alone unless it's about them. All that a team's move can do to the league is add its new pub. A new draw leaves no moves, and which closures it keeps is only tested.

### In what's worked out from a season

- **The tray** has just the displaced and postponed matches.
- **A suggested night** never overfills a pub, gives a team two matches or falls in a closure, going by the pub that the home team has that night. Every such night on the league's days is suggested, from today to the season's end, apart from the one that the match lost. A date's day of the week is only tested.
- **A dragged round** that's aimed off its own night, and within one night of another round, asks for that round's night. Of two, it takes the nearer, and then the earlier. Where any other drop lands is only tested.
- **A match's line on a card** has the right pub, and the right night unless the match is in the tray. The line only changes if that match or the league does. Its opponent, its H or A, and which lines a card has in what order, are only tested.
- **The draw** follows a pattern that gives no team two matches in a round, and has pairs of teams that are never at home together. Fitting the teams to that pattern, so that those who share a pub make a pair, is only tested.
- **Long runs away** are proved in two parts: a team's matches are put in order of their nights, and every long run in a list of homes and aways is found, and nothing else. That the flags use those rightly, and leave out runs that have been played, is only tested.

No proof says that the page never stops with an error.

## What's only tested

Besides examples, the tests make 40 generated changes to generated leagues of 2 to 8 teams, whose pubs gain and lose room, and whose teams move and swap.

- That teams who share a pub take turns at home, and that nobody is drawn away three times running.
- Which rounds a delay bumps, and the order in which displaced matches go back, with replays ahead of a round's matches.
- What a swap's message says, and which reason is given for refusing one.
- The order of the suggestions, and the search for the whole tray. On small trays it books as many as trying every way does. It also books the whole of tight trays of up to 35 matches that were built to fit. Its work is limited, so on a large one it may still leave out a match that could have fitted.
- That a season reads back as it was saved, that earlier versions' seasons open, and that one from the first version keeps its replays.
- The counts in a change's message, including that of the matches on a night that has passed.
- That in a window 1280 wide, pegs two days apart don't overlap, and no closure's or move's label covers a peg.
- Where a card breaks a name, and that a printed card is no taller than a sheet. The tests measure the print layout, and don't cut it into sheets.
- Which pubs and teams next season's form starts with.
- Which closures a new draw and next season keep, and so that neither books a pub that was closed. The tests generate closures, and pubs that are removed, renamed and added again.
- The cards, the forms, dragging, saving, Undo, two tabs at once, and all that the page shows.

## Rules that the brief left open

- A league has 2 to 20 teams and lasts at most a year. With an odd number, one team sits out of each round.
- Rounds are weekly from the first night. A new season closes every pub from 21 December to 3 January, and the draw skips those weeks. A season that's stretched over Christmas gets no break, unless the same save draws the rounds again.
- A displaced match goes back by itself when its night is free again. A postponed one waits to be booked. Of two that are alike and can't both go back, the one whose home team is earlier in the league's list does, or else the one whose visitors are.
- A change of room is never refused because of the pub's matches. Played matches stay, even if they're more than the new room, and count against it. Of those that are still to play, just the ones that no longer fit are displaced. A rearranged match keeps its place ahead of one that's on its round's night, and of two that are alike, the one whose home team is earlier in the league's list keeps it.
- A match that lost its table goes back when there's room again, unless its pub has closed or one of its teams has another match that night by then.
- A match whose tick is taken back is displaced if its pub is closed that night, or the pub's other matches already fill it.
- A match may go back to a night that has passed, to put the record right. When a change to a closure, a pub's room or a round's night books unplayed matches on a night before today, its message says how many it put there.
- The season can't end before the night that a match in the tray lost. If only such matches are in the way, the refusal names the one that lost the latest night, and says to book it first. A round that's after the last night is in the way too, even with none of its matches on the board.
- If a round lands on a replay's night, the replay stays, and the round's matches that clash with it go to the tray. If both are displaced, the replay goes back first.
- A match that's booked on its own round's night rejoins the round, and moves with it again. One that's unticked after its round has left is rearranged.
- The first version didn't record which matches were rearranged, so in a season that it saved, they're those that are off their rounds' nights. A replay that's on its round's night moves with the round.
- The best nights are those that don't have a team out two nights running, and then those nearest to the night that was lost. They take no account of away runs.
- A peg is at most two nights wide, so it's narrower in a long season or a small window. Pegs on the same night, or on two nights running, can overlap.
- A card breaks names between words, and splits a word only if it can't otherwise hold it, to within a pixel or two. Its opponents' column and its pubs' share a fixed width, so their longest words have to fit side by side.
- **A printed card is whole on one sheet of A4,** upright, for up to 20 teams, with teams' and pubs' names of up to 32 characters, a league's name of up to 60, and up to eight moves for its team. That's for ordinary words, even in capitals, and at the page's own margins. Past that limit a card may run on to a second sheet.
- Cards are printed two abreast. One that would then be taller than the sheet takes its whole width, in the same size of print. That relies on how Chromium lays out columns, and another browser may leave it at half width.
- A long run is three away matches, unless you change that. Matches in the tray don't break a run, and being "away" to the team that shares your pub counts. A run that has all been played isn't flagged.
- A team that's renamed keeps its matches, and a new team that takes a leaver's place in the list takes its matches and its moves. Any other change to the teams needs a new draw.
- A match can be ticked from its night on. After the first tick, the teams, their own pubs and the first night are settled, though names, room and the other settings can still change. So a team can't leave in mid-season, and only changes its pub by a move.

## Rules for dropping a round

- A round is aimed at the night under its mat's middle, as if the mat went with the pointer, wherever it's held. Meanwhile the board shows where it would land.
- If another round is on the night that's aimed at, or one night off, the two swap. Of two such rounds it's the nearer, and then the earlier. If that round or the dragged one is over, the drop is refused.
- Any other drop lands on the league's own night of the week if that's within one night, or else on the nearest night that the league plays.
- A round that's brought back to its own night stays there, even if another is on the next night.

## Rules for keeping closures

- A new draw and next season keep each closure that covers any night from their first to their last, with its dates and reason, if it's of every pub or of a pub that's still in the league. A new league keeps none.
- A pub that's renamed keeps its own closures, and gets no other's. A new row with the name of a pub that was removed in the same save, ignoring capitals, has that pub's. So does one with the name of a pub that next season's form left out.
- A kept closure is like any other. The draw skips the weeks when every pub is closed, and is refused if that leaves the season too short. A match at a closed pub starts in the tray.
- No Christmas break is added to a draw that keeps that one. A closure of every pub counts as the break if it has the same dates, or overlaps them and has the reason "Christmas".

## Rules for moving a team

- A move takes a team to another pub from a first night, to a last night or for good. Both ends are included. It never needs a new draw. Its pub and dates can be changed, but not its team.
- A move is refused if it starts outside the season, ends before it starts, is to the team's own pub, or shares a night with another of that team's. A team's own pub is the one in the league's list, even after a move for good. A new pub is refused if its name is blank or taken, ignoring capitals.
- A new pub is one of the league's from then on. It stays if its move is removed or the rounds are drawn again.
- A move never stops the last night from changing. One that's left after the season's end is still listed, and still counts for next season if it's for good.
- A match that's still to play is at the pub that its home team has on its night, and only that pub's closures and room count. For a match in the tray, that's the night that it lost. A played match keeps the pub where it was played, until its tick is taken back.
- Adding, changing or removing a move changes no match's night. A booked match whose pub changes is displaced just if that pub is closed or already full, so it goes ahead of any that's waiting in the tray. No other match leaves the board.
- A move's message counts the matches that it put on a night that has passed, but not one that was there already and only changed its pub.
- The tray offers **Move a team** on a match whose pub has any closure of its own, even on other nights. The form starts with the home team, and with what's left of that closure from today.
- An offered night, a peg and the list of rearranged matches name the pub if it isn't the home team's own.
- On the board, a move is a band on its team's track, with its pub's name on a line of its own below the pegs. The lane's closures are still those of the team's own pub.
- Next season has no moves. A team that moved for good starts at its new pub, and pubs with no team are left out. A new draw of this season drops the moves.

## Rules for swapping home and away

- A swap makes the visitors the home team, in both of the two teams' matches. Each keeps its night and its round, and a rearranged one stays rearranged. A new draw forgets it, and warns that it will.
- **A swap is refused if the two teams' other match has been played,** and the message says so. The ticket leaves this case out. A played match can't change, and swapping just the other would have the same team at home twice.
- Each match is then at the pub that its new home team has that night. A booked one stays booked, unless that's a different pub and it's closed or already full. Then it's displaced. No other match leaves the board.
- Displaced matches then go back if they can, these two included, going by their home teams as they now stand. Postponed ones wait.
- The message names both matches with their nights, starting with the one that was clicked. It says if one is in the tray, and names its pub if that isn't the home team's own. It counts matches on a night that has passed as a move's does.
- A swapped match keeps its place in its round's list. A double click swaps once.

## The code

site/src has the rules, in files with no vars or views. Start with rules.stet, season.stet and changes.stet. site/src/ui has the state and the views, and site/styles has the styles.

The page uses Stet's look, dialog, toasts, tabs, menus, tooltips, shortcuts, icons, uploads, extra/undo and extra/data_table. These parts were left out:

- extra/data_table, for the fixture cards alone, which are for paper and mustn't sort, page or reflow.
- extra/sortable, since rounds are dropped on dates, with gaps between them, and not put in order.
- extra/zoomable, since a drag on the board draws a closure and can't also pan.
- combobox, since no list is too long for a select.
