# Pub League Fixture Calendar

A season planner for a cribbage league whose teams share pubs. It draws the home-and-away rounds and lays the winter out as a cribbage board, with a track for each team and a peg for each match. There's no server, and the season is kept in the browser.

It's written in Stet, whose pages are experimental, and has only been tried in Chromium.

    stet run --watch    # serves the page
    stet test           # runs the tests
    stet prove          # proves the claims
    stet release        # writes the site to site/dist

## Using it

The first visit shows a sample league. **Set up your own** asks for your pubs, teams and dates.

- **Move a round** by dragging its mat, with the arrow keys, or with **Move to…**. Drop it on another round to swap the two.
- **Close a pub** by dragging along its lane, or with **Close a pub**, which is the way to do it on a phone. Drag a closure or its ends to change it, and click it to name or remove it.
- **The tray** holds displaced and postponed matches, each with its best nights. Click one to book it, or **Find nights for all**.
- **Tick matches off** as they're played. Long runs of away matches are flagged in amber.
- **Fixture cards** prints one team's card, or all of them.
- **League** has the settings, next season and backups. Ctrl+Z undoes a change, until the page is reloaded or changed in another tab.

## What's proved

These hold for every season, however it has been changed. A saved season or a backup that breaks one isn't opened.

- Every pair of teams meets exactly twice, once at each one's pub. A match in the tray counts, though it has no night yet.
- No team has two matches on one night, and no pub has more than it has room for.
- No match that's still to play is booked at a closed pub.

These hold for what's done to a season.

- No change moves or alters a played match, except taking back its own tick. Undo, a new season and opening a backup replace the whole season, and are outside this proof.
- A round that's moved takes its own matches, apart from those that are played, postponed or rearranged, and no others.
- A suggested night never overfills a pub, gives a team two matches or falls in a closure. Every such night on the league's days is suggested, from today to the season's end, apart from the one that the match lost. Working out the league's days is only tested.
- The draw's table of seats gives no seat two matches in a round, and never has opposite seats at home together.
- Given a team's homes and aways in order, exactly the long runs are found. Putting them in order is only tested.

## What's only tested

- That teams who share a pub get opposite seats, and that nobody is drawn away three times running.
- That a match is only displaced while something is in its way, and which rounds a swap or a delay moves.
- The order of the suggestions, and the search for the whole tray. On small trays it books as many as trying every way does. On a large, tight one it settles for its best so far, so it may leave out a match that could have fitted.
- The cards, the forms, dragging, saving, Undo, and all that the page shows.

## Choices that the brief left open

- A league has 2 to 20 teams and lasts at most a year. With an odd number, one team sits out of each round.
- Rounds are weekly from the first night. A new season closes every pub from 21 December to 3 January, and the draw skips those weeks.
- A displaced match goes back by itself when its night is free again. A postponed one waits to be booked.
- If a round lands on a replay's night, the replay stays, and the round's matches that clash with it go to the tray.
- The best nights are those that don't have a team out two nights running, and then those nearest to the night that was lost. They take no account of away runs.
- A long run is three away matches, unless you change that. Matches in the tray don't break a run, and being "away" to the team that shares your pub counts. A run that has all been played isn't flagged.
- A match can be ticked from its night on. After the first tick, the teams, their pubs and the first night are settled, though names, room and the other settings can still change. So a team can't leave, or move to another pub, in mid-season.

## The code

site/src has the rules, in files with no vars or views. Start with rules.stet and season.stet. site/src/ui has the state and the views, and site/styles has the styles.

The page uses Stet's look, dialog, toasts, tabs, menus, tooltips, shortcuts, icons, uploads, extra/undo and extra/data_table. These parts were left out:

- extra/data_table, for the fixture cards alone, which are for paper and mustn't sort, page or reflow.
- extra/sortable, since rounds are dropped on dates, with gaps between them, and not put in order.
- extra/zoomable, since a drag on the board draws a closure and can't also pan.
- combobox, since no list is too long for a select.
