# Pub League Fixture Calendar

This page plans the season of a cribbage league whose teams share pubs. It draws the home-and-away rounds, and lays the winter out as a cribbage board with a peg for each match. When a pub closes, its matches drop into a tray with the nights on which they could be played. It also flags long runs of away matches, and prints each team's fixture card.

There's no server, so the season is kept in the browser. The page is written in Stet, whose pages are experimental, and has only been tried in Chromium.

## Getting started

Run `stet run --watch`, and open the address that it prints. The first visit shows a sample league. This example replaces it, and runs as shown on any day before October 2030.

1. Click **Set up your own**. Name the league Dale League, and give it the nights from 1 October to 28 November 2030. Type Fleece, Crown, Drovers and Woolpack as its pubs, and leave the teams blank to name them after their pubs. Click **Draw the rounds**, and six rounds appear.
2. Click **Close a pub**, choose the Crown, give it 7 to 27 October 2030, and click **Save**. Crown v Fleece and Crown v Woolpack drop into the tray, each with its best nights.
3. Click **Find nights for all**, which books them on 3 and 31 October. You could have clicked a night for each instead.
4. Open **Fixture cards**, choose the Crown, and click **Print this card**. It has these lines, with a star on each match that was rearranged.

| Night | | Against | At |
|-|-|-|-|
| Tue 1 Oct | A | Drovers | Drovers |
| Thu 3 Oct* | H | Fleece | Crown |
| Tue 8 Oct | A | Woolpack | Woolpack |
| Tue 29 Oct | A | Fleece | Fleece |
| Thu 31 Oct* | H | Woolpack | Crown |
| Tue 5 Nov | H | Drovers | Crown |

To move a round, drag its mat, press the arrow keys or use **Move to…**. Click it to tick off its matches, postpone them or **Swap home and away**. With a mouse you can also close a pub by dragging along its lane, and then drag the closure or its ends. **Move a team** sends a team to another pub. Click a closure or a listed move to change or remove it. The **League** menu has the settings, next season and backups.

## What's proved and what's only tested

The three promises in [SPEC.md](SPEC.md) are proved.

1. **Every pair of teams meets exactly twice,** with each at home once, however rounds are moved. A match in the tray counts, though it has no night yet.
2. **No suggested night overfills a pub or gives a team two matches,** or falls in a closure. Every such night on the league's days is suggested, from today to the season's end, apart from the one that the match lost. Working out a date's day of the week is only tested.
3. **Played matches stay where they are.** No change moves or alters one, except taking back its own tick.

Everything under "Rules that always hold" is proved too, and so are these parts of what the page works out.

- The tray has just the displaced and postponed matches.
- A match's line on a card has the right pub, and the right night unless it's in the tray. It only changes if that match or the league does. The rest of the card is only tested.
- A dragged round asks for another round's night whenever the rule for dropping says that they swap. Which night it's aimed at, and where any other drop lands, is only tested.
- The draw's pattern gives no team two matches in a round, and has pairs of teams that are never at home together. Making such pairs of the teams that share a pub is only tested, and so is that nobody is drawn away three times running.
- A team's matches are put in order of their nights, and just the long runs in a list of homes and aways are found. That the flags use those rightly is only tested.

The proofs are about a season and the changes made to it. They don't cover Undo, Redo, starting a new season, opening a backup or a refusal because of another tab, and they don't say that the page never stops with an error.

All else is only tested. That includes the "Other rules", saving and reading back, the search for the whole tray, every message, and that each click, drag or form asks for the right change and shows its answer. Besides examples, the tests make 40 generated changes to generated leagues of 2 to 8 teams, and compare the results with slow models. They measure the cards' print layout, but don't cut it into sheets.

## Rules that always hold

A match is *displaced* if something is in its way, and *postponed* if the secretary called it off. Either way it's in the tray, and keeps the night that it lost. A *move* is a team's stay at another pub, from a first night to a last night or for good, with both ends included.

### In every season

A saved season or a backup isn't opened if it breaks one of these, or the first promise.

- No team has two matches on one night.
- A match that's still to play is at the pub that its home team has on its night.
- No match that's still to play is booked at a closed pub, or at one with more matches that night than its room, counting the played ones.
- A match is only displaced while its pub is closed or full that night, or one of its teams is playing. So it goes back by itself.
- A match has its round's night, unless it's played, postponed or rearranged.
- No move is to the team's own pub, which is the one in the league's list, or shares a night with another of that team's.

### In every change, short of a new draw

- A change that's accepted is carried out, and leaves the closures, the moves and the league alone unless it's about them. No change puts two rounds on one night, if none shared one before.
- A match only changes its night if it's booked from the tray or goes with its round. It only drops into the tray if it's postponed, its pub is closed, it goes with its round, or one of the rules below displaces it.
- A booked match can always be postponed or ticked, and only a tick makes it played. A postponed match waits until it's booked, and any match in the tray can be booked on any free night of the season.
- A tick can always be taken back. The match keeps its night, goes to the pub that its home team has then, and is displaced just if that's closed or other matches fill it.
- A match is *rearranged* once it's booked or unticked off its round's night. It stays so until it's booked on that night, when it rejoins the round.
- A round can go anywhere in the season, and swaps with one that's there, unless either is over. A round is *over* once one match is played and the rest are played, postponed or rearranged. It takes just its own matches, apart from those three kinds, and disturbs no other round.
- A round that's put back a week goes at least a week later, and may take other rounds back too.
- Only a swap changes who's at home. It turns round both of two teams' matches, so it's refused just if either has been played. Each keeps its night and its round, and stays postponed or rearranged if it was.
- A move is refused just if it starts outside the season, ends before it starts, is to the team's own pub, shares a night with another, or names a new pub whose name is blank or taken. It can always be removed. All that it can do to the league is add its new pub.
- When a swap or a change to the moves takes a booked match to another pub, the match is displaced just if that pub is closed or was already full. No other match leaves the board.
- A change of room is never refused. A match only loses its table if the pub is still full without it. Played matches stay, then rearranged ones, and then those whose home teams are earlier in the league's list.
- The season's dates have to include every round and every match's night. Moves are never in the way. A refusal only says that a match would be outside the season if a round or a match on the board would be. If it names a match to book first, just matches in the tray are in the way, and that one lost the latest night.

## Other rules

### The league and its draw

- A league has 2 to 20 teams and lasts at most a year. With an odd number, one team sits out of each round. Names are compared without regard to capitals.
- Rounds are weekly from the first night, and skip the weeks when every pub is closed. A draw is refused if that leaves the season too short. A match at a closed pub starts in the tray.
- A renamed team keeps its matches, and a new team in a leaver's place in the list takes its matches and its moves. Any other change to the teams, or to the first night, needs a new draw, which forgets moved rounds, replays, swaps and moves, and asks first.
- A match can be ticked from its night on. After the first tick, the teams, their own pubs and the first night are settled, though names and the other settings can change.
- Next season has no moves. A team that moved for good starts at its new pub, even if the move begins after this season's end, and pubs with no team are left out.
- A new draw and next season keep each closure that reaches into their dates, unless its pub has left. A new league keeps none.
- A renamed pub keeps just its own closures. A new row gets those of a pub with its name that was removed in the same save, or that next season's form left out.
- A new season that reaches 21 December closes every pub from then to 3 January. A new draw only adds that break if the season didn't reach it before, and just changing the last night never does. Nor is it added beside a kept closure of every pub that has the same dates, or that overlaps them and has the reason "Christmas".

### Rounds and the tray

- A dragged round is aimed at the night under its mat's middle, wherever it's held, and the board shows where it would land. If that's its own night, it stays. Otherwise it swaps with a round that's within one night, taking the nearer and then the earlier. Failing that, it lands on the league's own night of the week if that's within one, or else on the nearest night that the league plays.
- A round that's put back goes to its next open week, and so does any round that it bumps.
- A round that lands on a replay's night gives way to it. Displaced replays also go back first. After that, matches go back in the order of their home teams in the league's list, and then of their visitors.
- The best nights are those that don't have a team out two nights running, and then those nearest to the night that was lost. They take no account of away runs.
- A match may go on a night that has passed, to put the record right. The message for a change to a closure, a room, a round, a move or a swap counts the unplayed matches that it put on such nights, but not one that was there already.
- A long run is three away matches, unless you change that, and isn't flagged once it has all been played. Matches in the tray don't break one, and being away to the team that shares your pub counts.

### Moves and swaps

- A move's pub and dates can be changed, but not its team. A new pub stays in the league if its move is removed or the rounds are drawn again.
- The tray offers **Move a team** on a match whose pub has any closure of its own. The form starts with the home team, and what's left of that closure from today.
- A move is a band on its team's track, with its pub's name below the pegs. The lane's closures are those of the team's own pub.
- An offered night, a peg, the list of rearranged matches and a swap's message name the pub if it isn't the home team's own.
- A swap's message gives both matches with their nights, starting with the one that was clicked, and says if one is in the tray. A swapped match keeps its place in its round's list, and a double click swaps once.

### The board and the cards

- A peg is at most two nights wide, so only pegs on the same night or on two nights running can overlap. In a window 1280 wide, no label covers a peg.
- A card breaks names between words. It only splits a word if its longest opponent's and pub's words don't fit side by side, to within a pixel or two.
- Cards are printed two abreast. One that would then be taller than the sheet takes its whole width, in the same size of print.
- A printed card is whole on an upright sheet of A4 if teams' and pubs' names have up to 32 characters, the league's has up to 60, and its team has up to eight moves. That's for ordinary words, even in capitals, at the page's own margins.

### Saving

- Ctrl+Z undoes a change, until the page is reloaded or changed in another tab.
- If another tab has saved while this one was asleep or asking a question, the change is refused, and the page shows the newer season.
- A form keeps what's typed unless another tab changes what it relies on. A closure's form closes if that closure or the pubs change, and a move's if that move, the pubs or the teams do. The league's starts over if the league changes, and next season's if the pubs do.
- Seasons from earlier versions open. The first didn't record which matches were rearranged, so they're taken to be those that are off their rounds' nights.

## Known limits

- A new draw's message can count matches that no longer exist as "back on the board", as when a team leaves while its matches are in the tray.
- A season that began on 3 January gets no Christmas break when it's drawn again from the autumn. Nor does a new one that begins on 1 to 3 January.
- Four slips change the season, though each gives a message and can be undone.
  - A click on a peg that slides 4 pixels closes that lane's pub for the night.
  - On a phone, a swipe that starts on a closure moves the closure, and doesn't scroll the page.
  - Alt+Left, which is the browser's Back, moves the round whose mat was just clicked.
  - A double click on **Put back a week** puts the rounds back two.
- A lane cuts a long name short, such as Grassington Working Men's Club, with no sign that it has.
- **Swap home and away** is offered even if it will be refused, and doesn't warn if the other match's night has passed without a tick.
- A postponed match can say "No night is free" beside a **Put back** for the night that it lost, and **Find nights for all** doesn't try that night.
- **Find nights for all** limits its work, so on a very large tray it may leave out a match that could have fitted. In the tests it books as many as trying every way does on small trays, and the whole of tight ones of up to 35.
- The search in **All matches** takes each word by itself, so "2 Feb" finds 23 February too.
- Printing a tall card at full width relies on how Chromium lays out columns, so another browser may leave it at half width.

## The code

    stet test       # runs the tests
    stet prove      # proves the claims
    stet release    # writes the site to site/dist

site/src has the rules, in files with no vars or views. Start with rules.stet, season.stet and changes.stet. site/src/ui has the state and the views, and site/styles has the styles. The tests share helpers.tests, visits.tests for the page, and histories.tests for generated changes. Spec functions, claims and slow models repeat the code on purpose, so don't merge them with it.

The page uses Stet's look, dialog, toasts, tabs, menus, tooltips, shortcuts, icons, uploads, extra/undo and extra/data_table. These parts were left out.

- The fixture cards don't use extra/data_table, since they're for paper and mustn't sort, page or reflow.
- Rounds don't use extra/sortable, since they're dropped on dates and not put in order.
- The board doesn't use extra/zoomable, since a drag there draws a closure and can't also pan.
- No form uses combobox, since no list is too long for a select.
