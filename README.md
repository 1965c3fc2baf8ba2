# Wet Paint Bicycle

The town has spilled its road paint. Ride through a spill, and the wet patch on each tire prints a
dash with every turn of the wheel. Steer so that the dashes land on the guides, and finish for an
overhead print with a score. There are seven jobs, a foreman who will show you each, a free ride,
and a workshop where you can make jobs of your own and send them as links.

It's a web page written in Stet, whose pages are experimental. It has only been tried in Chromium.

    stet run --watch    # serves it at http://127.0.0.1:8080
    stet prove
    stet test --scripts # the page tests need Chromium, and the script Python too
    stet release        # writes the site to site/dist

## How to play

Press on the road, with a mouse or a finger, and the front wheel heads for that spot. The pairs of
lines ahead of you show where the next dashes will fall. There's no clock. On a phone on its side,
the square, the score and the buttons all fit the screen, and the row of jobs scrolls sideways. In
a smaller window that's wider than it's tall, down to 360 by 320, the buttons take two rows. An
upright page scrolls.

| Key | What it does |
|-|-|
| ↑ or W, ↓ or S | Pedal, or pedal slowly |
| ← → or A D | Steer |
| Space | Skid, which locks the rear wheel and so puts off its next dash |
| Z, R, F, ? | Undo half a turn, start over, finish, help |

W, A, S and D go by their places on a US keyboard, and the last row by its letters. Where a keyboard
has both on one key, as a French one has Z, the letter wins. A key that gives a letter of another
script, as on a Russian keyboard, goes by its place too.

Each job keeps every ride that's swept from it, by Start over or by a notice's "Bring it back". On a
clean square, Undo brings back that job's most recently swept ride, whole, however long ago it went.
A ride that comes back either way is no longer swept, and its notice goes. A held Z stops at the
clean square, so bringing a ride back takes a fresh press, which does nothing more while it's held.
Swept rides don't outlast a reload.

A guide cell is covered if it has the right color on top. The score comes from two whole numbers:

    coverage = 100 × covered cells ÷ guide cells, rounded down
    cost     =  25 × stray cells   ÷ guide cells, rounded down
    score    = coverage − cost, or 0 if that's negative

So a few strays can be free. With all of 112 cells covered, four strays score 100, and five score 99.
Stars come at 50, 75 and 90. The browser keeps your best scores. Each tab keeps its own rides until
it's closed. A reload returns to the job that was open, and a new tab opens on the welcome. A print
that scores under 50 opens with its missed and stray cells shown.

A tab's rides outlast a reload in the room that the browser gives it. In Chromium that's about 5.2
million characters, which is some 100,000 moves for all jobs together, or half an hour of riding. If
the rides don't all fit, the longest gives up moves from its end until they do. Once it's down to the
length of the next longest, both give them up, and so on, and the shorter ones stay whole. It may give
up a dozen moves more than it must. After the reload, a notice names each job whose ride was cut
short, and stays until it's dismissed. Nothing is cut while the page stays open.

Where the brief is silent, this is what was decided:

- A patch lasts for eight prints. Spills never run out, and prints dry at once.
- Another color replaces a patch's paint, and water washes it off.
- Paint within two cells of a guide isn't stray. The wrong color on a guide is a miss, not a stray.
- A skid slides on slowly for as long as it's held, even from a standstill, so that it's easy to aim.
- At the curb, the front wheel turns in full, by as far as it slides along, and doesn't drag or
  smear. That can push the rear wheel backward, and then it turns backward.
- Rides end with their tab, and a score counts only once it's handed in.
- Nothing changes a ride while its print is showing. A notice's "Bring it back" still works then,
  but closes the print first.
- If the browser's graphics are reset, each picture is drawn again once they're back. "Save the
  print" never downloads a blank picture, but says that it couldn't make one.
- A pointer that's inside the bicycle's tightest turn can't be reached. The bicycle goes round until
  it's abreast of the pointer, or until the curb stops it.
- Where the curb would block the short way round to a pointer, the bicycle goes the long way. It
  doesn't for a pointer that's beyond that same curb, or inside its tightest turn.

## Making jobs, and sending them

The workshop switches between laying out puddles and riding through them, with no score. It holds up
to 12 round puddles, each of one color or water, and 40, 80 or 160 across. Their centers snap to
multiples of 8, at least a radius from the curb, and the last that was added is on top. Any change
rides the same moves again, and a swept ride comes back onto the present layout. Each tab keeps its
own layout, as it does its rides.

A press on bare road adds a puddle, and one on a puddle drags it. The selected puddle has a ring, and
Next selects another, even one that's hidden. The arrow keys move it by 8, or by 40 with Shift, and
Delete removes it. Add needs no pointer, and puts a puddle ahead of the bicycle's start.

"Make it a job" needs a name of 1 to 30 characters once trimmed, at least 40 painted cells, and at
most 2,400 moves. The street follows the ride, and the foreman rides it. The job plays as the town's
do, but its print offers no next job. Later work in the workshop never changes it.

A job's guides are its paint, less one cell all round. A painted cell is on the edge if the cell
above, below, left or right of it has no paint of any color, and a puddle doesn't count as paint.
Every other painted cell is a guide cell that orders its top color, with a margin of two cells,
diagonals included. That goes for jobs that were kept or sent before there was trimming, whose bests
stay as they were. The workshop's count, and the 40 that a job needs, are of every painted cell.
So paint that's nearly all edge can leave a job with very few guide cells, such as 4 of 91, and its
maker isn't told.

Every made job can be done: its foreman scores 100 with no strays. Paint that's only a cell or two
wide is all edge, so trimming alone would break that rule in two ways, and there the rule wins:

- A job whose paint is all edge isn't trimmed, since it would have no guide and could only score 0.
- A *sliver* is a painted cell that's left more than two cells from every guide cell. It isn't
  ordered or outlined, but it keeps its margin, so paint on it or near it isn't stray.

"Your jobs" lists made and received jobs, newest first. The browser keeps up to 30, for all its tabs,
and refuses more. Removing one asks first, and takes its best and its rides too. "Copy link" gives an
address of at most 8,000 characters, with the whole job and no scores, and shows it if it can't be
copied. Opening a link adds its job and opens it. One that's cut short, garbled or beyond the limits
says so, and changes nothing.

The same puddles and moves are the same job, so making or receiving it again opens the one that's
kept, with its name and best. Different jobs may share a name, and never share a ride or a best.

Where the tickets are silent, this is what was decided:

- The margin goes by the trimmed guides, as it does round the town's. So it reaches about one cell
  beyond the maker's paint, and not two.
- The workshop opens on laying out, except that a reload leaves it as it was. It has no foreman and
  no print. Undo is off while laying out, since it would take back moves and not puddles.
- Steering is rounded to a 32,768th of a circle as it's ridden, in the workshop and on made jobs.
  Otherwise a waver that's too small to see could tip a straight line's marks into the next cells.
- A name's characters are Unicode's, so an accent that's typed separately counts as one.
- The order in which puddles were added tells two jobs apart only where they overlap, or nearly do.
- A job that's made or received again keeps its place in the list, and the ride that it had. One that
  was removed comes back as a new job.
- If the browser can't save a job, the page says so, and the job lasts only until a reload.
- Removing a job closes it in every tab, which goes on to the town's first job without a star.
- A link is taken out of the address once its job is kept or refused, so a reload doesn't open it
  again.
- Tabs take turns to save a job or a best, so links that are opened together come out as if they were
  opened one after another, in some order. A tab that's closed or reloaded while its score is waiting
  saves it out of turn, and a browser that refuses IndexedDB has no turns. Only then can two saves
  within about a tenth of a second lose one.

## The rules, and what's proved

Each tire is a grid of 48 by 4 patches. A ride is proved to be just what its moves make, from clean
tires on its own course, so these hold for every ride:

- **Paint stays on the part of the tire that touched it.** A move changes only the patches in each
  wheel's bottom row, so paint never goes round a tire or across to the other. That row moves by
  one at most, the way that the wheel is going, and not at all for the rear wheel in a skid.
  (tire.stet, wheel.stet, bicycle.stet)
- **It prints only when that part meets the road.** Whenever a wheel is a patch's length ahead of
  its last touch or behind it, each patch in its bottom row meets the ground at its own place, in a
  skid too. A spill fills it, and water washes it. On dry road it prints there if it has paint, out
  of the paint that it has. There are no other marks, and none is in a puddle. A patch with less
  paint never prints more, and until it's refilled, each of its prints has less than the one before.
  (puddle.stet, tire.stet, wheel.stet, bicycle.stet, ride.stet)
- **Tires never lay down more than they picked up.** That holds for each tire and each color, and
  the marks on the road add up to just what the tires laid down. (tire.stet, ride.stet)
- **Each guide cell scores once, by its top color.** The cells are those of the course's guides, and
  the top color is that of the last mark in the cell. Painting a cell again in its color changes no
  count, and another color takes its point away. A stray cell counts once too, and no cell in a
  guide's margin is stray. (road.stet, ride.stet)
- The coverage, the cost, the score and the stars are exactly as given above. Rounding moves the
  score by less than a point, and coverage is 100 only if every guide cell is covered. (score.stet)
- Going back some moves leaves the ride that the earlier ones made, skids and all. (ride.stet)
- The list of swept rides gives each one back with just the moves that it had, and leaves the others
  as they were. Asked for a job's last ride, it finds that job's newest. (swept.stet)
- Cutting rides to a length leaves each with its first moves, leaves the shorter ones whole, and
  lists just those that lost any. That the length is about the greatest that fits, and that the notice
  names those on the list, are only tested. (cutting.stet)
- Where puddles overlap, a tire meets the last of them. A layout takes 12, and no more. (puddle.stet,
  puddle_layout.stet)
- **Every made job can be done.** The foreman's route covers every guide cell and leaves no stray,
  so it scores 100 if it paints any cell at all. That it paints at least 40, that the job has its
  maker's own puddles and moves, and that "Show me" plays them all, are only tested. (trim.stet,
  design.stet, jobs.stet)
- A made job's guide cells are the cells that its route paints, less those on the edge. If all are on
  the edge, none is trimmed. Each orders its top color. That the margin is no wider than is given
  above is only tested. (trim.stet, design.stet)
- The check on a new job passes just when its name, its painted cells and its moves are within the
  limits. That every job that's made or received goes through that check is only tested. (design.stet)
- **A ride or a best belongs to one job alone.** No two jobs are saved under one key, whatever their
  names, and a new job never gets a removed one's key while the browser keeps its data. Entering or
  forgetting a best changes no other job's. That rides are saved by that key is only tested.
  (jobs.stet, shelf.stet, records.stet)
- At most 30 jobs are kept, newest first, and no two have the same list of puddles and moves. A job
  is refused just when it's new and there are 30, and keeping or removing one loses no other. That
  the same puddles in another order are the same job is only tested. (shelf.stet)

Those last two rules are proved of one change at a time. That tabs do go one at a time, each seeing
the last one's change, is only tested.

These are proved of the page, by Stet's model of pages, which is experimental:

- While the foreman is riding, Finish, Undo and Start over can't run, and no ride is saved as the
  player's. A ride is only ever saved under the job that's open. (game.stet, parking.stet)
- While a print is showing, its ride can't be ridden on, undone or started over, whatever keys are
  pressed. (app.stet, game.stet)
- A score is entered only when a ride is handed in. It's that ride's own score, for the open job,
  and never for the free ride or the workshop. The best becomes the higher of it and the old best.
  A tab's rides and layout are saved apart from the bests and the jobs. (app.stet, game.stet,
  records.stet, parking.stet)
- Remove takes a job and its best only after a yes to a question. That the question names the same
  job, and that nothing else erases a job or a best, are only tested. (app.stet)
- A tab asks for its turn before it keeps or removes a job, or enters or forgets a best. The one
  exception is a score that's entered as the tab closes. (app.stet)
- The print has the open job's title. It draws every mark of one ride, oldest first, and its caption
  is made from that ride's counts. That this is the ride on the square is only tested. The board
  draws its new marks oldest first too. (app.stet, draw/poster.stet, draw/layers.stet)

The proofs stop there, and they don't rule out a panic. These are only tested:

- The geometry that the proofs take as given: where steering and the curb put the wheels, how the
  rear one cuts inside, where a rib is across its tire, which places a puddle covers, which cell a
  place is in, and which cells a town's guide and its margin have. So is a patch's lasting eight
  prints.
- What the page does with the rules: which moves the keys, a mouse and fingers make, how far Undo
  and a held Z go, that a ride comes back as it was left, even after a reload, and that the
  foreman's is off the square by the time that the player takes over.
- That Start over and "Bring it back" keep the ride that they sweep, that the right one comes back,
  and that its notice goes. These are compared with a plain model, move for move.
- That the town's jobs give the marks and counts that they did before the workshop, along the
  foreman's routes, and that a held pointer stops the bicycle within a lap.
- That from any curb or corner, a pointer on the road is reached, unless it ends up inside the
  tightest turn.
- That a job that was kept or sent before trimming opens trimmed, with its name and best, and that
  the outlines and the print's missed cells go by the trimmed guides.
- Snapping, dragging and the keys of the workshop, and that its ride follows the layout.
- That a link reads back as its job, has under 6,700 characters after its #, and is refused if it's
  cut, changed or beyond a limit. That leaves 1,300 characters for the site's own address.
- That a removed job's rides go, in every tab.
- That every score that's handed in does get entered and saved, and outlasts a reload or a ride in
  another tab.
- The figures on the page, the caption's wording, the colors on the canvases, the layout, that the
  forecast goes where the controls do, and that the foreman earns three stars on every job.
- That every picture comes back as it was after the browser's graphics are reset, and that the file
  that's saved is the same as before, or else is refused with a notice.

The tests see that the downloaded file changes with the print, but they don't read it.

## The code

It's all in site/src, with each file's tests beside it. A page test can't press a key of another
layout, read the words on a canvas, have the clipboard refuse, have tabs act at the same moment or
reset the graphics, so the scripts in test/ do those on the built site.

| | |
|-|-|
| The rules | paint, tire, wheel, bicycle, puddle, guide, road, score, ride, records, swept, cutting |
| The rules of made jobs | puddle_layout, step, design, trim, shelf, link |
| The jobs, and making moves | jobs, town, route, playback, rider, forecast |
| The page's state | game, parking, workshop, your_jobs, turns, controls, keyboard, commands |
| The views | app, board, panel, bench, naming, job_list, sending, toolbar, tires, welcome, report, help |
| Drawing | draw/, camera, graphics and outline |

A made job holds only its puddles and moves, and its guides come from riding those again. So a change
to the rules of riding or trimming would change the guides of every job that's been kept or sent.

The page uses Stet's look, icons, dialog, toasts, shortcuts and zoomable. It leaves four parts that
might fit. Tabs would take the arrow keys, which steer and move puddles, so the jobs and the
workshop's switch are plain buttons. extra/undo keeps a copy of the whole road for each step, where
replaying the moves needs none. Tooltips would only repeat the buttons' labels. extra/data_table
sorts and filters by columns, and Your jobs is a short list of buttons in one fixed order.
