# Wet Paint Bicycle

This is a game about printing road markings with bicycle tires. The town has spilled its road paint.
When you ride through a spill, the wet patch on each tire prints a dash with every turn of the wheel.
You steer so that the dashes land on the guides, and finish for an overhead print with a score.

There are seven jobs, a foreman who will show you each, and a free ride. In the workshop you can make
jobs of your own, and send them as links. There's no clock.

## Running it

It's a web page written in Stet, whose pages are experimental. It has only been tried in Chromium.
For a first ride, run this in the project's folder:

    stet run --watch

1. Open http://127.0.0.1:8080, and press **Start riding**. A new player gets Center line.
2. Hold ↑ for about nine seconds, until the far curb stops the bicycle. You've covered all 112 guide
   cells, but an eighth dash fell past the last guide and cost 8 points, so the score is **92**.
3. Press Z to take that dash back, and the score is **100**.
4. Press F to finish. The print has three stars, and says "The mayor is delighted!"

These commands check the game and build it:

    stet prove           # proves the claims
    stet test --scripts  # runs the tests, which need Chromium and Python
    stet release         # writes the site to site/dist

## What is proved, and what is only tested

The proofs cover how paint gets from a spill to the road, how it's scored, that every made job can be
done, and when a ride, a job or a best may change. Below, each such rule is in a list headed
**Proved**, with the files that claim it. Proofs about the page rest on Stet's model of pages, which is
experimental, and no proof rules out a panic.

Every other rule is only tested. That includes the geometry that the proofs take as given: where
steering and the curb put the wheels, where a patch is across its tire, which places a puddle covers,
which cell a place is in, and which cells a town's guide and its margin have. It also includes what
the controls do, how the page looks, what links hold, and that whatever is saved comes back.

## The rules

### Riding

Press on the road, with a mouse or a finger, and the front wheel heads for that spot. The rear wheel
cuts inside it. The pairs of lines ahead of you show where the next dashes will fall.

| Key | What it does |
|-|-|
| ↑ or W | Pedal |
| ↓ or S | Pedal slowly |
| ← → or A D | Steer |
| Space | Skid, which locks the rear wheel and so puts off its next dash |
| Z, R, F, ? | Undo half a turn, start over, finish, help |

- W, A, S and D go by their places on a US keyboard, and the last row goes by its letters. Where one
  key is both, as Z is on a French keyboard, the letter wins. A letter of another script, as on a
  Russian keyboard, goes by its place.
- A skid slides on slowly for as long as it's held, even from a standstill, so that it's easy to aim.
  Like a slow pedal, it goes on wherever the pointer is.
- At the curb, the front wheel turns by as far as it slides along, so it doesn't drag or smear. That
  can push the rear wheel backward, and then it turns backward.
- Where the curb would block the short way round to a pointer, the bicycle goes the long way, unless
  the pointer is beyond that same curb.
- A pointer inside the tightest turn can't be reached. The bicycle goes the short way round until it's
  abreast of the pointer, or until the curb stops it, and that takes less than a lap. Any other pointer
  on the road is reached, from any curb or corner, unless it ends up inside that turn on the way.

### Paint

Each tire is a grid of 48 by 4 patches, and a patch's paint lasts for eight prints. Another color
replaces it. Spills never run out, and prints dry at once.

**Proved** (tire, wheel, bicycle, puddle, ride):

- A ride is just what its moves make, from clean tires on its own course.
- Paint stays on the part of the tire that touched it. A move changes only each wheel's bottom row of
  patches. That row moves by one at most, the way that the wheel is going, and not at all for the rear
  wheel in a skid.
- Paint prints only when its part of the tire meets the road. Whenever a wheel is a patch's length
  from its last touch, each patch in its bottom row meets the ground at its own place, in a skid too.
  A spill fills it, water washes it, and on dry road it prints out of the paint that it has. There
  are no other marks, and none is in a puddle.
- Where puddles overlap, a tire meets the last of them.
- Prints fade. A patch with less paint never prints more, and until it's refilled, each of its prints
  has less than the one before.
- Tires never lay down more than they picked up. That holds for each tire and each color, and the
  marks on the road add up to just what the tires laid down.

### Scoring

The square is scored in cells. Each guide has a margin of two cells, and a stray is a painted cell
that's in no guide or margin. The foreman earns three stars on each of the town's jobs.

**Proved** (road, ride, score):

- Each guide cell scores once, by its top color, which is that of the last mark in it. Painting it
  again in its color changes nothing. The wrong color takes its point away, but isn't a stray.
- A stray cell counts once too, and no cell in a margin is one.
- The score comes from two whole numbers, and stars come at 50, 75 and 90.

      coverage = 100 × covered cells ÷ guide cells, rounded down
      cost     =  25 × stray cells   ÷ guide cells, rounded down
      score    = coverage − cost, or 0 if that's negative

  Rounding moves the score by less than a point, and coverage is 100 only if every guide cell is
  covered. A few strays can be free: with all 112 cells covered, four score 100, and five score 99.

### Undo and Start over

Start over sweeps the ride off the square, and a notice offers to bring it back. "Bring it back" sweeps
any newer ride in its turn. Each job keeps all of its swept rides until a reload.

On a clean square, Undo brings back the job's most recently swept ride, however long ago it went. A
ride that comes back either way is no longer swept, and its notice goes. A held Z stops at the clean
square, so bringing a ride back takes a fresh press, which does nothing more while it's held.

**Proved** (ride, swept):

- Going back some moves leaves the ride that the earlier ones made, skids and all.
- The list of swept rides finds a job's newest, gives each ride back with just the moves that it had,
  and leaves the others as they were. That the page asks for the right one is only tested.

### Finishing, the print and the bests

Finish hands the ride in and shows its print, and the browser keeps each job's best score. A print that
scores under 50 opens with its missed and stray cells shown. "Bring it back" still works while a print
is showing, but closes the print first.

If the browser's graphics are reset, each picture is drawn again once they're back. "Save the print"
never downloads a blank picture, but says that it couldn't make one. The tests see that the file
changes with the print, but they don't read it.

**Proved** (app, game, commands, sweeping, parking, records, draw/poster, draw/layers):

- While the foreman is riding, Finish, Undo and Start over can't run, and no ride is saved as the
  player's. That the foreman's ride is off the square when the player takes over is only tested.
- While a print is showing, its ride can't be ridden on, undone or started over, whatever is pressed.
- A score is entered only when a ride is handed in. It's that ride's own score, for the open job, and
  never for the free ride or the workshop. The best becomes the higher of it and the old best. That
  every such score does get saved is only tested.
- The print has the open job's title. It draws every mark of one ride, oldest first, and its caption is
  made from that ride's counts. That this is the ride on the square is only tested. The square draws
  its new marks oldest first too.

### Reloading

Each tab keeps its own rides and its own workshop layout until it's closed. A reload returns to the job
that was open, and a new tab opens on the welcome.

The rides have the room that the browser gives a tab. In Chromium that's about 5.2 million characters,
which is some 100,000 moves for all jobs together, or half an hour of riding. If they don't all fit,
the longest rides are saved cut to one length that does. They may give up a dozen moves more than they
must. After the reload, a notice names each job whose ride was cut short, and stays until it's
dismissed. Nothing is cut while the page stays open.

**Proved** (cutting, parking):

- Cutting rides to a length leaves each with its first moves, leaves the shorter ones whole, and lists
  just those that lost any.
- A ride is only ever saved under the job that's open. A tab's rides and layout are saved apart from
  the bests and the jobs.

### The workshop

The workshop switches between laying out puddles and riding through them. It opens on laying out,
except that a reload leaves it as it was. It has no score, no foreman and no print.

- A puddle is round, is of one color or water, and is 40, 80 or 160 across. Its center snaps to a
  multiple of 8, at least a radius from the curb. The last that was added is on top.
- A press on bare road adds a puddle, and one on a puddle drags it. Add needs no pointer, and puts a
  puddle ahead of the bicycle's start.
- The selected puddle has a ring, and Next selects another, even one that's hidden. The arrow keys move
  it by 8, or by 40 with Shift, and Delete removes it.
- Any change rides the same moves again, and a swept ride comes back onto the present layout. Undo is
  off while laying out, since it would take back moves and not puddles.
- Here and on made jobs, steering is rounded to a 32,768th of a circle as it's ridden. Otherwise a
  waver that's too small to see could tip a straight line's marks into the next cells.

**Proved** (puddle_layout):

- A layout takes 12 puddles, and no more.

### Making a job

"Make it a job" keeps the workshop's puddles and moves. The street follows the ride, and the foreman
rides it. The job plays as the town's do, but its print offers no next job, and later work in the
workshop never changes it.

A job's guides are its paint, trimmed by one cell all round. A painted cell is on the *edge* if the
cell above, below, left or right of it has no paint of any color, and a puddle doesn't count as paint.
The margin goes by the trimmed guides, diagonals included, so it reaches about one cell beyond the
maker's paint. The outlines and the print's missed cells go by them too.

Thin paint is nearly all edge. It can leave a job with very few guide cells, such as 4 of 91, and its
maker isn't told. A painted cell that's left more than two cells from every guide cell is a *sliver*.
It isn't ordered or outlined, but it has a margin, so paint on it or near it isn't stray.

**Proved** (design, trim, jobs):

- The check on a new job passes just when it has a name of 1 to 30 characters, not counting spaces at
  its ends, at least 40 painted cells, and at most 2,400 moves. Characters are Unicode's, so an accent
  that's typed separately counts as one. That the 40 are the cells that the workshop counts, before
  trimming, and that every job that's made or received is checked, are only tested.
- The guide cells are the painted cells that aren't on the edge, and each orders its top color. If all
  are on the edge, none is trimmed, since the job could only score 0.
- Every made job can be done. The foreman's route covers every guide cell and leaves no stray, so it
  scores 100 if it paints any cell at all. That it paints at least 40, that the job has its maker's
  own puddles and moves, and that "Show me" plays them all, are only tested.

### Your jobs, and links

"Your jobs" lists the jobs that were made or received, for all of a browser's tabs. If the browser
can't save a job, the page says so, and the job lasts only until a reload.

- The same puddles and moves are the same job, whatever its name. The order in which puddles were added
  counts only where they overlap, or nearly do. Making or receiving a job again opens the one that's
  kept, with its name, its best, its ride and its place in the list.
- Removing a job takes its best and its rides. A tab that has it open goes on to the town's first job
  without a star. If it's made or received again, it's a new job.
- "Copy link" gives an address that holds the whole job and no scores, and shows it if it can't be
  copied. It has under 6,700 characters after its #, so it's within 8,000 if the site's own address is
  within 1,300.
- Opening a link adds its job and opens it. One that's cut short, garbled or beyond the limits says so,
  and changes nothing. Either way the link then leaves the address, so a reload doesn't open it again.
- Jobs, bests and links from older versions of the game still open. Their guides are trimmed like any
  others, and their bests stay as they were.
- Tabs take turns to save a job or a best, so links that are opened together come out as if they were
  opened one after another, in some order. A tab that's closed or reloaded while its score is waiting
  saves it out of turn, and a browser that refuses IndexedDB has no turns. Only then can two saves
  within about a tenth of a second lose one.

**Proved** of one change at a time (shelf, jobs, records, app):

- At most 30 jobs are kept, newest first, and no two have the same list of puddles and moves. A job is
  refused just when it's new and there are 30, and keeping or removing one loses no other.
- A ride or a best belongs to one job alone. No two jobs are saved under one key, even if they share a
  name, and a new job never gets a removed one's key while the browser keeps its data. Entering or
  forgetting a best changes no other job's. That rides are saved by that key is only tested.
- Remove takes a job and its best only after a yes to a question. That the question names the same job,
  and that nothing else erases a job or a best, are only tested.
- Except for a score that's entered as it closes, a tab asks for its turn before it changes a job or a
  best. That tabs then do go one at a time, each seeing the last one's change, is only tested.

### Windows

On a phone on its side, the square, the score and the buttons all fit the screen, and the row of jobs
scrolls sideways. In a smaller window that's wider than it's tall, down to 360 by 320, the buttons take
two rows. An upright page scrolls.

## The code

It's all in site/src, with each file's tests beside it, and the helpers that tests share in helpers/.
The scripts in test/ try the built site, for what a page test can't do. Each one's heading says what.

| Subject | Files |
|-|-|
| The rules | paint, tire, wheel, bicycle, puddle, guide, road, score, ride, records, swept, cutting |
| The rules of made jobs | puddle_layout, step, design, trim, shelf, link |
| The jobs, and making moves | jobs, town, route, playback, rider, leading, forecast |
| The page's state | game, sweeping, workshop, controls, keyboard, commands |
| What's saved | parking, returning, bests, your_jobs, turns |
| The views | app, board, panel, bench, naming, job_list, sending, toolbar, tires, welcome, report, help |
| Drawing | draw/, camera, graphics, outline |

A made job holds only its puddles and moves, and its guides come from riding those again. So a change
to the rules of riding or trimming would change the guides of every job that's been kept or sent.

Spec functions, the figures in claims and the tests' plain models repeat the code on purpose. Keep them
apart from it, or one slip would change both.

The page uses Stet's look, icons, dialog, toasts, shortcuts and zoomable. It leaves four parts that
might fit. Tabs would take the arrow keys, which steer and move puddles, so the jobs and the
workshop's switch are plain buttons. extra/undo keeps a copy of the whole road for each step, where
replaying the moves needs none. Tooltips would only repeat the buttons' labels. extra/data_table
sorts and filters by columns, and Your jobs is a short list of buttons in one fixed order.
