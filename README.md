# Wet Paint Bicycle

The town has spilled its road paint. Ride through a spill, and the wet patch on each tire prints a
dash with every turn of the wheel. Steer so that the dashes land on the guides, and finish for an
overhead print with a score. There are seven jobs, a foreman who will show you each, and a free ride.

It's a web page written in Stet, whose pages are experimental. It has only been tried in Chromium.

    stet run --watch    # serves it at http://127.0.0.1:8080
    stet prove
    stet test           # the page tests need Chromium
    stet release        # writes the site to site/dist

## How to play

Press on the road, with a mouse or a finger, and the front wheel heads for that spot. The pairs of
lines ahead of you show where the next dashes will fall. There's no clock.

| Key | What it does |
|-|-|
| ↑ or W, ↓ or S | Pedal, or pedal slowly |
| ← → or A D | Steer |
| Space | Skid, which locks the rear wheel and so puts off its next dash |
| Z, R, F, ? | Undo half a turn, start over, finish, help |

A guide cell is covered if it has the right color on top. The score comes from two whole numbers:

    coverage = 100 × covered cells ÷ guide cells, rounded down
    cost     =  25 × stray cells   ÷ guide cells, rounded down
    score    = coverage − cost, or 0 if that's negative

So a few strays can be free. With all of 112 cells covered, four strays score 100, and five score 99.
Stars come at 50, 75 and 90. The browser keeps your best scores. A ride lasts until the page is
reloaded.

Where the brief is silent, this is what was decided:

- A patch lasts for eight prints. Spills never run out, and prints dry at once.
- Another color replaces a patch's paint, and water washes it off.
- Paint within two cells of a guide isn't stray. The wrong color on a guide is a miss, not a stray.
- A skid slides on slowly for as long as it's held, even from a standstill, so that it's easy to aim.
- Wheels only turn forward, even where the curb pushes one sideways or backward.

## The rules, and what's proved

Each tire is a grid of 48 by 4 patches. These are proved for every ride:

- **Paint stays on the part of the tire that touched it.** A touch changes one patch, and a wheel
  only touches with the row at its bottom. That row moves on by one at most, and not at all for the
  rear wheel in a skid. (tire.stet, wheel.stet, bicycle.stet)
- **It prints only when that part meets the road.** A patch that's touched prints exactly when it
  has paint and the ground is dry. Every mark comes from a patch in the bottom row, out of the paint
  that the patch had. A patch with less paint never prints more. (tire.stet, wheel.stet)
- **Tires never lay down more than they picked up.** That holds for each tire and each color, and
  the marks on the road add up to just what the tires laid down. (tire.stet, ride.stet)
- **Each guide cell scores once, by its top color.** The top color is that of the last mark in the
  cell. Painting a cell again in its color changes no count, and another color takes its point
  away. A stray cell counts once too. (road.stet, ride.stet)
- The coverage, the cost, the score and the stars are exactly as given above. Rounding moves the
  score by less than a point, and coverage is 100 only if every guide cell is covered. (score.stet)
- Entering a score never lowers a record. (records.stet)

The geometry is only tested: how far a wheel turns, where a mark falls, what ground is there, which
cells a guide has, and how the rear wheel cuts inside. So are Undo,
the forecast, and that the foreman earns three stars on every job. Page tests ride with keys, a
mouse and fingers, and read back the figures and the colors on the canvases. The proofs don't rule
out a panic.

## The code

It's all in site/src, with each file's tests beside it.

| | |
|-|-|
| The rules | paint, tire, wheel, bicycle, puddle, guide, road, score, ride, records |
| The jobs, and making moves | jobs, route, playback, rider, forecast |
| The page's state | game, controls, commands |
| The views | app, board, panel, toolbar, tires, welcome, report, help |
| Drawing | draw/, and camera |

The page uses Stet's look, icons, dialog, toasts, shortcuts and zoomable. It leaves three parts that
might fit. Tabs would take the arrow keys, which steer, so the jobs are plain buttons. extra/undo
keeps a copy of the whole road for each step, where replaying the moves needs none. Tooltips would
only repeat the buttons' labels.
