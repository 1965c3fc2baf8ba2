# Reviews

## 2027-01-09, of 6577b8a

I played the built site in Chromium, with real keys and a mouse: making, sending and removing jobs,
double clicks, keys and notices under each dialog, Back, several tabs, full and blocked storage, odd
names and links, 30 jobs, the largest link, and rides of 90,000 moves. I also scored about 1,000
one-puddle jobs in a test that isn't committed. Every foreman scored 100. A ride whose aim was up to
two units off earned three stars on 929 of 1,006, where untrimmed guides give that on 419.

"Lead to" means holding the pointer at a place on the square until the bicycle stops.

### Bugs

1. **Links that are opened together lose all but one or two of their jobs.**
   - Input: take links to two different jobs, "Ann" and "Bob", and open both at once in background
     tabs of one browser, as "Open all" does with a folder of bookmarks.
   - Right: both are in Your jobs, each open in its tab. README.md says "Opening a link adds its job
     and opens it", and that removing a job asks first.
   - Seen: only Bob is kept. Ann's tab goes to Center line and says "“Ann” was removed in another
     tab.", though nobody removed it. The link has left the address, so a reload doesn't bring it
     back. Two links at once lost a job in 8 tries of 8, and five at once lost three or four.
   - README.md named this as a gap of "a few milliseconds", but one was lost with the saves 58 ms
     apart, and one of five links that were opened 0.1 s apart. None was lost at 0.25 s. Jobs and
     bests that were already kept came to no harm.

### Gaps that README.md names, for the owner to decide

1. **Once a tab's room for rides is full, a reload loses new rides with no warning.** I seeded a Free
   ride of about 102,000 moves, which is some 32 minutes of pedaling. Then on Center line, lead to
   (600, 280), for 57, and reload: the square is clean, and nothing is said before or after. A
   workshop ride of 251 moves went the same way. The room is shared by all of the tab's jobs.
2. **Trimming can take away nearly all of a job, and its maker isn't told.** Add white, 40 across, at
   (160, 264), and lead to (790, 282), for six plain dashes and 91 painted cells. The job has 4 guide
   cells, all in the first dash, and leading to (310, 280) scores 100. This follows the ticket's rule,
   and applies to links that were already sent. 14 of the 1,006 jobs had ten guide cells or fewer.
3. **A job whose paint is all edge is as fussy as before,** since it isn't trimmed. Add white, 80
   across, at (160, 320), and lead to (790, 280). The job orders all 108 cells, and leading to
   (790, 278) scores 50. 78 of the 1,006 jobs were of this kind.

## 2027-01-09, a second review, of bd7f8be

The code is the same as above, so I looked elsewhere, again on the built site in Chromium. These
showed nothing wrong:

- The ticket's cases 1 and 2 at 4 to 144 frames a second, at a zoom of 125%, and by emulated touch on
  a tablet and on a phone either way up.
- A skid with a second finger, two mouse buttons at once, and a key or button that's let go elsewhere.
- Going Back to a cached page whose job another tab had removed, and restarting the browser.
- The downloaded picture itself, dark mode, half an emoji in a name, and a winding job of four colors.
- About 6,600 random presses, drags, keys, links and resizes, with 376 reloads among them. Nothing
  panicked, no best was lost, and no reload changed the score, the jobs or the bests.

I also tried 28 window sizes, rides at the curb, and a reset of the browser's graphics, which found
the three bugs below. None loses a ride, a job or a best. I didn't try another browser or a real
phone.

### Bugs

1. **After the browser's graphics are reset, the square stays blank and the print saves empty.**
   - Input: on Center line, lead to (600, 280), and have the browser's GPU process restart, as it does
     when a graphics driver resets. I sent DevTools' `Browser.crashGpuProcess` to a Chromium that had
     `--enable-gpu --use-gl=angle --use-angle=swiftshader --enable-unsafe-swiftshader
     --ignore-gpu-blocklist --enable-gpu-rasterization`. Then ride on. Or else press Finish before
     the reset, and "Save the print" after it.
   - Right: the square and the print come back, since the browser restores the canvas and the page
     still has the ride. The saved file is the print, or the page says that it couldn't make it.
   - Seen, in 3 tries of 3: the street, puddles, guides and paint are gone. Riding on still scores,
     but the bicycle leaves a smear of itself, and new dashes are drawn about 48 units up and left of
     where they fell. Undo, Start over, Show me and choosing the same job don't bring the square
     back. Another job or a resize does. An open print goes blank too, and "Save the print" downloads
     a wholly transparent picture with no warning.
2. **A bicycle that's by the curb can jam there, and ignore a pointer on the open road.**
   - Input: on Center line, lead to (700, 540), and then to (100, 540).
   - Right: it turns round and rides there, as it does for (700, 530) and then (100, 530). README.md
     says that "the front wheel heads for that spot", and the only spots that it calls out of reach
     are those inside the tightest turn.
   - Seen: it turns into the curb, and stops after six moves at (692, 548), nearly 600 units from the
     pointer. Holding on or pressing again does nothing. So do (600, 550) and then (100, 520), and
     (500, 10) and then (100, 20). A press toward the middle frees it. It's rare, since none of 200
     leads to random places jammed.
3. **In a small window that's a little wider than it's tall, the toolbar doesn't fit.**
   - Input: open any job in a window of 412 by 380, about half of a phone's split screen.
   - Right: each button can be read and pressed, as at 568 by 320 and at 500 by 500.
   - Seen: most of Help is under the work order, and the words "Hold to skid" run off the screen and
     over Undo. The square is 180 pixels wide, with empty room below it. Help is covered at 360 by 330
     too, where the square is 128 wide.
