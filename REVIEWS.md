# Reviews

## 2027-01-09, of 6577b8a

I played the built site in Chromium, with real keys and a mouse: making, sending and removing jobs,
double clicks, keys and notices under each dialog, Back, several tabs, full and blocked storage, odd
names and links, 30 jobs, the largest link, and rides of 90,000 moves. I also scored about 1,000
one-puddle jobs in a test that isn't committed. Every foreman scored 100. A ride whose aim was up to
two units off earned three stars on 929 of 1,006, where untrimmed guides give that on 419.

"Lead to" means holding the pointer at a place on the square until the bicycle stops.

### Bugs

1. **Links that are opened together lose all but one or two of their jobs.**
   - Input: take links to two different jobs, "Ann" and "Bob", and open both at once in background
     tabs of one browser, as "Open all" does with a folder of bookmarks.
   - Right: both are in Your jobs, each open in its tab. README.md says "Opening a link adds its job
     and opens it", and that removing a job asks first.
   - Seen: only Bob is kept. Ann's tab goes to Center line and says "“Ann” was removed in another
     tab.", though nobody removed it. The link has left the address, so a reload doesn't bring it
     back. Two links at once lost a job in 8 tries of 8, and five at once lost three or four.
   - README.md named this as a gap of "a few milliseconds", but one was lost with the saves 58 ms
     apart, and one of five links that were opened 0.1 s apart. None was lost at 0.25 s. Jobs and
     bests that were already kept came to no harm.

### Gaps that README.md names, for the owner to decide

1. **Once a tab's room for rides is full, a reload loses new rides with no warning.** I seeded a Free
   ride of about 102,000 moves, which is some 32 minutes of pedaling. Then on Center line, lead to
   (600, 280), for 57, and reload: the square is clean, and nothing is said before or after. A
   workshop ride of 251 moves went the same way. The room is shared by all of the tab's jobs.
2. **Trimming can take away nearly all of a job, and its maker isn't told.** Add white, 40 across, at
   (160, 264), and lead to (790, 282), for six plain dashes and 91 painted cells. The job has 4 guide
   cells, all in the first dash, and leading to (310, 280) scores 100. This follows the ticket's rule,
   and applies to links that were already sent. 14 of the 1,006 jobs had ten guide cells or fewer.
3. **A job whose paint is all edge is as fussy as before,** since it isn't trimmed. Add white, 80
   across, at (160, 320), and lead to (790, 280). The job orders all 108 cells, and leading to
   (790, 278) scores 50. 78 of the 1,006 jobs were of this kind.
