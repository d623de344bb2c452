# Notes

## Rules that must always hold
1. Each event is written once, and never changes afterward.
2. No event is marked complete unless every expected part contributed, and an incomplete one names
   exactly the parts that are missing.
3. A late fragment is counted separately, and can't reopen its event.
4. An incomplete event closes once trigger numbers have advanced the chosen distance beyond it.
5. Memory stays within the operator's limit, even when a stream goes silent.
6. Input is never slowed or dropped without a report.
7. A clean stop writes every open event.
8. Parts that send rising triggers and keep within the hold lose nothing to a jump, if two or more of them all
   send the same triggers. Within README.md's limits, they also lose nothing to a gap, or to the builder's
   delay in connecting.
9. A fragment that's dropped as too far ahead closes no event and makes no other fragment late. Reading
   ahead may borrow the open events' spare memory, though. If those events more than double before it's
   repaid, the oldest close for memory sooner, even if the fragment proves to be a stray.
10. A run whose file was shortened or added to before the stop never exits with 0.
11. A file with its final name is whole, matches its index line, and is never changed by the builder.
12. Wherever a split run is killed or loses power, even while starting or resuming, it can be resumed. No
    trigger is ever in its finished files twice, and no event that was synced is lost.
13. Joined in order, an uninterrupted run's files hold just what one file would have held.
14. A builder started with `--last N` makes no event above N.
15. A run never begins to stop by itself before trigger N is closed, or while an event is open.

## Other rules that a user would notice
### Events and streams
- A part's name is 1 to 16 ASCII letters, digits, `_` or `-`.
- Options whose memory limit has no room for one event of the largest size are refused, with the size
  that they need.
- A trigger for which no fragment was accepted makes no event.
- A fragment that's past its deadline is late, even if its event never opened.
- A frame with a damaged or oversized payload is skipped. A damaged header, another part's name or a
  trigger of 2^63 or more drops the connection, with whatever else was on it.
- At a stop, each stream is read until it has been quiet for 50 ms. One that keeps sending is left unread,
  which is logged, once the builder has spent 1 s waiting for its input, or once 1 s has passed and its
  equal share of 64 MiB has been read, besides what had been read ahead. So a smaller backlog is taken in,
  however slow the disk or the other parts are.

### Holding
- Each fragment gets a hold of its own. When one hold expires, the others start again.
- A part that has disconnected is waited for like a silent one.
- A part that was given up has caught up once one of its fragments is accepted, or is counted as `beyond`.
- If a part that couldn't be reached connects while every other is disconnected or given up, the detector is
  taken to be back. All parts are then waited for again, and their earlier strays are forgotten. So a part
  that's still absent costs another hold, and counts again in `fell_behind`.

### A fragment that's too far ahead
- A second part's jump counts if it's to within `--max-jump` of the fragment.
- A part falls back by sending a trigger that it had skipped, before it has sent as many higher ones as it
  skipped. A replay of an earlier trigger doesn't count.
- The wait is reported as held time.
- It ends early once every other part is given up or finished at a stop, unless one has reached it. If its
  part has fallen back, it also ends once another part would be held for this one, or once every other is
  waiting likewise.
- Otherwise the others may be held for it. That doesn't use up their hold while its part has sent more, or
  until what was read ahead has been taken in.
- It isn't used up while the builder keeps the others from getting there: while input waits for the
  disk, which is reported as such, or while a part that's behind this one is held. So it can outlast `--hold`.
- If another part has reached it and its own has sent nothing more, it waits for up to `--timeout`, or until
  its trigger closes. The others wait one more hold for that part.
- A part that was given up is waited for again during this wait, and afterward, until its input runs dry.
- At a stop, a wait that's only for the sign of a gap lasts at most 1 s more, or 50 ms for the part's own
  next fragment.
- After a stray, the part's far-ahead fragments from that number up are dropped without waiting, until one
  of its fragments is accepted or counted as `beyond`.
- A part whose fragments are being dropped as strays is trusted again once a second part jumps to within
  `--max-jump` of any trigger that it has sent since its latest jump, however far ahead it is by then.

### The file
- The file is synced each second and at a stop.
- A slow disk slows the input, and drops none of it. So does finishing a file of a split run.
- If a write or a sync fails, or the file is removed, the log says how many events were written. After a failed
  write the file is cut back to a whole line and synced. After a failed sync it's left as it is, and the log
  warns that its last line may be torn.
- A file that another program has shortened or added to ends the run in the same way, but isn't cut back or
  padded. It's checked before each write, each idle second, after a failure and at a stop, and its size also
  after each write. The log warns that a line may be torn. It says `added to` and names the file, or else says
  `shortened` and that events may be missing. A file counts as shortened if its last 4 KiB were written over,
  or if it was both cut and added to.

### The log and the totals
- The builder logs each outage once.
- A standard error that isn't read, or whose disk is full, holds up nothing, and doesn't change the exit
  code. Once it takes lines again, one report covers the whole gap, with the newest 1,000 other lines and
  a count of those left out. At the end, the log and the totals each get 1 s to be taken. A line that a
  full disk cut short ends in `...`, and is then written again whole.
- The totals count each part's fragments by what became of them. `held_ms` and `output_ms` are the time
  that it waited for other parts and for the file, and `backlog_ms` is the time that its input had piled up.
  `left_unread` is 1 if a stop gave up on the part. How much it had yet to send isn't known.

### With `--last N`
- A fragment above N can be held for a deadline, or wait as too far ahead. It takes no memory, so it's never
  held for that.
- It's late if its own trigger is past the deadline, or was closed by a resume. Otherwise its repeats are
  `beyond` too.
- Trigger N needn't make an event. If every part skips it, it closes on its deadline.
- Once a signal has come, the log doesn't say `reached the last trigger`, even if the stop closes N.
- A resume whose files already reach N connects to no part.

### With `--split`
- The open file and the index are checked each second, before a file gets its final name, and at a stop.
- The run ends if a file's final name is already taken, and that file is left alone.

### With `--resume`
- A missing folder is made along with any that are missing above it.
- A whole event is a line just as the builder writes it, for the run's parts in any order.
- An open file with no whole event is removed, and its number is used again.
- An open file is first written again, since a failed sync leaves bytes that read back but aren't on the
  disk. If there's no room for the copy, it's finished as it is, and the log says so.
- A resume that's interrupted may add the same bytes to a `.torn` file twice, or after a power cut, zeros
  in place of the second lot.
- The index's last line counts as torn if it's unfinished or can't be read. A line that's out of sequence
  is damage, even if it's the last. An index with no whole line counts as none.
- A file that's listed but never got its final name is treated as open, and its line is written again.
- The index accounts for the files only if the numbers of the open and finished ones follow on from it. But
  if just the next finished file lacks its line, that file is reread to restore it.
- No part is waited for on account of a trigger that the resume has closed.
- New lines name the parts in this start's order, and the index's first line keeps the run's.
- A stop signal that comes during the resume lets it finish. If the disk fails during it, the exit code is 2.
