# Notes

## Rules that must always hold
1. Each event is written once, and never changes afterward.
2. No event is marked complete unless every expected part contributed, and an incomplete one names
   exactly the parts that are missing.
3. A late fragment is counted separately, and can't reopen its event.
4. An incomplete event closes once trigger numbers have advanced the chosen distance beyond it.
5. Memory stays within the operator's limit, even when a stream goes silent.
6. Input is never slowed or dropped without a report.
7. A clean stop writes every open event.
8. Two or more parts that all send the same rising triggers, and keep within the hold, lose nothing to a
   jump.
9. A fragment that's dropped as too far ahead closes no event and makes no other fragment late. Reading
   ahead may borrow the open events' spare memory, though. If those events more than double before it's
   repaid, the oldest close for memory sooner, even if the fragment proves to be a stray.
10. A run whose file was shortened or added to before the stop never exits with 0.
11. A file with its final name is whole, matches its index line, and is never changed by the builder.
12. Wherever a split run is killed or loses power, even while starting or resuming, it can be resumed. No
    trigger is ever in its finished files twice, and no event that was synced is lost.
13. Joined in order, an uninterrupted run's files hold just what one file would have held.
14. A builder started with `--last N` makes no event above N.
15. A run never ends by itself before trigger N is closed, or while an event is open.
16. Within README.md's limits, a healthy part loses nothing to a gap in its triggers, or to the builder's
    delay in connecting.

## Other rules that a user would notice
- The highest trusted trigger from any stream moves the deadline, so one live stream is enough to close
  events.
- A slow part slows the others, as long as it catches up within `--hold` for each fragment.
- The kernel's socket buffers are outside `--memory`.
- A trigger for which no fragment was accepted makes no event.
- A fragment that's past its deadline is late, even if its event never opened. So is a repeat or a
  conflicting duplicate that arrives after its event has closed.
- Trigger numbers never wrap or start again. A new numbering needs a new run.
- A part that outlasts the hold isn't waited for again until one of its fragments is accepted, or waits as
  too far ahead, or the detector is back (see below). One that has disconnected is waited for like a silent
  one. A part that's only being held itself is never given up, and when one hold expires the others start
  again.
- A frame with a damaged or oversized payload is skipped. A damaged header, another part's name or a
  trigger of 2^63 or more drops the connection, with whatever else was on it.
- If a part that couldn't be reached connects while every other is disconnected or given up, the detector is
  taken to be back. All parts are then waited for again, and their earlier strays are forgotten. So a part
  that's still absent costs another hold, and counts again in `fell_behind`.
- The builder logs each outage once.
- A part's name is 1 to 16 ASCII letters, digits, `_` or `-`.
- Options whose memory limit has no room for one event of the largest size are refused, with the size
  that they need.
- A fragment that's too far ahead waits for up to `--hold` for a second part to jump too, to within
  `--max-jump` of it, or to be shown to follow a gap, as README.md says. Otherwise it's a stray.
  - The wait is reported as held time. It moves no deadline, and gets no other part given up.
  - It ends early once every other part is given up or finished at a stop, unless one has reached it. If its
    part has fallen back, it also ends once another part would be held for this one, or once every other is
    waiting likewise.
  - Otherwise the others may be held for it. That doesn't use up their hold while its part has sent more, or
    until what was read ahead has been taken in. So a counter that slips can hold them for twice `--hold`.
  - It isn't used up while the builder keeps the others from getting there: while input waits for the
    disk, which is reported as such, or while a part that's behind this one is held. So it can outlast
    `--hold`.
  - If another part has reached it and its own has sent nothing more, it waits for up to `--timeout`, or until
    its trigger closes. The others wait one more hold for that part.
  - A part falls back by sending a trigger that it had skipped, before it has sent as many higher ones as it
    skipped. A replay of an earlier trigger doesn't count.
  - A part that was given up is waited for again during this wait, and afterward, until its input runs dry.
  - At a stop, a wait that's only for the sign of a gap lasts at most 1 s more, or 50 ms for the part's own
    next fragment.
  - Two parts that go wild alike, as when the same bit flips in both, count as a jump if the second comes
    while the first waits. All later fragments are then late.
  - After a stray, the part's far-ahead fragments from that number up are dropped without waiting, until one
    of its fragments is accepted. With `--hold 0s` none waits, so no gap is told.
- A part whose fragments are being dropped as strays is trusted again once a second part jumps to within
  `--max-jump` of any trigger that it has sent since its latest jump, however far ahead it is by then.
- At a stop, each stream is read until it has been quiet for 50 ms. One that keeps sending is left unread,
  which is logged, once the builder has spent 1 s waiting for its input, or once 1 s has passed and its
  equal share of 64 MiB has been read, besides what had been read ahead. So a smaller backlog is taken in,
  however slow the disk or the other parts are.
- A slow disk slows the input, and drops none of it. If a write or a sync fails, or the file is removed,
  the run ends, and the log says how many events were written. After a failed write the file is cut back
  to a whole line and synced. After a failed sync it's left as it is, and the log warns that its last
  line may be torn.
- A file that another program has shortened ends the run like one that was removed, and isn't cut back or
  padded. The log says that it was `shortened`, that events may be missing and that a line may be torn.
  That's checked before each write, each idle second, after a failure and at a stop, by reading back the
  last 4 KiB that were written. So writing over those counts too. Nothing more is reread, so rule 10
  misses a program that cuts the file and then, before the next check, puts the same last 4 KiB back in the
  same place.
- A file that another program has added to ends the run in the same way, and is found by its size, at the
  same checks and after each write. The log says `added to`, names the file, and warns that a line may be
  torn. A file that was both cut and added to counts as shortened. After a failed write, the check and the
  cut back to a whole line are two steps, so a note that lands between them is cut off. The exit code is
  still 1.
- The file is synced each second and at a stop. A kill or a power cut loses the open events, and may
  damage what was written since the last sync.
- A standard error that isn't read, or whose disk is full, holds up nothing, and doesn't change the exit
  code. Once it takes lines again, one report covers the whole gap, with the newest 1,000 other lines and
  a count of those left out. At the end, the log and the totals each get 1 s to be taken. A line that a
  full disk cut short ends in `...`, and is then written again whole.
- The totals count each part's fragments by what became of them. `held_ms` and `output_ms` are the time
  that it waited for other parts and for the file, and `backlog_ms` is the time that its input had piled up.
  `left_unread` is 1 if a stop gave up on the part. How much it had yet to send isn't known.
- With `--last N`:
  - A fragment above N still moves the deadline, or rule 4 would fail for the run's last events. So it's
    held, or waits as too far ahead, like any other. It takes no memory, so it's never held for that.
  - It's counted as `beyond` unless it's damaged, oversized, a stray or late. It's late if its own trigger
    is past the deadline, or was closed by a resume. Its repeats are `beyond` too.
  - One that's counted as `beyond` shows that its part has caught up, just as an accepted one does.
  - A new trigger below N that arrives during the stop is taken in, as at SIGTERM, and is written with
    `closed_by` `stop` if it's still incomplete. So rule 15 is about the moment when the stop begins.
  - Trigger N needn't make an event. If every part skips it, it closes on its deadline.
  - Once a signal has come, the log doesn't say `reached the last trigger`, even if the stop closes N.
  - A resume whose files already reach N connects to no part.
- With `--split`:
  - A file is created with its first event, so there's no open file between one and the next.
  - Input waits while a file is being finished, as it does for a slow disk.
  - The open file and the index are also checked each second, before a file gets its final name, and at a
    stop. Moving either one ends the run too, since the two would no longer match.
  - The run ends if a file's final name is already taken, and that file is left alone.
- With `--resume`:
  - A missing folder is made along with any that are missing above it.
  - A whole event is a line just as the builder writes it, for the run's parts in any order.
  - An open file with no whole event is removed, and its number is used again.
  - An open file is first written again, since a failed sync leaves bytes that read back but aren't on the
    disk. If there's no room for the copy, it's finished as it is, and the log says so.
  - A resume that's interrupted may add the same bytes to a `.torn` file twice, or after a power cut, zeros
    in place of the second lot.
  - The index's last line counts as torn if it's unfinished or can't be read. A line that's out of sequence
    is damage, even if it's the last.
  - An index with no whole line counts as none.
  - A file that's listed but never got its final name is treated as open, and its line is written again.
  - An open or finished file whose number doesn't follow on from the index is refused with exit 2.
  - If another program has cut lines off the index, the resume is refused if the folder's files show it,
    with one exception. If only the next finished file lacks its line, that file is reread to restore it.
    If the files of the lost lines have all been moved away, nothing shows it, so their numbers and triggers
    can be used again. An emptied index with nothing beside it starts a new run.
  - No part is waited for on account of a trigger that the resume has closed.
  - A part that's replaying its buffer uses up the hold, like any part that's behind. So if one part's replay
    takes more than `--hold` longer than another's, it's given up, and its first new fragments may be late.
  - New lines name the parts in this start's order. The index's first line stays as it is.
  - A stop signal that comes during the resume lets it finish. If the disk fails during it, the exit code
    is 2.
