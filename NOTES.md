# Notes

## Open questions
- **Whose trigger numbers move the deadline?** SPEC.md doesn't say. Here it's the highest number from
  any stream, so that one live stream is enough to close events. The price is that one wildly high
  number ends the run's events. `--max-jump` guards against that, and is off unless it's given, since
  only the operator knows how far real numbers can jump.
- **Should a slow part slow the others?** Here it does, as long as it catches up within `--hold` for
  each fragment. Otherwise a burst on one stream would make a healthy part's fragments late. An operator
  who'd rather lose those than slow the detector passes `--hold 0s`.
- **Should a log that nobody reads stop the run?** Here it doesn't, since the events matter more. Drops
  are then reported late, or only in the totals, and a stop still exits with 0.
- **Should one part alone be able to show that a jump is real?** Here it can't, since it looks just like a
  part whose counter has slipped. So with `--max-jump`, a part that jumps alone is dropped, and logged, for
  as long as it's more than that far ahead. With one stream, or only one that's live, that's the rest of the run.
- **How long may a stop take to read what's waiting?** Here the streams share 64 MiB, so that a stop under
  overload takes a second or two on a fast disk. With 100 streams that's 655 KiB each, which is less than
  a socket can hold, so a slow disk can still leave input unread. That's logged and counted.
- **Should a failed sync be followed by a repair?** Here it isn't, since the open file then refuses all
  changes, and opening it again by name could cut a different file.

## Rules that must always hold
1. Each event is written once, and never changes afterward.
2. No event is marked complete unless every expected part contributed, and an incomplete one names
   exactly the parts that are missing.
3. A late fragment is counted separately, and can't reopen its event.
4. An incomplete event closes once trigger numbers have advanced the chosen distance beyond it.
5. Memory stays within the operator's limit, even when a stream goes silent.
6. Input is never slowed or dropped without a report.
7. A clean stop writes every open event.

## Other rules that a user would notice
- A trigger for which no fragment was accepted makes no event.
- A fragment that's past its deadline is late, even if its event never opened. So is a repeat or a
  conflicting duplicate that arrives after its event has closed.
- Trigger numbers never wrap or start again. A new numbering needs a new run.
- A part that outlasts the hold isn't waited for again until one of its fragments is accepted. One that
  has disconnected is waited for like a silent one. A part that's only being held itself is never
  given up, and when one hold expires the others start again.
- A frame with a damaged or oversized payload is skipped. A damaged header, another part's name or a
  trigger of 2^63 or more drops the connection, with whatever else was on it.
- The builder keeps trying to connect, at most 2 s apart, and logs each outage once.
- A part's name is 1 to 16 ASCII letters, digits, `_` or `-`.
- Options whose memory limit has no room for one event of the largest size are refused, with the size
  that they need.
- `--max-jump` trusts a run's first fragment. In a real jump, it drops the leading part's fragments
  until a second part has jumped too, and is within `--max-jump` of any trigger that the leader has sent
  since. Then both are trusted, however far ahead the leader is. Only a part's latest jump is remembered.
- At a stop, each stream is read until it has been quiet for 50 ms. One that keeps sending is left unread,
  which is logged, once the builder has spent 1 s waiting for its input, or once 1 s has passed and its
  equal share of 64 MiB has been read. So a smaller backlog is taken in, however slow the disk or the
  other parts are.
- A slow disk slows the input, and drops none of it. If a write or a sync fails, or the file is removed,
  the run ends, and the log says how many events were written. After a failed write the file is cut back
  to a whole line and synced. After a failed sync it's left as it is, and the log warns that its last
  line may be torn.
- The file is synced each second and at a stop. A kill or a power cut loses the open events, and may
  damage what was written since the last sync.
- A standard error that isn't read, or whose disk is full, holds up nothing. Once it takes lines again,
  one report covers the whole gap, with the newest 1,000 other lines and a count of those left out. At
  the end, the log and the totals each get 1 s to be taken. A line that a full disk cut short ends in
  `...`, and is then written again whole.
- The totals count each part's fragments by what became of them. `held_ms` and `output_ms` are the time
  that it waited for other parts and for the file, and `backlog_ms` is the time that its input had piled up.
  `left_unread` is 1 if a stop gave up on the part. How much it had yet to send isn't known.
