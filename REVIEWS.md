# Reviews

## 2027-01-07, of 50f09bf
All of this was run on the built program, over real sockets. Unless it says otherwise, the parts are
tracker, calo and muon, every payload is `x`, and the options are the defaults.

### Bugs, worst first

**1. A healthy detector that comes up after the builder loses fragments.**
- Input: start the builder. Six seconds later, all three parts begin to listen at the same moment. From then
  each makes triggers 0 to 19,999 at 5,000 a second, and sends what it has as soon as it's connected.
- Right answer: 20,000 complete events. No part is slow or silent, and README.md says that parts which send
  in order and keep within the hold lose nothing.
- What it did: it connected to the parts at different times, as much as 1.4 s apart, logged the last as `too far
  behind to wait for`, and dropped its fragments as late. In 9 runs of 10, between 4,056 and 8,011 events
  were written incomplete, with exit 0. With `--last 19999` and each part sending it all in one write, at
  least 19,000 of the 20,000 were incomplete in 4 runs of 4.
- The same after an outage: all send 0 to 999, stop listening for six seconds, come back together and send
  30,000 to 30,499. In 3 runs of 10, all 500 fragments of the part that was connected first were dropped as
  strays. Rule 8 of NOTES.md rules that out.
- NOTES.md does say that tries to connect are up to 2 s apart, but not that this uses up the 500 ms hold.
  With `--hold 3s`, the paced case and the outage lost nothing in 10 runs each.

**2. After a failed write, a file that another program has added to loses events that were synced.**
- Input: run without `--split`, under bash's `ulimit -f 8`, which stands in for a full disk. All send 100 to
  109. Run `echo '# beam off at 12:03' >> run`. All send 110 to 119, and 1.5 s later 120 to 199.
- Right answer: exit 1, with 100 to 119 whole in the file. NOTES.md allows adding to the file, and says that
  after a failed write it's cut back to a whole line, and that the log says how many events were written.
  That's what happens without the `echo`.
- What it did: the file had 2,860 bytes and 20 whole events before the failure. The builder cut it to 2,840,
  in the middle of event 119. The log said `20 of 100 events were written`, and nothing of a torn line. With
  500 bytes added, 16 whole events were left, and the log still said 20.

### For the owner to decide
README.md or NOTES.md names each of these gaps. I tried them, and they could hurt.
- **A wild first fragment spoils a split run for good.** With `--split 710 --resume`, muon's first trigger
  is 2^40. From 500 ms later, every fragment is late. The stop writes 2^40 to the run's files, so every
  fragment is late after a resume too.
- **A wild number ends a `--last` run as a success.** One stream, for which `--max-jump` is off, sends 100,
  101, 2^40 and 102 to 109, with `--last 109`. The file has 2 events, the log says `reached the last
  trigger` and counts 8 as late, and the exit code is 0.
- **So does a resume after a kill.** With `--last 109`, 105 is open at the kill and 109 is written. The
  resume says `reached the last trigger` and exits with 0. Nothing says that 105 is missing.
- **A trigger that comes out of order after the last is lost without a count.** One stream sends 100 to 107
  and 109, and 200 ms later 108, with `--last 109`. The builder has gone by then. This is the other side of
  the open question in NOTES.md.
- **With a small `--distance`, the default `--max-jump` lets a flipped bit through.** With `--distance 20`
  at 100 triggers a second, muon sends one fragment 512 too high. Of the next 200 triggers, 50 made
  incomplete events and 150 made none.
- **Two parts that go wild alike end the data.** tracker and calo each send one fragment 2^40 too high, and
  all that follows is late.
- **The only live part can't jump.** Of two parts, calo is silent and tracker goes from 9 to 2,000. All of
  its next 3,000 fragments were strays.
- **A finished file needn't match its index line (rule 11).** Another program overwrites 4 bytes of the open
  file, before its last 4 KiB. The file is finished with a CRC that isn't its own, and the exit code is 0.
- **One damaged byte in the index's last line reuses a file's name.** If the finished files have been moved
  away, the resume drops that line as torn, and writes 000002.jsonl and its triggers again. README.md's `mv`
  would then replace the stored file. The ruling on lines that are cut off may cover this too.

### What else was tried, with no bug found
- `--last` at 0 and 2^63 - 1, odd spellings of it, extreme values of the other options, and 30 resumes that
  had reached it, none of which connected to a part.
- 800 drawn runs of 2 to 5 parts, with jumps, repeats, bursts, tight memory, `--split` and `--last`. Each
  wrote just the events that it should, with the right payloads.
- 31 kills at random moments of a split run of 600,001 events, with replays, and with files moved away. Each
  trigger was there once, and each file matched its index line.
- Resuming through a link, in a renamed folder, with a run inside the run, with a compressed or linked
  finished file, with a cut or missing open file, and with CR LF or a blank line in the index.
- Removing, replacing, renaming and emptying the output, closed standard streams, `nohup`, and a payload that
  looks like a frame.
- Memory, with 2 to 100 parts, silent ones, and payloads that change between 0 and 30M. The peak was at most
  76% of `--memory`. 100 parts made 10,000 events in 2 to 3 s.

## 2027-01-07, a second review of the same code, at f7d3a04
This one looked where the first didn't: at a part that skips triggers which the others send, at two faults
that meet, and at changes to the file while the builder is busy. The setup is the same as above. The two bugs
above haven't been fixed, and weren't tried again.

### Bugs, worst first

**1. A part that drops out for less than the hold loses good fragments after it's back.**
- Input: all three parts make triggers 0 to 29,999 at 10,000 a second, and send each at once. muon leaves out
  10,000 to 12,999, which is 300 ms, and then goes on in step with the others.
- Right answer: 27,000 complete events, and 3,000 that lack muon. README.md says that parts which send in order
  and keep within the hold lose nothing. It also says that a part which jumps alone is dropped while it's
  ahead, but muon never is: tracker and calo send each of its triggers at the same moment. With
  `--max-jump off`, the builder gave just that answer.
- What it did: it dropped about 3,125 of muon's good fragments as `too far ahead`, logged muon as `too far
  behind to wait for`, and exited with 0, in 3 runs of 3. In one of those muon also reconnected. A gap of
  450 ms at 5,000 a second cost about 1,290 more fragments, and one of 100 ms at 50,000 a second about 23,000.
- With a backlog, as when parts replay: all send 0 to 99. Then, in one write each, tracker and calo send 100 to
  19,999, and muon sends 2,200 to 19,999. All 17,800 of muon's were dropped in 3 runs of 3, which left 100
  complete events. With `--max-jump off` there were 17,900.
- **A longer hold makes it worse,** though that's what avoids the first review's bug 1. With `--hold 3s`, the
  first input lost all 17,000 of the fragments that muon sent after its gap.
- NOTES.md gives rules for strays that allow each step of this, but doesn't say that together they drop a
  healthy part's data. Rule 8 leaves the case out, since the parts' triggers differ.

**2. A line that another program adds to a busy file can land inside an event, with exit 0.**
- Input: without `--split`, all send 0 to 999 at 200 a second, with payloads of 200,000 bytes. Meanwhile run
  `while sleep 1; do echo '# note' >> run; done`.
- Right answer: 1,000 whole events, with the notes between them, or else a failure that says so. NOTES.md
  allows adding to the file, and README.md says that each event is a line of JSON. Without the notes, all 1,000
  were whole.
- What it did: in 9 runs of 10, a note was in the middle of an event's line, so that it wasn't JSON. Three of
  those exited with 0 and counted 1,000 complete events, though only 999 could be read. The other six ended as
  in bug 3.

**3. Adding to a busy file ends the run, with a false report that the file was shortened.**
- Input: without `--split`, all send 0 to 49,999 at 5,000 a second. Meanwhile run
  `while sleep 0.1; do echo '# note' >> run; done`.
- Right answer: 50,000 events and exit 0, as without the notes. NOTES.md says that adding to the file doesn't
  count as shortening it.
- What it did: in 10 runs of 10 it stopped writing after 517 to 6,119 events, said `the file was shortened, so
  events may be missing`, and exited with 1. What it had already read of the later triggers was lost. Nothing
  had cut the file, and each of its lines was whole. With one note a second, at 2,000 triggers a second and
  payloads of 10,000 bytes, 2 runs of 2 ended that way within 15 s.

### For the owner to decide
README.md or NOTES.md names the rule behind each of these. I tried them, and they could hurt.
- **While one part's counter has slipped, one flipped bit in another loses both healthy parts.** At about 1,000
  triggers a second, muon's numbers are 5,000 too high from trigger 1,000 on. It's dropped, as it should be.
  Then tracker sends 8,200 as 10,248, once. The builder trusted muon from then to the end of the run, and dropped
  6,799 of tracker's fragments and 6,330 of calo's as late. Without the flip, they lost none.
- **If triggers are further apart than `--max-jump`, one damaged payload can cost the rest of the run.** Two
  parts send 200 triggers that are 2,000 apart, at about 70 a second, and calo's eleventh is damaged. Only the
  first 10 events were complete. With three parts, 169 were, or 10 if each part sent it all in one write. With
  `--max-jump off`, 199 were.
- **A clean stop and a resume can lose triggers too.** README.md's warning in bold names only a crash. With
  `--split 1M --resume`, all send 0 to 99, and tracker sends 100 to 102 and then a wrong 900, which is within
  `--max-jump`. After SIGTERM and a resume, all send 100 to 999. Triggers 103 to 899 were late, and made no event.
- **Strays slow their part to a crawl, and can keep a `--last` run from ending.** With `--last 999`, all send 0
  to 999 in one write, and every tenth of muon's is 2^40 too high. muon was held for 50 s in all. After 90 s the
  builder still needed a signal, since nothing could close those 100 events.

### What else was tried, with no bug found
- A jump that all parts share, while one has a backlog of 900 payloads of up to 1M, and runs in which every
  trigger is a jump.
- A damaged header, an outage of 200 s, host names, one that doesn't resolve while standard error is full and
  unread, and the log and the totals going to one file.
- `--distance 1000000` with a silent part and 1.5 million triggers, and a jump that closes all open events at
  once. It took about 6 s, and at most 57% of `--memory`. 900 parts made 2,000 events in 7 s.
- 20,000 files from `--split 1`, after which the builder had 15 descriptors open and had used 6M.
- A failed write to the open file or to the index (by `ulimit -f`), and then a resume with a replay. Each
  trigger was there once, and each file matched its CRC.
- A kill and a resume with odd names for the parts, triggers near 2^63, and payloads from 0 to 1M. Also a resume
  among other files whose names resemble the run's, which were left alone.
