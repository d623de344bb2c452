# Reviews

## 2027-01-07, of 50f09bf
All of this was run on the built program, over real sockets. Unless it says otherwise, the parts are
tracker, calo and muon, every payload is `x`, and the options are the defaults.

### Bugs, worst first

**1. A healthy detector that comes up after the builder loses fragments.**
- Input: start the builder. Six seconds later, all three parts begin to listen at the same moment. From then
  each makes triggers 0 to 19,999 at 5,000 a second, and sends what it has as soon as it's connected.
- Right answer: 20,000 complete events. No part is slow or silent, and README.md says that parts which send
  in order and keep within the hold lose nothing.
- What it did: it connected to the parts at different times, as much as 1.4 s apart, logged the last as `too far
  behind to wait for`, and dropped its fragments as late. In 9 runs of 10, between 4,056 and 8,011 events
  were written incomplete, with exit 0. With `--last 19999` and each part sending it all in one write, at
  least 19,000 of the 20,000 were incomplete in 4 runs of 4.
- The same after an outage: all send 0 to 999, stop listening for six seconds, come back together and send
  30,000 to 30,499. In 3 runs of 10, all 500 fragments of the part that was connected first were dropped as
  strays. Rule 8 of NOTES.md rules that out.
- NOTES.md does say that tries to connect are up to 2 s apart, but not that this uses up the 500 ms hold.
  With `--hold 3s`, the paced case and the outage lost nothing in 10 runs each.

**2. After a failed write, a file that another program has added to loses events that were synced.**
- Input: run without `--split`, under bash's `ulimit -f 8`, which stands in for a full disk. All send 100 to
  109. Run `echo '# beam off at 12:03' >> run`. All send 110 to 119, and 1.5 s later 120 to 199.
- Right answer: exit 1, with 100 to 119 whole in the file. NOTES.md allows adding to the file, and says that
  after a failed write it's cut back to a whole line, and that the log says how many events were written.
  That's what happens without the `echo`.
- What it did: the file had 2,860 bytes and 20 whole events before the failure. The builder cut it to 2,840,
  in the middle of event 119. The log said `20 of 100 events were written`, and nothing of a torn line. With
  500 bytes added, 16 whole events were left, and the log still said 20.

### For the owner to decide
README.md or NOTES.md names each of these gaps. I tried them, and they could hurt.
- **A wild first fragment spoils a split run for good.** With `--split 710 --resume`, muon's first trigger
  is 2^40. From 500 ms later, every fragment is late. The stop writes 2^40 to the run's files, so every
  fragment is late after a resume too.
- **A wild number ends a `--last` run as a success.** One stream, for which `--max-jump` is off, sends 100,
  101, 2^40 and 102 to 109, with `--last 109`. The file has 2 events, the log says `reached the last
  trigger` and counts 8 as late, and the exit code is 0.
- **So does a resume after a kill.** With `--last 109`, 105 is open at the kill and 109 is written. The
  resume says `reached the last trigger` and exits with 0. Nothing says that 105 is missing.
- **A trigger that comes out of order after the last is lost without a count.** One stream sends 100 to 107
  and 109, and 200 ms later 108, with `--last 109`. The builder has gone by then. This is the other side of
  the open question in NOTES.md.
- **With a small `--distance`, the default `--max-jump` lets a flipped bit through.** With `--distance 20`
  at 100 triggers a second, muon sends one fragment 512 too high. Of the next 200 triggers, 50 made
  incomplete events and 150 made none.
- **Two parts that go wild alike end the data.** tracker and calo each send one fragment 2^40 too high, and
  all that follows is late.
- **The only live part can't jump.** Of two parts, calo is silent and tracker goes from 9 to 2,000. All of
  its next 3,000 fragments were strays.
- **A finished file needn't match its index line (rule 11).** Another program overwrites 4 bytes of the open
  file, before its last 4 KiB. The file is finished with a CRC that isn't its own, and the exit code is 0.
- **One damaged byte in the index's last line reuses a file's name.** If the finished files have been moved
  away, the resume drops that line as torn, and writes 000002.jsonl and its triggers again. README.md's `mv`
  would then replace the stored file. The ruling on lines that are cut off may cover this too.

### What else was tried, with no bug found
- `--last` at 0 and 2^63 - 1, odd spellings of it, extreme values of the other options, and 30 resumes that
  had reached it, none of which connected to a part.
- 800 drawn runs of 2 to 5 parts, with jumps, repeats, bursts, tight memory, `--split` and `--last`. Each
  wrote just the events that it should, with the right payloads.
- 31 kills at random moments of a split run of 600,001 events, with replays, and with files moved away. Each
  trigger was there once, and each file matched its index line.
- Resuming through a link, in a renamed folder, with a run inside the run, with a compressed or linked
  finished file, with a cut or missing open file, and with CR LF or a blank line in the index.
- Removing, replacing, renaming and emptying the output, closed standard streams, `nohup`, and a payload that
  looks like a frame.
- Memory, with 2 to 100 parts, silent ones, and payloads that change between 0 and 30M. The peak was at most
  76% of `--memory`. 100 parts made 10,000 events in 2 to 3 s.
