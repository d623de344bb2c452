# Notes

## Open questions
- **Whose trigger numbers move the deadline?** SPEC.md doesn't say. Here it's the highest number from
  any stream, so that one live stream is enough to close events.

## Rules that must always hold
1. Each event is written once, and never changes afterward.
2. No event is marked complete unless every expected part contributed, and an incomplete one names
   exactly the parts that are missing.
3. A late fragment is counted separately, and can't reopen its event.
4. An incomplete event closes once trigger numbers have advanced the chosen distance beyond it.
5. Memory stays within the operator's limit, even when a stream goes silent.
6. Input is never slowed or dropped without a report.
7. A clean stop writes every open event.
