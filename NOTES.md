# Notes

## Open questions
- **Does a second check count if the task ignores its answer?** The spec says that a fact checked again is never reported, so it counts, even if the task only logs the answer and then acts anyway.

## Rules that must always hold
1. Every finding names a read, a pause, a competing write and a later action that relies on the read, in an order that the code allows.
2. If I check a fact again after the last pause, it's never reported.
3. A lock protects me only when both tasks hold it. If they do, I'm not told about that write.
4. If I check, pause and act, and another task can write the field in that pause, I'm told.
5. My code is only read, and is never run or changed.
6. A file that couldn't be read is never passed off as clean.
