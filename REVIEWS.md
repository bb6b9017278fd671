# Reviews

## 2027-01-07, at 7644d1b
**No bug found.** All of this was tried on the built server:
- 10,000 random scans, five to a connection and eight connections at once, in each format, with and without `max_air`, `map`, `margin` and `cell_mm`. Every line matched a model written from README.md and NOTES.md, including `open=`.
- Settings and lines at and past their limits, CR LF, odd bytes, raw slices that look like commands, HTTP or TLS, and README.md's two bash examples, also with a file cut short.
- 4096x4096 slices of noise, combs and one long winding bone. They took 23 to 170 ns a cell, with any map. Replies weren't held back from a client that sends without waiting.
- Scans too large for memory, thirty at once, and two of the worst kind beside hundreds of clients that don't read. The server stayed up, and the scans that fitted finished with the right totals.
- A stop and a kill while busy, a restart, an 11-minute scan, and clients on each side of the ten-minute limits.

### For the owner to decide
README.md or NOTES.md names each of these gaps, but each could hurt a user. The worst is first.
1. **The map can send a tool through thin bone.** With the default `min_volume`, a bone one cell thick that runs diagonally through 12 slices (`width=12 height=1 map=12`) is 12 specks, and the map is `-`. Should the map protect specks too?
2. **Without `max_air`, air counts as rock.** A column of `0 / 0 / 9` with `bone=9..9 min_volume=1 map=1` gets `depth=2` and `2:1`, though the bone is exposed. Should a map need `max_air`?
3. **A short raw slice after a plain `slice` can end a piece wrongly.** With `width=8 height=1 format=u8 min_volume=1`, a second slice of 2 bytes was filled up with the next `slice` command. The open piece was reported, and only then came `error bad_command`. Should `bytes` be required?
4. **One line from a stranger shuts everyone else out.** On a 24 GB machine, `scan width=4096 height=4096 bone=1..1 map=1 min_volume=100` and then silence made a 2x1 scan from another address `busy`. A client may stay silent for ten minutes. The other way round, one idle 2x1 scan made that large one `busy`.
5. **Depth ignores a nearer surface to the side.** Bone in the wall of a pit, with air right beside it and five cells of rock above, gets `depth=5`.
6. **Depths in millimetres are rounded down, and the ticket asks for the nearest tenth.** One cell of 0.29 mm reads `0.2`. It errs on the safe side, and is the open question in NOTES.md.
7. **A scan that runs out of memory isn't told why.** With `STET_MEMORY=1G`, two 4096x4096 checkerboards got `ready`, one `ok` and then a reset.
8. **A slow reader is dropped like one that reads nothing.** A client that read 10 of its 500,000 piece lines each second was reset. NOTES.md speaks only of one that "reads nothing for a minute", but the server's library sees progress in steps of up to about 360 KB.
