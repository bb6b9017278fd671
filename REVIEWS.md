# Reviews

## 2027-01-07, at 7644d1b
**No bug found.** All of this was tried on the built server:
- 10,000 random scans, five to a connection and eight connections at once, in each format, with and without `max_air`, `map`, `margin` and `cell_mm`. Every line matched a model written from README.md and NOTES.md, including `open=`.
- Settings and lines at and past their limits, CR LF, odd bytes, raw slices that look like commands, HTTP or TLS, and README.md's two bash examples, also with a file cut short.
- 4096x4096 slices of noise, combs and one long winding bone. They took 23 to 170 ns a cell, with any map. Replies weren't held back from a client that sends without waiting.
- Scans too large for memory, thirty at once, and two of the worst kind beside hundreds of clients that don't read. The server stayed up, and the scans that fitted finished with the right totals.
- A stop and a kill while busy, a restart, an 11-minute scan, and clients on each side of the ten-minute limits.

### For the owner to decide
README.md or NOTES.md names each of these gaps, but each could hurt a user. The worst is first.
1. **The map can send a tool through thin bone.** With the default `min_volume`, a bone one cell thick that runs diagonally through 12 slices (`width=12 height=1 map=12`) is 12 specks, and the map is `-`. Should the map protect specks too?
2. **Without `max_air`, air counts as rock.** A column of `0 / 0 / 9` with `bone=9..9 min_volume=1 map=1` gets `depth=2` and `2:1`, though the bone is exposed. Should a map need `max_air`?
3. **A short raw slice after a plain `slice` can end a piece wrongly.** With `width=8 height=1 format=u8 min_volume=1`, a second slice of 2 bytes was filled up with the next `slice` command. The open piece was reported, and only then came `error bad_command`. Should `bytes` be required?
4. **One line from a stranger shuts everyone else out.** On a 24 GB machine, `scan width=4096 height=4096 bone=1..1 map=1 min_volume=100` and then silence made a 2x1 scan from another address `busy`. A client may stay silent for ten minutes. The other way round, one idle 2x1 scan made that large one `busy`.
5. **Depth ignores a nearer surface to the side.** Bone in the wall of a pit, with air right beside it and five cells of rock above, gets `depth=5`.
6. **Depths in millimetres are rounded down, and the ticket asks for the nearest tenth.** One cell of 0.29 mm reads `0.2`. It errs on the safe side, and is the open question in NOTES.md.
7. **A scan that runs out of memory isn't told why.** With `STET_MEMORY=1G`, two 4096x4096 checkerboards got `ready`, one `ok` and then a reset.
8. **A slow reader is dropped like one that reads nothing.** A client that read 10 of its 500,000 piece lines each second was reset. NOTES.md speaks only of one that "reads nothing for a minute", but the server's library sees progress in steps of up to about 360 KB.

## 2027-01-07, at aa96b13
**No bug found.** This review looked where the one above didn't, again on the built server:
- 6,000 random blocks up to 260 cells wide and 330 deep, with winding bones within a cell of `min_volume` (up to 100), margins up to 100, ragged surfaces, cavities and extreme cell sizes, sent in uneven parts. Every line matched a new model, which doesn't check `open=`.
- README.md's figures for memory, on slices of 1024 to 4096 a side. It's 16 to 22 bytes a cell, or 41 to 47 with `map=1`. Near the limit, twelve scans in a row, scans of 300 slices and slices that pause partway all finished.
- Up to 300 busy scans at once, on one core and on four, and floods of empty scans. All finished, and 16 long scans shared one core evenly. Behind 300, a newcomer waited up to 46 seconds, which is the library's queue.
- An error behind 20,000 unread pieces, with the client still sending, or reading late or slowly. Every piece arrived, and then the error.
- Clients that leave or reset at random points, and scans that run out of memory. Their room always came back.
- IPv6, Ctrl-C, a second copy on the same port, and a server that's paused for 35 seconds in a scan.

### For the owner to decide
These add to the eight above. The worst is first. The small blocks have `bone=8..10 max_air=1`.
1. **One noisy cell in the air makes exposed bone look buried.** `width=1 height=1 min_volume=1 map=1` on `2 / 0 / 0 / 0 / 0 / 9` gets `depth=5` and `5:1`. README.md warns of this, but no reply shows that it has happened. Air under a real overhang counts as rock in the same way. Should specks of rock be ignored, or should air not count toward depth?
2. **The tip of a bone that goes on below the last slice can be a speck.** `width=3 height=1 map=3` on `4 4 4 / 4 4 4 / 9 9 9 / 9 9 9` gets the map `-`, and one more slice of bone makes that `2:1`. This could hurt if a block is scanned in parts. Should a region at the edge of the scan always be on the map?
3. **A scan can run out of memory at `end`, after every slice was accepted.** By README.md's figures, a 4096x4096 scan with `map=1` takes 720 MB. With `STET_MEMORY=950M`, one of almost plain rock took 100 slices, and was then reset with no map or `done`. With `1G` it finished. The log shows that it's stopped at three quarters of `STET_MEMORY`, which README.md doesn't say.
4. **The last slice's reply waits for the map, if `end` comes right behind it.** On 4096x4096 slices with `map=1 margin=100`, a piece that the last slice ended came after 1.6 seconds. It took 0.2 if `end` was sent later. In the scan of item 3, that piece and its `ok` never came, unless `end` was sent later. NOTES.md says only that the reply to `end` waits, and the review above saw no reply held back. I didn't count it as a bug, since the wait is short and the piece is still in the right reply.
5. **A slice of the wrong size can go wrong in two more ways** than item 3 above gives:
   - A text slice with a row too many can end a piece wrongly. `width=1 height=2 min_volume=1` on `4, 9 / 4, 4, 9` reported the piece, and only then came `error bad_command`. A text slice can't give `bytes`.
   - A missing raw slice can even end in `done`, though it takes unlucky data. With `width=6 height=1 format=u8 min_volume=1` and no `max_air`, four plain slices of 9s, of which the second was empty, got `done slices=3 bone_cells=13`. There were 18 bone cells.
