# Reviews

## 2027-01-08, at c7f84d3

**No bug found.** All of this was tried on the built server:
- 2,311 random murals, with doors, windows, deep strips, hand-overs and kills. Their strips, line refusals, designs, shapes, paint counts, orders (with ties) and 26,894 pictures all matched a model written apart from the code.
- README.md's first mural, and the mural in test/old_data.
- Odd titles, names, colors, rows, panel numbers, supplies, paging and join codes.
- Strangers, a deleted member's name taken again, repeated and reused idempotency keys, and drawings that race each other and a hand-over.
- Ten kills while four murals were being drawn, after which all 1,815 accepted drawings were there. The server won't start if its log, `state.0`, is cut in half or missing, or if another server has its data.
- Three walls of the largest size. Alone, each unveiling, order and picture took under 0.4 s.

The picture was read as XML, and not viewed, so "no seams" wasn't checked.

### For the owner to decide
README.md or NOTES.md allows each of these. I tried them, and they could hurt a user. The worst come first.

1. **One artist can delete everyone's work, once the organizer's account is gone.** di organized a wall for ann and bo, unveiled it and deleted her account. bo's `DELETE /murals/:id` got 204, and ann's picture was then 404, with no way back. A stand-in can also hand their panel to an outsider, who can then do the same. Should a stand-in be able to delete?
2. **An organizer who goes quiet leaves the wall hidden for good.** The artists of a finished wall get 403 `not_organizer` for as long as the organizer's account exists. There's no way to reset a lost password, or to pass on the role.
3. **A line that's drawn toward a finished neighbor just ends.** On a wall of two panels, ann drew only plaster. bo then drew `bbbbb` right up to her edge and got 204, and the line stops at the seam. SPEC.md says that "lines reaching an edge are continued", but that only holds for the earlier artist's.
4. **The picture hardly shows how the wall is coming along.** Until the unveiling, other people's finished panels are the same gray as undrawn ones, but for the strips, and an organizer with no panel sees only gray. This is NOTES.md's open question.
5. **A strip can show a whole drawing.** With panels of 5 by 3 and a window over the first four columns, bo's strip had every cell that ann had painted. The plan gave no warning.
6. **The organizer can look at strips without being an artist.** olga handed bo's open panel to herself, saw the edge of ann's drawing, and handed it back. The mural shows no trace of it.
7. **The two seconds don't hold for a crowd.** Twelve of the slowest orders at once took up to 1.0 s on four cores and 3.8 s on one. Forty took 3.2 s and 10.8 s. Forty of the largest pictures took 2.5 s and 6.7 s, and on four cores the server grew to 1.1 GB. Every reply was 200, and drawings stayed under 40 ms.
8. **Guessing the join code isn't slowed down.** 3,000 wrong codes were answered in about a second, so 16 characters that make a guessable phrase aren't safe.

## 2027-01-08, at a83af2d

A second review, of what the first didn't try. **One small bug found.**

### Bug: doors and windows make the shares of panels uneven
**Input.** ann plans this with any palette. It's a row of nine places, three of which are windows:

    {"title": "Piers", "artists": ["ann", "bo"], "palette": [...],
     "wall": {"columns": 9, "rows": 1, "panel_width": 5, "panel_height": 3, "openings": [
       {"x": 15, "y": 0, "width": 5, "height": 3}, {"x": 25, "y": 0, "width": 5, "height": 3},
       {"x": 35, "y": 0, "width": 5, "height": 3}]}}

**The right answer** is three panels each. README.md lists "sharing panels evenly" among what's tested, with no exception, and SPEC.md says that the service works around doors and windows. The last three panels have no neighbors, so no rule keeps them from bo.

**The program** replied 201, and gave ann five panels and bo one. Other walls do the same:
- The same pattern over 31 places gave ann 16 and bo 1.
- Seven places in a row, with a door over the middle one, gave 4 and 2, where 3 and 3 would do. The two can't even that out themselves, since every hand-over between them got 409 `has_neighbor`.
- Three artists on 3 columns and 5 rows, with windows over the places (1, 0) and (2, 4), got 4, 3 and 6, where 4, 4 and 5 would do.

Walls with no openings were always shared to within one panel, for up to 16 columns, 12 rows and 12 artists.

### What else was tried
All of it was on the built server, and none of it showed a bug.
- **Viewing the picture,** before and after the unveiling, with librsvg. It has no seams: at uneven scales, and for the largest wall, no pixel was blended. Without `crispEdges`, 28,740 were. No browser or printer was at hand.
- **The largest input.** Walls of 1,024 panels, 63 colors and 100 openings, a member with 100 of those, and restarts, which took under 0.4 s. Orders, unveilings and pictures took about 0.4 s at most while others polled, even on one core. A 15 MB picture arrived whole over two minutes, at 1 Mbit/s.
- **Races.** Deleting a mural during its last drawing, unveiling, supplies and order. Deleting accounts during a hand-over or a plan. 160 plans at once made exactly 100 murals, and paging while deleting skipped none.
- **Clearing up.** Five kills just after the last account of 100 murals was deleted. All of those went in the end, and the murals that still had an artist stayed.
- **The data.** A log that can't grow gets 507, and recovers. A folder that's removed, moved or replaced while in use gets 503. A link to the folder works. Each file was also removed, emptied, cut and changed, which lost nothing but for gap 1 below.
- **Timing.** Over 3,000 requests each, a panel and a picture took the same time, to about 1%, whether the hidden cells were plain or random.
- Names in other scripts and Unicode forms, odd passwords and JSON, and guessing a password, which is slowed down.

### For the owner to decide
These are in addition to the first review's eight. The worst come first.

1. **Damaged or missing data can go unnoticed.** The first review found that a log that's cut in half stops the server. That only holds after a clean stop. After a kill, it started with 662 of 700 accepted drawings, and logged only that it had removed some incomplete lines. If the data folder is missing, it logs a warning and starts empty. Both are the library's ways, but README.md doesn't mention backups, or `DATA_THERE=1`, which that warning recommends.
2. **Nobody can turn down a mural or leave one.** One member named another as an artist in 100 murals, which then came before the real one in her list. She got 403 for deleting one, and for handing on her panel.
3. **Names can look the same.** With `ann` taken, `аnn` with a Cyrillic first letter could join, and so could `Mary  Ann` with two spaces beside `Mary Ann`. Plans and hand-overs go by name alone, so a copied name can give a panel to the wrong member.
4. **If one of two artists leaves, the other can't finish alone.** Taking over the neighboring panel gets 409 `has_neighbor`, so the wall stays hidden until a third member is found.
