# Reviews

## 2027-01-08, at c7f84d3

**No bug found.** All of this was tried on the built server:
- 2,311 random murals, with doors, windows, deep strips, hand-overs and kills. Their strips, line refusals, designs, shapes, paint counts, orders (with ties) and 26,894 pictures all matched a model written apart from the code.
- README.md's first mural, and the mural in test/old_data.
- Odd titles, names, colors, rows, panel numbers, supplies, paging and join codes.
- Strangers, a deleted member's name taken again, repeated and reused idempotency keys, and drawings that race each other and a hand-over.
- Ten kills while four murals were being drawn, after which all 1,815 accepted drawings were there. The server won't start if its log, `state.0`, is cut in half or missing, or if another server has its data.
- Three walls of the largest size. Alone, each unveiling, order and picture took under 0.4 s.

The picture was read as XML, and not viewed, so "no seams" wasn't checked.

### For the owner to decide
README.md or NOTES.md allows each of these. I tried them, and they could hurt a user. The worst come first.

1. **One artist can delete everyone's work, once the organizer's account is gone.** di organized a wall for ann and bo, unveiled it and deleted her account. bo's `DELETE /murals/:id` got 204, and ann's picture was then 404, with no way back. A stand-in can also hand their panel to an outsider, who can then do the same. Should a stand-in be able to delete?
2. **An organizer who goes quiet leaves the wall hidden for good.** The artists of a finished wall get 403 `not_organizer` for as long as the organizer's account exists. There's no way to reset a lost password, or to pass on the role.
3. **A line that's drawn toward a finished neighbor just ends.** On a wall of two panels, ann drew only plaster. bo then drew `bbbbb` right up to her edge and got 204, and the line stops at the seam. SPEC.md says that "lines reaching an edge are continued", but that only holds for the earlier artist's.
4. **The picture hardly shows how the wall is coming along.** Until the unveiling, other people's finished panels are the same gray as undrawn ones, but for the strips, and an organizer with no panel sees only gray. This is NOTES.md's open question.
5. **A strip can show a whole drawing.** With panels of 5 by 3 and a window over the first four columns, bo's strip had every cell that ann had painted. The plan gave no warning.
6. **The organizer can look at strips without being an artist.** olga handed bo's open panel to herself, saw the edge of ann's drawing, and handed it back. The mural shows no trace of it.
7. **The two seconds don't hold for a crowd.** Twelve of the slowest orders at once took up to 1.0 s on four cores and 3.8 s on one. Forty took 3.2 s and 10.8 s. Forty of the largest pictures took 2.5 s and 6.7 s, and on four cores the server grew to 1.1 GB. Every reply was 200, and drawings stayed under 40 ms.
8. **Guessing the join code isn't slowed down.** 3,000 wrong codes were answered in about a second, so 16 characters that make a guessable phrase aren't safe.
