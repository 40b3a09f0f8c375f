# Notes

## Open questions
The brief leaves these open. Each has the answer that the service gives today.

- **What is a line, and when is it continued?** The palette's first color is the background. Any other color on a finished neighbor's edge is a line, and the cell straight across must have that color too.
- **May a line end at a neighbor that's already finished?** Yes. If Ann finishes a blank panel, Bo may draw a line up to her edge, and the unveiled wall has it stop there. So only the earlier artist's lines are checked. The alternative is to refuse Bo's drawing, which would leave him no choice in the cells along that edge.
- **What if two lines of different colors reach the same corner cell?** No drawing could continue both, so either color is accepted there.
- **May one artist draw two neighboring panels?** No, since they would know more of a neighbor than its strip. So a mural needs at least two artists.
- **What is a shape?** Cells of one color, other than the background, that touch by a side or a corner.
- **In what unit is paint counted?** In cells, including the background's. The brief gives no size for a cell.
- **Who is in the collective?** Everyone with an account, and anyone who can reach the service may make one. An organizer may name any member as an artist, without an invitation. The limit on murals is for each account, so a stranger with many accounts can fill the memory, at about 10 MB for each, and then nobody can save a drawing. The alternative is to need an invitation to join. Until then, run it where only the collective can reach it.
- **Who unveils the wall?** Its organizer, once every panel is finished. Until then the organizer sees no more of the drawings than any artist.
- **May the organizer look at strips by borrowing panels?** Yes. They can hand an open panel to themselves, view it and hand it back, unless they have one of its neighbors. Panel by panel, that shows them strips all over the wall, though never a cell beyond one. Refusing a hand-over to oneself wouldn't stop an organizer with a second account.
- **How thin must a strip be?** The organizer chooses, as long as strips from opposite sides leave a panel's middle hidden. That can be very little: with panels of 17 by 17 and strips 8 deep, an artist who has all four neighbors sees 288 of a panel's 289 cells. If a window covers the middle, they see the whole drawing. The alternative is to refuse a plan whose strips show more than some share of a panel's paint, which would also refuse a sliver of a panel beside a door.

## Rules that must always hold
1. Two panels that share an edge are never open for drawing at once.
2. Before the unveiling, I see nothing of a neighbor beyond the edge strip.
3. Paint counts by color add up to exactly the number of paintable cells.
4. A line that I draw to the edge is continued by the neighbor who draws after me, unless it meets a door or a window, or another line takes the corner.
5. We are never stuck: while a panel is unfinished, one is open, and some drawing of it will be accepted.
6. Nobody paints over a door or a window, or changes a panel that I have finished.
7. Every paintable cell is in exactly one panel, and the unveiled design is what we drew.
8. Only the organizer, or a stand-in once they're gone, unveils a mural, hands over a panel or deletes it. An unveiled mural stays unveiled.

## Other rules
- Every panel gets its artist when the mural is planned, and each artist gets at least one. The organizer needn't be an artist.
- A place in the grid that's all door or window gets no panel. A wall needs two panels that share an edge, and they count as sharing it even if a door covers it.
- A wave opens at most one panel for each artist, in reading order. The next is dealt when all of them are finished, and there's no deadline.
- A panel can't be seen, even by its artist, until its wave. A finished one also shows the strips of neighbors that finished later.
- Panels that meet only at a corner aren't neighbors, and see nothing of each other.
- A panel can't be handed to someone who has one of its neighbors, but it can to someone who already has one open. An artist who's left with no panel leaves the crew.
- Deleting an account takes the password, from ten minutes after logging in. That member's drawings stay, with null for their name, and their unfinished panels wait to be handed over.
- Once the organizer's account is gone, any of the crew may do what the organizer could. A mural is deleted with the last account in its crew.
- A member's name can't have an @.
- A wall has up to 32 columns and 32 rows of panels, 262,144 cells and 100 openings, which may overlap. A panel's sides are 3 to 64 cells, and a strip is 1 to 8 deep, or 1 if the plan doesn't say.
- A palette has 2 to 63 colors, each with its own letter, digit or dot. A title has up to 200 characters, and a color's name 60.
- A plan that's sent again with the same `idempotency-key` makes no second mural. Its reply shows the first as it is now, or is 404 if that has been deleted.
- A member organizes at most 100 murals at a time.
