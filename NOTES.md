# Notes

## Open questions
The brief leaves these open. Each has the answer that the service gives today.

- **What is a line, and when is it continued?** The palette's first color is the background. Any other color on a finished neighbor's edge is a line, and the cell straight across must have that color too.
- **What if two lines of different colors reach the same corner cell?** No drawing could continue both, so either color is accepted there.
- **May one artist draw two neighboring panels?** No, since they would know more of a neighbor than its strip. So a mural needs at least two artists.
- **What is a shape?** Cells of one color, other than the background, that touch by a side or a corner.
- **In what unit is paint counted?** In cells, including the background's. The brief gives no size for a cell.
- **Who is in the collective?** Everyone with an account, and anyone who can reach the service may make one. An organizer may name any member as an artist, without an invitation.
- **Who unveils the wall?** Its organizer, once every panel is finished. Until then the organizer sees no more of the drawings than any artist.

## Rules that must always hold
1. Two panels that share an edge are never open for drawing at once.
2. Before the unveiling, I see nothing of a neighbor beyond the edge strip.
3. Paint counts by color add up to exactly the number of paintable cells.
4. A line that I draw to the edge is continued by the neighbor who draws after me.
5. We are never stuck: while a panel is unfinished, one is open, and some drawing of it will be accepted.
6. Nobody paints over a door or a window, or changes a panel that I have finished.
