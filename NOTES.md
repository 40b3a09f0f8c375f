# Notes

## Rules that must always hold
1. Two panels that share an edge are never open for drawing at once.
2. Before the unveiling, I see nothing of a neighbor beyond the edge strip, and nothing about supplies or the order tells anyone anything about a drawing.
3. Paint counts by color add up to exactly the number of paintable cells.
4. A line that I draw to the edge is continued by the neighbor who draws after me, unless it meets a door or a window, or another line takes the corner.
5. We are never stuck: while a panel is unfinished, one is open, and some drawing of it will be accepted.
6. Nobody paints over a door or a window, or changes a panel that I have finished.
7. Every paintable cell is in exactly one panel, and the unveiled design is what we drew.
8. Only the organizer, or a stand-in once they're gone, hands over a mural's panel, sets its supplies or deletes it. Nobody but the organizer can delete the finished panel of another member who still has an account.
9. A wall is only unveiled once it's finished, and by its organizer, a stand-in, or all the other artists who still have accounts. An unveiled mural stays unveiled.
10. While a join code is set, nobody gets an account without it.
11. In a newly planned mural whose strips are deeper than 1, more than half of every panel's cells lie in no strip.
12. A mural that we've already begun goes on as it was planned, with its names, its strips and its shares.
13. Nobody runs short: each pot covers its artist's work, and each color's stock and cans add up to exactly its pots and what's left.
14. No cheaper mix of the listed cans would have been enough.
15. In the wall's picture, every paintable cell is in exactly one rectangle, and no door or window is in any. Once the wall is unveiled, its picture is the unveiled design, cell for cell.

## Other rules
These are the ones that neither SPEC.md nor README.md gives.

### Members
- A missing or wrong join code gets 403 `wrong_join_code`, whether or not the name is taken, though a body that can't be read gets 400 first. Wrong codes aren't slowed down. With no `JOIN_CODE`, a `code` is ignored.
- A `JOIN_CODE` that's too short, even an empty one, stops the server before it opens its data. The server never puts the code in a reply, the log or the saved data, but doesn't look for it in a name or a title that a member chooses.
- A member's name can't have an @.
- Deleting an account takes the password, from ten minutes after logging in. That member's drawings and their entry in an order stay, with null for their name, and their unfinished panels wait to be handed over. A mural is deleted with the last account in its crew.

### Plans
- An organizer may name any members as artists, without an invitation, and needn't be one. A mural needs at least two artists, a panel for each, and two panels that share an edge, even if a door covers it.
- A wall has up to 32 columns and 32 rows of panels, 262,144 cells and 100 openings, which may overlap. A panel's sides are 3 to 64 cells. A strip is 1 deep if the plan doesn't say.
- A palette has 2 to 63 colors, each with its own letter, digit or dot.
- A title has up to 200 characters, and a color's name 60. One that's all white space, by Unicode's White_Space, or has a control character (U+0000 to U+001F, or U+007F to U+009F) gets 400 `bad_request` at its field. Any other is kept as it was sent, even one of only invisible characters, such as U+200B.
- A member organizes at most 100 murals at a time, and the next gets 409 `conflict`.
- A plan is refused for the first of these: a body that can't be read or is outside its limits (as with strips that are over 8 deep or would meet), its title, its colors' names, its artists and their panels, a 101st mural, and last `strip_too_deep`.
- A plan that's sent again with the same `idempotency-key` makes no second mural. Its reply shows the first as it is now, or is 404 if that has been deleted.

### Drawing and unveiling
- A wave opens at most one panel for each artist, in reading order, and has no deadline.
- A panel can't be seen, even by its artist, until its wave. A finished one also shows the strips of neighbors that finished later. Panels that meet only at a corner aren't neighbors.
- If two lines of different colors reach the same corner cell, either is accepted there.
- A panel can't be handed to someone who has one of its neighbors, but it can to someone who already has one open. An artist who's left with no panel leaves the crew.
- The organizer sees no more of the drawings than any artist, but may hand a panel to themselves, view its strips and hand it back.
- An artist's ask to unveil can't be taken back, and never expires. Only the reply to an ask shows who hasn't asked.
- The picture's rectangles run across panels, and come in reading order. A `hex` is used as the plan wrote it, and fills are compared as text, so a palette's `#cccccc` runs on into the gray, and its `#CCCCCC` doesn't.

### Supplies and the order
- In supplies, all numbers are whole. `cell_mm` is 1 to 1,000, `coats` 0 to 5, `coverage` 2 to 20, `spare_percent` 0 to 50, `base_coats` 0 to 2 and `stock_ml` 0 to 1,000,000. `cans` has 1 to 5 different sizes, of 50 to 20,000 ml, at 1 to 10,000,000 cents. `colors` names a palette symbol once at most.
- Supplies by which the paintable cells would measure over 1,000 square meters get 400 `wall_too_large` at `cell_mm`, unless they have another bad value. An outsider's 404 and an artist's 403 come before any 400.
- Supplies are read back as they were sent, with the defaults filled in. A color's `coats`, `coverage` or `cans` that's null counts as left out.
- The order is 409 `not_unveiled` before the unveiling, and then 409 `no_supplies` without any, as reading missing supplies always is.
- A pot is worked out exactly for all of its artist's panels, base coats included, and only then rounded up. An artist with no pots is still listed.
- Among the cheapest mixes of cans, ties go to the least paint, then the fewest cans, then the most of the largest size, of the next largest, and so on.

### Speed
- Any order, and the largest wall's picture, comes back in two seconds, and doesn't hold up other people's drawings.
