# Notes

## Open questions
- Should a title or a color's name be refused if it's only invisible characters that aren't white space, such as U+200B? The rule names white space and control characters, so for now it's accepted.

## Rules that must always hold
1. Two panels that share an edge are never open for drawing at once.
2. Before the unveiling, I see nothing of a neighbor beyond the edge strip.
3. Paint counts by color add up to exactly the number of paintable cells.
4. A line that I draw to the edge is continued by the neighbor who draws after me, unless it meets a door or a window, or another line takes the corner.
5. We are never stuck: while a panel is unfinished, one is open, and some drawing of it will be accepted.
6. Nobody paints over a door or a window, or changes a panel that I have finished.
7. Every paintable cell is in exactly one panel, and the unveiled design is what we drew.
8. Only the organizer, or a stand-in once they're gone, hands over a mural's panel, sets its supplies or deletes it.
9. While a join code is set, nobody gets an account without it.
10. In a newly planned mural whose strips are deeper than 1, more than half of every panel's cells lie in no strip.
11. A mural that we've already begun goes on as it was planned, and keeps its shares.
12. Nobody runs short: each pot covers its artist's work, and each color's stock and cans add up to exactly its pots and what's left.
13. No cheaper mix of the listed cans would have been enough.
14. Before the unveiling, nothing about supplies or the order tells anyone anything about a drawing.
15. Once the wall is unveiled, its picture is the unveiled design, cell for cell.
16. In the wall's picture, every paintable cell is in exactly one rectangle, and no door or window is in any.
17. Nobody but the organizer can delete the finished panel of another member who still has an account.
18. A wall is only unveiled once it's finished, and by its organizer, a stand-in, or all the other artists who still have accounts. An unveiled mural stays unveiled.

## Other rules
- The collective is everyone with an account. An organizer may name any member as an artist, without an invitation.
- When `JOIN_CODE` is set, joining needs a `code` that matches it exactly. A missing or wrong one gets 403 `wrong_join_code`, whether or not the name is taken, though a body that can't be read gets 400 first. When it's unset, anyone may join, and a `code` is ignored.
- Wrong join codes aren't slowed down, so only a code that can't be guessed keeps strangers out.
- A `JOIN_CODE` of fewer than 16 characters, even an empty one, stops the server before it opens its data.
- The server never puts the join code in a reply, the log or the saved data. It doesn't look for the code in a name or a title that a member chooses.
- Logging in takes no code. Restarting with a new code ends the old one, and leaves members and their sessions as they were.
- A line is any color but the background on a finished neighbor's edge, and the cell straight across must have that color too. If two lines of different colors reach the same corner cell, either is accepted there.
- A later artist's line may end at a finished neighbor's edge.
- No artist has two neighboring panels, so a mural needs at least two artists.
- A shape is cells of one color, other than the background, that touch by a side or a corner.
- The unveiling counts paint in cells, including the background's.
- Until the unveiling, the organizer sees no more of the drawings than any artist.
- An artist's ask to unveil can't be taken back, and never expires. Only the reply to an ask shows who hasn't asked.
- An organizer may hand a panel to themselves, view its strips and hand it back, unless they have one of its neighbors.
- Every panel gets its artist when the mural is planned, and each artist gets at least one. The organizer needn't be an artist.
- A place in the grid that's all door or window gets no panel. A wall needs two panels that share an edge, and they count as sharing it even if a door covers it.
- A wave opens at most one panel for each artist, in reading order. The next is dealt when all of them are finished, and there's no deadline.
- A panel can't be seen, even by its artist, until its wave. A finished one also shows the strips of neighbors that finished later.
- Panels that meet only at a corner aren't neighbors, and see nothing of each other.
- A panel can't be handed to someone who has one of its neighbors, but it can to someone who already has one open. An artist who's left with no panel leaves the crew.
- Deleting an account takes the password, from ten minutes after logging in. That member's drawings stay, with null for their name, and their unfinished panels wait to be handed over.
- Once the organizer's account is gone, any of the crew may do what the organizer could. But a stand-in's delete gets 403 `others_work` while another member who still has an account has a finished panel, whether or not the wall is unveiled. A mural is deleted with the last account in its crew.
- A member's name can't have an @.
- A wall has up to 32 columns and 32 rows of panels, 262,144 cells and 100 openings, which may overlap. A panel's sides are 3 to 64 cells.
- In a new plan, a strip is 1 deep, as it is if the plan doesn't say, or at most an eighth of the panel's shorter side. Doors and windows don't count. A deeper one gets 400 `strip_too_deep`, unless the plan has another refusal, as one does whose strips are over 8 deep or would meet.
- A mural that was saved with deeper strips keeps them.
- A palette has 2 to 63 colors, each with its own letter, digit or dot. A title has up to 200 characters, and a color's name 60.
- In a new plan, a title or a color's name that's all white space, by Unicode's White_Space, or has a control character (U+0000 to U+001F, or U+007F to U+009F), gets 400 `bad_request` at that field. That comes after a body that can't be read, and before any other refusal. Other names are kept as they were sent, and saved murals keep theirs.
- A plan that's sent again with the same `idempotency-key` makes no second mural. Its reply shows the first as it is now, or is 404 if that has been deleted.
- A member organizes at most 100 murals at a time.
- Supplies may be sent before or after the unveiling, and replace any earlier ones whole. They're deleted with their mural.
- In supplies, all numbers are whole. `cell_mm` is 1 to 1,000, `coats` 0 to 5, `coverage` 2 to 20, `spare_percent` 0 to 50, `base_coats` 0 to 2 and `stock_ml` 0 to 1,000,000. `cans` has 1 to 5 different sizes, of 50 to 20,000 ml, at 1 to 10,000,000 cents. `colors` names a palette symbol once at most.
- Supplies by which the paintable cells would measure over 1,000 square meters get 400 `wall_too_large` at `cell_mm`, unless they have another bad value. An outsider's 404 and an artist's 403 come before any 400.
- Supplies are read back as they were sent, with the defaults filled in. A color's `coats`, `coverage` or `cans` that's null counts as left out.
- The order follows the latest supplies. It's 409 `not_unveiled` before the unveiling, and then 409 `no_supplies` without any, as reading missing supplies always is.
- Each artist paints the panels that they finished, base coats included, from their own pot of each color. A pot is worked out exactly for all their panels, and rounded up once, to a whole milliliter.
- Stock is used first, and the rest is the cheapest mix of that color's cans that holds enough. Ties go to the least paint, then the fewest cans, then the most of the largest size, of the next largest, and so on.
- An order lists every artist, even one with no pots. Each deleted account keeps its own entry, with a null name.
- Any order comes back in two seconds, and doesn't hold up other people's drawings.
- Any of the crew gets the wall's picture, at any stage and without supplies. Before the unveiling, it shows their own finished panels, and finished neighbors' strips beside the panels that have been dealt to them. So an organizer with no panel sees only gray.
- In the picture, a color is its `hex` as the plan wrote it, and a paintable cell with none to show is `#cccccc`. A sketch isn't shown, and a hidden cell looks like one that isn't drawn yet.
- The picture has a rectangle for each longest stretch of a row with the same fill, across panels, in reading order. Fills are compared as text, so a palette's `#cccccc` runs on into the gray, and its `#CCCCCC` doesn't.
- The largest wall's picture comes back in two seconds, and doesn't hold up other people's drawings.
