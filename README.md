# The Hidden Mural

An HTTP service where painters design a wall together without seeing the whole. It deals out panels in waves, shows each artist only a thin strip of their finished neighbors, and checks that lines are continued. At the unveiling it returns the joined design, the shapes that span several artists and the paint needed, which it can turn into an order of cans. It also draws the wall as a picture, to follow its progress and then to paint from.

## Running it

    stet build
    tmp/main

It listens on `HOST` and `PORT` (127.0.0.1:8080), and keeps its data in the folder `DATA` (data/). When it's deployed, set `HOSTS` to the names that it answers to.

**When you deploy it, set `JOIN_CODE`** to a code of at least 16 characters that can't be guessed, and pass it around the collective. Without one, anyone who can reach the service may join, and fill its memory with many accounts. Those who know the code are trusted not to make accounts in bulk. To end a code, restart with a new one, which leaves members and their sessions as they were.

## Keeping the data safe

**The service can't always tell that saved work is missing.** What it has accepted survives a crash or a kill, but only while its files are intact:
- If the data folder is missing or empty, it logs a warning and starts with no members and no murals.
- If its log in that folder is cut short after a kill or a crash, it may take that for an unfinished write. It then starts without the last changes, accepted drawings among them, and only logs that it removed incomplete lines. No setting detects this, and only a backup brings the work back.

**Set `DATA_THERE=1` on every start but the very first,** which creates the data. The service then refuses to start if the data isn't there, as when `DATA` is mistyped or a disk isn't mounted.

Run the commands below in the folder that you start the service from, with the same `DATA`. **Stop the service first,** with Ctrl-C or SIGTERM, and wait until it has exited. Afterward, start it with `DATA_THERE=1 tmp/main`.

### Backing up

This saves the data as a file in backups/, named for the time. It fails if there's no data.

```sh
(
  set -e
  umask 077
  data=${DATA:-data}
  ls "$data/state.0" >/dev/null
  mkdir -p backups
  tar -czf backups/unfinished -C "$data" .
  sync
  mv backups/unfinished "backups/$(date -u +%Y%m%dT%H%M%SZ).tar.gz"
)
```

Copy the file to another machine, and keep the older ones too, in case work went missing before this one. Keep them private, since they hold the hidden drawings and the members' password hashes.

### Restoring

This restores the newest file in backups/. For an older one, set `backup` to its path. Any data that's still there is moved to a new folder in backups/.

```sh
(
  set -e
  umask 077
  data=${DATA:-data}
  backup=$(ls backups/*.tar.gz | tail -n 1)
  tar -tzf "$backup" >/dev/null
  replaced=$(mktemp -d backups/replaced.XXXXXX)
  for file in "$data"/state.*; do if [ -e "$file" ]; then mv "$file" "$replaced"; fi; done
  mkdir -p "$data"
  tar -xzf "$backup" -C "$data"
  sync
)
```

Everything goes back to how it was at the backup. Later work is lost, and accounts, sessions and murals that were deleted since then come back.

## A first mural

```sh
api=127.0.0.1:8080
field() { sed -E "s/.*\"$1\":\"([^\"]+)\".*/\1/"; }
join() { curl -s $api/join --json "{\"name\":\"$1\",\"password\":\"a long password\"}" | field token; }
ann="Authorization: Bearer $(join ann)"
bo="Authorization: Bearer $(join bo)"

# Ann plans a wall of two panels, with a door in the second.
mural=$api/murals/$(curl -s $api/murals -H "$ann" --json '{
  "title": "River", "artists": ["ann", "bo"],
  "wall": {"columns": 2, "rows": 1, "panel_width": 5, "panel_height": 3, "strip_depth": 1,
           "openings": [{"x": 8, "y": 1, "width": 1, "height": 2}]},
  "palette": [{"symbol": ".", "name": "plaster", "hex": "#f4efe6"},
              {"symbol": "b", "name": "blue", "hex": "#00798c"}]}' | field id)

curl -s -X PUT $mural/panels/0 -H "$ann" --json '{"rows": [".....", "..bbb", "bb..."]}'

# Bo is shown one column of Ann's panel, and the sketch [".....", "b..#.", "...#."].
curl -s $mural/panels/1 -H "$bo"
curl -s -X PUT $mural/panels/1 -H "$bo" --json '{"rows": ["..bbb", "bb.#.", "...#."]}'

# One shape of 10 cells crosses the wall, which needs 18 cells of plaster and 10 of blue.
curl -s -X POST $mural/unveiling -H "$ann"

# Bo saves the wall's picture, to open in a browser or to print.
curl -s $mural/picture -H "$bo" -o river.svg

# Ann says that a cell is half a meter wide, and what the shop sells.
curl -s -X PUT $mural/supplies -H "$ann" --json '{
  "cell_mm": 500, "coats": 2, "coverage": 8, "spare_percent": 10,
  "cans": [{"ml": 250, "price": 600}, {"ml": 750, "price": 1400}, {"ml": 2500, "price": 3500}]}'

# They buy a 750 and two 250s of plaster, and a 750 of blue, for 4000 cents.
# Ann's pots hold 688 ml of plaster and 344 of blue, and Bo's hold 550 and 344.
curl -s $mural/order -H "$bo"
```

A drawing has a text for each row, with a palette symbol for each cell, or `#` for a door or a window. The palette's first color is the background. Any other color on a finished neighbor's edge is a line, and the cell straight across must continue it. Panels are numbered from 0 in reading order, and `x` and `y` count cells from 0 at the wall's top left.

The next wave is dealt when all of the open panels are finished. A later artist's line may end at a finished neighbor's edge. A shape is cells of one color, other than the background, that touch by a side or a corner. The unveiling counts paint in cells, including the background's.

A strip may be 1 deep, or at most an eighth of the panel's shorter side, so one that's deeper than 1 leaves more than half of the panel's cells hidden. Doors and windows don't count in this. So a very small panel, or one whose middle is a window, may have most or all of its paint in its strips. A mural that was saved with deeper strips keeps them.

## Shares of panels

Every panel gets its artist when the mural is planned, and no artist has two panels that share an edge. Shares count panels, however much of one is a door or a window. On a wall with no openings, they're within one panel of each other. Places that are all door or window get no panel, and can leave the shares further apart:
- **Two artists'** shares are as close as they can be. But the two have to alternate wherever panels touch, so a wall of 3 by 3 with windows at its corners can only be shared as 4 and 1.
- **With three or more,** no two could bring their shares closer by trading between themselves. So nobody has at least two panels more than another who could be handed one of theirs. That's nearly always within one panel, but it can miss a better way that takes three artists to change at once, and so give 4, 3 and 2 where 3 each would do.

Shares aren't evened out again after a hand-over, and a mural that was planned before these rules keeps its own.

## The unveiling

Once every panel is finished, the organizer or a stand-in unveils the wall alone, with `POST /murals/:id/unveiling`. If the organizer has gone quiet, the artists can do it together. The same request from an artist counts as asking, and gets 202 with those who haven't asked yet, in the order of their lowest panels:

    {"waiting_for": ["ann", "cy"]}

The organizer and deleted accounts aren't waited for. A request that leaves nobody to wait for unveils the wall and gets 200, as do later ones from any of the crew. Asks are saved, and asking twice counts once. Deleting an account unveils nothing, so if the last one who was waited for leaves, someone has to ask again. On an unfinished wall, an artist's request gets 403 `not_organizer`, and doesn't count.

## The wall's picture

The picture is an SVG with a unit for each cell, and a `rect` for each longest stretch of a row that has one `fill`. A color is its palette `hex`, a paintable cell with none to show is gray (`#cccccc`), and doors and windows are left empty.

Once the wall is unveiled, all of the crew get the whole design. **Until then, a picture only has what its caller may already see:** their own finished panels, and the strips of finished neighbors beside the panels that they've been dealt. Everything else is gray, whether or not it has been drawn, so an organizer with no panel sees only gray. `GET /murals/:id` says which panels are finished.

## Supplies and the order

| Supplies have | Which is |
|-|-|
| `cell_mm` | A square cell's side |
| `coats` | How many times each cell of the design is painted |
| `coverage` | The square meters that a liter covers once |
| `cans` | The sizes on sale, each with its `ml` and its `price` in cents |
| `spare_percent` | How much extra goes in each pot, by default 0 |
| `base_coats` | Coats of the background over every paintable cell, in addition to the design, by default 0 |
| `colors` | Any colors that differ. Each has a `symbol`, and may have its own `coats`, `coverage` or `cans`, and the `stock_ml` that's already owned |

Each artist paints the panels that they finished, from their own pot of each color, which is rounded up to a whole milliliter. Stock is used first, and the rest is bought as the cheapest mix of cans that holds enough. The order has:
- `colors`: the whole palette, each with its `symbol`, `name`, `hex`, `cells`, `needed_ml`, `stock_ml`, the `cans` to buy by `ml` and `count`, their `price`, and the `left_ml` once the pots are filled.
- `total_price`.
- `artists`: in the order of their lowest panels, each with their `name`, `panels` and `pots`. A pot has a `symbol` and its `ml`, and empty ones are left out.

## Routes

A mural's *crew* is its organizer and its artists. Anyone else gets 404 for it. Once the organizer's account is gone, any artist may *stand in* for them.

| Route | Who | What it does |
|-|-|-|
| `POST /join` | anyone with the code | Takes a `name`, a `password` and, if `JOIN_CODE` is set, the `code`. Returns a `token` |
| `POST /login` | anyone | Takes a `name` and a `password`, and returns a `token` |
| `POST /logout`, `DELETE /me` | a member | Ends the session, or deletes the account |
| `POST /murals` | a member | Plans a mural, and deals its first wave |
| `GET /murals?limit=&from=` | a member | Lists their murals and their open panels. Pass a page's `next` as `from` |
| `GET /murals/:id` | the crew | The plan, the wave, and each panel's artist and status: `waiting`, `open` or `finished` |
| `DELETE /murals/:id` | the organizer | Deletes the mural, its drawings and its supplies. A stand-in gets 403 `others_work` while another member who still has an account has a finished panel |
| `GET /murals/:id/panels/:number` | its artist | Their drawing or a sketch to start from, and the `strips` around it |
| `PUT /murals/:id/panels/:number` | its artist | Takes the drawing's `rows`, and finishes the panel for good |
| `PUT /murals/:id/panels/:number/artist` | the organizer | Hands an unfinished panel to the member with this `name` |
| `POST /murals/:id/unveiling` | the organizer, or the artists together | Unveils a finished wall, and returns its `rows`, `shapes` and `paint`. A shape is traced as `runs` of cells. An artist who has to wait for others gets 202 |
| `GET /murals/:id/unveiling` | the crew | The same reply, once it's unveiled |
| `GET /murals/:id/picture` | the crew | As much of the wall as they may see, as `image/svg+xml` |
| `PUT /murals/:id/supplies` | the organizer | Takes the supplies, before or after the unveiling, in place of any earlier ones |
| `GET /murals/:id/supplies` | the crew | The latest supplies |
| `GET /murals/:id/order` | the crew | The paint order, once the mural is unveiled and has supplies |
| `GET /healthz` | anyone | Says that the server is up |

A refusal has an `error` code, a `message`, and often the `field` at fault, such as `rows[1][0]` for one cell. src/refusal.stet lists the service's own codes, and NOTES.md has the limits.

## How it's checked

The proofs trust the library's sign-in and store, and they share these gaps, which are only tested:
- That the code doesn't panic, except where that's said below.
- That a route hands the proved code the mural, panel and rows that were sent, and sends its answer back unchanged.
- Which error a refused request gets.
- The small functions that say which cells a rectangle or a picture has, and which are paintable. The claims and the code both use them.

**Proved of the saved data, for every route and job** (src/mural.stet, src/state.stet and src/rules.stet):
- Two panels that share an edge are never open at once, and never have the same artist.
- Until every panel is finished, one is open, and the mural isn't unveiled. Once it's unveiled, it stays so.
- Every paintable cell is in exactly one panel. A panel has a drawing exactly when it's finished, with a palette color in each paintable cell and none on a door or a window. The proofs below rely on both of these, and neither is checked again when the data is loaded.
- A plan, the places of its panels and a finished panel never change. A drawing is saved once, by its panel's artist, and is only deleted with its mural.
- In a new mural whose strips are deeper than 1, more than half of each panel's cells, counting doors and windows, lie in no strip (src/hiding.stet). That the limit is exactly an eighth, and that other refusals come first, is only tested.
- A new mural's title and colors' names aren't all white space, and have no control character. Which characters those are is only tested, on every one.
- Only the organizer hands over a mural's panels, sets its supplies or deletes it. Once their account is gone, only its artists can. The server itself only deletes a mural when the whole crew's accounts are gone. That the organizer and their stand-ins are let through is only tested.
- A wall is only unveiled by its organizer, by a stand-in, or by an artist once all the others who have accounts have asked, leaving out the organizer. Nobody asks for someone else or before the wall is finished, and no ask is lost.
- Nobody but the organizer deletes the finished panel of another member who still has an account.
- Supplies are only saved for a mural that exists, and are deleted exactly when it is.
- Clearing up after a deleted account removes fewer than ten murals in one change, since other writers wait for it. That they all go in the end is only tested.

**Proved of joining** (src/admission.stet and src/accounts.stet):
- While the server has a join code, `POST /join` only makes an account for a request with exactly that code. The compiler keeps other code from calling the library's ways to make one, or from reading the code's text.
- The rest is only tested: reading `JOIN_CODE` and the request's `code`, letting in those who have the code, and keeping it out of replies, the log and the saved data.

**Proved of drawing and unveiling,** whatever a mural's strip depth:
- No reply or refusal depends on a cell that the caller may not see (src/privacy.stet). This covers viewing a panel, sending a drawing, the unveiling, the order and the picture, and the compiler keeps the other routes from asking for a drawing. That no write copies a drawing's colors to somewhere else is only tested. Nothing checks whether a reply's timing gives anything away.
- Before the unveiling, a caller may see only their own drawings, and the strips beside the open or finished panels that are theirs at that moment. So an organizer can see an open panel's strips by handing it to themselves.
- An artist is shown the whole strip of every finished neighbor, in its true colors. The `side` that a strip is labeled with is only tested.
- An open panel's drawing passes its checks exactly when it's the panel's size, has a palette symbol in each paintable cell and `#` in the rest, and continues its finished neighbors' lines.
- So a line that's drawn to the edge of an unfinished neighbor goes on, unless it meets a door or a window, or another line takes the corner. A line that's drawn to the edge of a finished neighbor isn't checked, and may end there.
- The sketch that an open panel's artist is shown is accepted if they send it back, and an unveiled wall is sent to all of its crew (src/progress.stet).
- An artist's request to unveil a finished wall either unveils it, or is saved while another artist who has an account, and isn't the organizer, has yet to ask (src/progress.stet). The names in `waiting_for` and their order are only tested, as is that deleting an account unveils nothing.
- Each cell of the unveiled design has the symbol that its artist sent. Joining the drawings never panics, so none is found missing.
- Each color's count in the unveiling is its number of cells in the design, and the counts add up to the number of paintable cells.

**Proved of the wall's picture** (src/svg.stet and src/picture_routes.stet):
- All of the crew get it, at any stage, and nobody else does.
- Every paintable cell is in exactly one rectangle, and no door or window is in any. The rectangles are in reading order, and two that touch in a row have different fills.
- A cell that has been drawn and that the caller may see has its color's `hex`, and every other paintable cell is gray. Once the wall is unveiled, the picture is the unveiled design, cell for cell.
- These are about the wall's size and the list of rectangles. Writing those out as SVG and sending it are only tested. That no seams show rests on the viewer's honoring `shape-rendering="crispEdges"`.

**Proved of the order** (src/pots.stet, src/cans.stet, src/order.stet and src/order_routes.stet):
- All of the crew get it once the mural is unveiled and has supplies. Nobody gets it before then, and outsiders never do.
- Every artist has an entry with exactly their panels. Each of its pots holds enough for those panels, with their coats, base coats and spare, and a milliliter less wouldn't do. The entries' names and order are only tested. So is that there's no extra entry, whose paint would be bought too.
- Each color's `needed_ml` is the sum of its pots. Its stock and its cans add up to exactly that and its `left_ml`, which is never negative.
- A color's cans are among those listed for it, its `price` is what they cost, and no cheaper mix of the listed cans would have been enough. The total is the sum of the prices. Which mix wins a tie is only tested.
- All of this goes by the saved supplies. Checking their limits, saving them as they were sent, and looking up a color's own `coats`, `coverage`, `cans` and stock are only tested.

**Only checked as it runs:** a mural has no more drawings than finished panels, and a member organizes at most 100 murals.

**Only tested:**
- Tracing shapes, against a slow model that compares all of each shape, on random walls with panels left out.
- Ties between mixes of cans, against a slow model that ranks every mix.
- That the slowest order takes under two seconds (test/large_order.stet). It takes about 0.3 s alone, and longer if many share a core. That drawings don't wait for it was only measured by hand.
- That the largest walls' pictures take under two seconds (test/large_picture.stet and test/largest_wall_outlasts_a_kill.stet). The slowest takes about 0.1 s. That drawings don't wait for it was only measured by hand.
- How even the shares are, against a slow model that tries every way for two artists to share their panels, on every wall of twelve places and on larger random ones.
- Finding an artist for every panel, and opening one panel for each artist in a wave.
- Who may read a mural's plan, progress and supplies, and that no route mixes two crews' murals.
- That no route at all tells what's beyond a strip, by playing a scene in two worlds. The scenes have strips 1 and 2 deep, a corner, hand-overs, a stand-in and a finished wall.
- That a repeated plan makes one mural, and that the responses stored for idempotency keys are small and keep nothing of a mural but its id.
- That data saved before the limit on strips still opens, and its mural can be pictured and finished, and its paint ordered (test/old_deep_strips_still_work.stet). So does a mural with a blank title and uneven shares, which keeps both (test/old_names_and_shares_are_kept.stet).
- That the commands above back up and restore a mural, and that `DATA_THERE=1` stops a start without data. test/backup.stet runs them as they're written here.
- Requests that race, and surviving crashes and disk faults. test/largest_wall_outlasts_a_kill.stet paints the largest wall on the built server.
