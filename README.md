# The Hidden Mural

The Hidden Mural is an HTTP service where painters design a wall together without seeing the whole. Each artist draws a panel, and is shown only a thin strip of the finished panels beside it. The service deals out the panels in waves, works around doors and windows, and checks that lines are continued. At the unveiling, it returns the joined design, the shapes that span several artists and the paint needed. It also draws the wall as a picture to paint from, and works out which cans to buy.

## A first mural

Build the service and start it. It listens on 127.0.0.1:8080, and keeps its data in data/.

    stet build
    tmp/main

Then run this in another terminal. It takes Ann and Bo from a plan to a paint order.

```sh
api=127.0.0.1:8080
field() { sed -E "s/.*\"$1\":\"([^\"]+)\".*/\1/"; }
join() { curl -s $api/join --json "{\"name\":\"$1\",\"password\":\"a long password\"}" | field token; }
ann="Authorization: Bearer $(join ann)"
bo="Authorization: Bearer $(join bo)"

# Ann plans a wall of two panels, with a door in the second.
mural=$api/murals/$(curl -s $api/murals -H "$ann" --json '{
  "title": "River", "artists": ["ann", "bo"],
  "wall": {"columns": 2, "rows": 1, "panel_width": 5, "panel_height": 3, "strip_depth": 1,
           "openings": [{"x": 8, "y": 1, "width": 1, "height": 2}]},
  "palette": [{"symbol": ".", "name": "plaster", "hex": "#f4efe6"},
              {"symbol": "b", "name": "blue", "hex": "#00798c"}]}' | field id)

curl -s -X PUT $mural/panels/0 -H "$ann" --json '{"rows": [".....", "..bbb", "bb..."]}'

# Bo is shown one column of Ann's panel, and the sketch [".....", "b..#.", "...#."].
curl -s $mural/panels/1 -H "$bo"
curl -s -X PUT $mural/panels/1 -H "$bo" --json '{"rows": ["..bbb", "bb.#.", "...#."]}'

# One shape of 10 cells crosses the wall, which needs 18 cells of plaster and 10 of blue.
curl -s -X POST $mural/unveiling -H "$ann"

# Bo saves the wall's picture, to open in a browser or to print.
curl -s $mural/picture -H "$bo" -o river.svg

# Ann says that a cell is half a meter wide, and what the shop sells.
curl -s -X PUT $mural/supplies -H "$ann" --json '{
  "cell_mm": 500, "coats": 2, "coverage": 8, "spare_percent": 10,
  "cans": [{"ml": 250, "price": 600}, {"ml": 750, "price": 1400}, {"ml": 2500, "price": 3500}]}'

# They buy a 750 and two 250s of plaster, and a 750 of blue, for 4000 cents.
# Ann's pots hold 688 ml of plaster and 344 of blue, and Bo's hold 550 and 344.
curl -s $mural/order -H "$bo"
```

## Planning and drawing

The member who plans a mural is its *organizer*, and its *crew* is its organizer and its artists. Once the organizer's account is gone, any artist may *stand in* for them.

A wall is a grid of equal panels, and its `openings` are its doors and windows. Panels are numbered from 0 in reading order, and `x` and `y` count cells from 0 at the wall's top left. The panels are opened for drawing in waves, and the next wave is dealt when all of the open ones are finished.

A drawing has a text for each row, with a palette symbol for each cell, or `#` for a door or a window. The palette's first color is the background. Any other color on a finished neighbor's edge is a line, and the cell straight across must continue it. A later artist's own line may end at a finished neighbor's edge.

A strip may be 1 deep, or at most an eighth of the panel's shorter side, so one that's deeper than 1 leaves more than half of the panel's cells hidden. A plan with deeper strips gets 400 `strip_too_deep`, though a mural that was saved with them keeps them. Doors and windows don't count in this. So a very small panel, or one whose middle is a window, may have most or all of its paint in its strips.

### Shares of panels

Every panel gets its artist when the mural is planned. Each artist gets at least one, and nobody has two that share an edge. Shares count panels, however much of one is a door or a window. On a wall with no openings, they're within one panel of each other. Places that are all door or window get no panel, and can leave the shares further apart:
- **Two artists'** shares are as close as they can be. But the two have to alternate wherever panels touch, so a wall of 3 by 3 with windows at its corners can only be shared as 4 and 1.
- **With three or more,** no two could bring their shares closer by trading between themselves. So nobody has at least two panels more than another who could be handed one of theirs. That's nearly always within one panel, but it can miss a better way that takes three artists to change at once, and so give 4, 3 and 2 where 3 each would do.

Shares aren't evened out again after a hand-over, and a mural that was planned before these rules keeps its own.

## The unveiling

Once every panel is finished, the organizer or a stand-in unveils the wall alone, with `POST /murals/:id/unveiling`. The reply has the design, its shapes and its paint. A shape is cells of one color, other than the background, that touch by a side or a corner. Paint is counted in cells, including the background's.

If the organizer has gone quiet, the artists can do it together. The same request from an artist counts as asking, and gets 202 with those who haven't asked yet, in the order of their lowest panels:

    {"waiting_for": ["ann", "cy"]}

The organizer and deleted accounts aren't waited for. A request that leaves nobody to wait for unveils the wall and gets 200, as do later ones from any of the crew. Asks are saved, and asking twice counts once. Deleting an account unveils nothing, so if the last one who was waited for leaves, someone has to ask again. On an unfinished wall, an artist's request gets 403 `not_organizer`, and doesn't count.

## The wall's picture

The picture is an SVG with a unit for each cell, and a `rect` for each longest stretch of a row that has one `fill`. A color is its palette `hex`, a paintable cell with none to show is gray (`#cccccc`), and doors and windows are left empty.

Once the wall is unveiled, all of the crew get the whole design. **Until then, a picture only has what its caller may already see:** their own finished panels, and the strips of finished neighbors beside the panels that they've been dealt. Everything else is gray, whether or not it has been drawn, so an organizer with no panel sees only gray. `GET /murals/:id` says which panels are finished.

## Supplies and the order

To get a paint order, the organizer sends the mural's supplies, before or after the unveiling. The order follows the latest ones.

| Supplies have | Which is |
|-|-|
| `cell_mm` | A square cell's side |
| `coats` | How many times each cell of the design is painted |
| `coverage` | The square meters that a liter covers once |
| `cans` | The sizes on sale, each with its `ml` and its `price` in cents |
| `spare_percent` | How much extra goes in each pot, by default 0 |
| `base_coats` | Coats of the background over every paintable cell, in addition to the design, by default 0 |
| `colors` | Any colors that differ. Each has a `symbol`, and may have its own `coats`, `coverage` or `cans`, and the `stock_ml` that's already owned |

Each artist paints the panels that they finished, from their own pot of each color, which is rounded up to a whole milliliter. Stock is used first, and the rest is bought as the cheapest mix of cans that holds enough. The order has:
- `colors`: the whole palette, each with its `symbol`, `name`, `hex`, `cells`, `needed_ml`, `stock_ml`, the `cans` to buy by `ml` and `count`, their `price`, and the `left_ml` once the pots are filled.
- `total_price`.
- `artists`: in the order of their lowest panels, each with their `name`, `panels` and `pots`. A pot has a `symbol` and its `ml`, and empty ones are left out.

## Routes

Anyone outside a mural's crew gets 404 for it. A stand-in may use the organizer's routes.

| Route | Who | What it does |
|-|-|-|
| `POST /join` | anyone with the code | Takes a `name`, a `password` and, if `JOIN_CODE` is set, the `code`. Returns a `token` |
| `POST /login` | anyone | Takes a `name` and a `password`, and returns a `token` |
| `POST /logout`, `DELETE /me` | a member | Ends the session, or deletes the account |
| `POST /murals` | a member | Plans a mural, and deals its first wave |
| `GET /murals?limit=&from=` | a member | Lists their murals and their open panels. Pass a page's `next` as `from` |
| `GET /murals/:id` | the crew | The plan, the wave, and each panel's artist and status: `waiting`, `open` or `finished` |
| `DELETE /murals/:id` | the organizer | Deletes the mural, its drawings and its supplies. A stand-in gets 403 `others_work` while another member who still has an account has a finished panel |
| `GET /murals/:id/panels/:number` | its artist | Their drawing or a sketch to start from, and the `strips` around it |
| `PUT /murals/:id/panels/:number` | its artist | Takes the drawing's `rows`, and finishes the panel for good |
| `PUT /murals/:id/panels/:number/artist` | the organizer | Hands an unfinished panel to the member with this `name` |
| `POST /murals/:id/unveiling` | the organizer, or the artists together | Unveils a finished wall, and returns its `rows`, `shapes` and `paint`. A shape is traced as `runs` of cells. An artist who has to wait for others gets 202 |
| `GET /murals/:id/unveiling` | the crew | The same reply, once it's unveiled |
| `GET /murals/:id/picture` | the crew | As much of the wall as they may see, as `image/svg+xml` |
| `PUT /murals/:id/supplies` | the organizer | Takes the supplies, before or after the unveiling, in place of any earlier ones |
| `GET /murals/:id/supplies` | the crew | The latest supplies |
| `GET /murals/:id/order` | the crew | The paint order, once the mural is unveiled and has supplies |
| `GET /healthz` | anyone | Says that the server is up |

A refusal has an `error` code, a `message`, and often the `field` at fault, such as `rows[1][0]` for one cell. src/refusal.stet lists the service's own codes, and NOTES.md has the limits.

## Deploying it

The service listens on `HOST` and `PORT`, and keeps its data in the folder `DATA`. Set `HOSTS` to the names that it answers to.

**Set `JOIN_CODE`** to a code of at least 16 characters that can't be guessed, and pass it around the collective. Without one, anyone who can reach the service may join, and fill its memory with many accounts. Those who know the code are trusted not to make accounts in bulk. To end a code, restart with a new one, which leaves members and their sessions as they were.

## Keeping the data safe

**The service can't always tell that saved work is missing.** What it has accepted survives a crash or a kill, but only while its files are intact:
- If the data folder is missing or empty, it logs a warning and starts with no members and no murals.
- If its log in that folder is cut short after a kill or a crash, it may take that for an unfinished write. It then starts without the last changes, accepted drawings among them, and only logs that it removed incomplete lines. No setting detects this, and only a backup brings the work back.

**Set `DATA_THERE=1` on every start but the very first,** which creates the data. The service then refuses to start if the data isn't there, as when `DATA` is mistyped or a disk isn't mounted.

Run the commands below in the folder that you start the service from, with the same `DATA`. **Stop the service first,** with Ctrl-C or SIGTERM, and wait until it has exited. Afterward, start it with `DATA_THERE=1 tmp/main`.

### Backing up

This saves the data as a file in backups/, named for the time. It fails if there's no data.

```sh
(
  set -e
  umask 077
  data=${DATA:-data}
  ls "$data/state.0" >/dev/null
  mkdir -p backups
  tar -czf backups/unfinished -C "$data" .
  sync
  mv backups/unfinished "backups/$(date -u +%Y%m%dT%H%M%SZ).tar.gz"
)
```

Copy the file to another machine, and keep the older ones too, in case work went missing before this one. Keep them private, since they hold the hidden drawings and the members' password hashes.

### Restoring

This restores the newest file in backups/. For an older one, set `backup` to its path. Any data that's still there is moved to a new folder in backups/.

```sh
(
  set -e
  umask 077
  data=${DATA:-data}
  backup=$(ls backups/*.tar.gz | tail -n 1)
  tar -tzf "$backup" >/dev/null
  replaced=$(mktemp -d backups/replaced.XXXXXX)
  for file in "$data"/state.*; do if [ -e "$file" ]; then mv "$file" "$replaced"; fi; done
  mkdir -p "$data"
  tar -xzf "$backup" -C "$data"
  sync
)
```

Everything goes back to how it was at the backup. Later work is lost, and accounts, sessions and murals that were deleted since then come back.

## How it's checked

`stet prove` checks the proofs, and `stet test --scripts` runs the tests. These are the main claims, and `stet prove --list-claims` lists them all.

**The three promises in SPEC.md are proved:**
1. **Two panels that share an edge are never open at once,** whichever route changes a mural (src/mural.stet).
2. **Before the unveiling, an artist sees nothing of a neighbor beyond the edge strip.** No reply or refusal that reads a drawing depends on a cell that its caller may not see (src/privacy.stet). That no write copies a drawing elsewhere is only tested, and nothing checks a reply's timing.
3. **The unveiling's paint counts add up to exactly the number of paintable cells** (src/unveiling_routes.stet).

**These are proved too:**
- Every paintable cell is in exactly one panel. A plan and a finished panel never change, and the unveiled design is what the artists sent.
- An open panel's drawing passes its checks exactly when it fits the panel and the palette, and continues its finished neighbors' lines. An unfinished wall always has an open panel, whose sketch would be accepted.
- Nobody but the organizer or a stand-in hands over a panel, sets supplies or deletes a mural that still has a crew. Only they, or the artists together, unveil it. src/rules.stet has these and the other rules for saved data.
- While the server has a join code, nobody joins without it.
- The picture's rectangles cover each paintable cell once, in its true color if it's drawn and the caller may see it, and otherwise in gray.
- By the saved supplies, each pot is just enough, each color's stock and cans cover its pots, and no cheaper mix of cans would do.

The proofs trust the library's sign-in and store, and that saved drawings load as they were written. Two rules are only checked as the service runs: a mural has no extra drawings, and a member organizes at most 100 murals.

**These are only tested:**
- Reading settings and requests, writing JSON and SVG, choosing a refusal's error, and not panicking.
- The small functions that the code and the proofs share, such as those that find a cell, say whether it's paintable or look up a color's supplies.
- Sharing panels evenly, tracing shapes and breaking ties between cans, each against a slow model.
- Who may read a plan or supplies, that organizers and stand-ins are let through, and that an order has no extra artist.
- Repeated and racing requests, crashes, disk faults, older servers' data and the backup commands above.
- That the largest order and picture take under two seconds. That drawings don't wait for them was only measured by hand.
