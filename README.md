# The Hidden Mural

An HTTP service where painters design a wall together without seeing the whole. It deals out panels in waves, shows each artist only a thin strip of their finished neighbors, and checks that lines are continued. At the unveiling it returns the joined design, the shapes that span several artists and the paint needed.

## Running it

    stet build
    tmp/main

It listens on `HOST` and `PORT` (127.0.0.1:8080), and keeps its data in the folder `DATA` (data/). When it's deployed, set `HOSTS` to the names that it answers to.

## A first mural

```sh
api=127.0.0.1:8080
field() { sed -E "s/.*\"$1\":\"([^\"]+)\".*/\1/"; }
join() { curl -s $api/join --json "{\"name\":\"$1\",\"password\":\"a long password\"}" | field token; }
ann="Authorization: Bearer $(join ann)"
bo="Authorization: Bearer $(join bo)"

# Ann plans a wall of two panels, with a door in the second.
mural=$api/murals/$(curl -s $api/murals -H "$ann" --json '{
  "title": "River", "artists": ["ann", "bo"],
  "wall": {"columns": 2, "rows": 1, "panel_width": 5, "panel_height": 3, "strip_depth": 1,
           "openings": [{"x": 8, "y": 1, "width": 1, "height": 2}]},
  "palette": [{"symbol": ".", "name": "plaster", "hex": "#f4efe6"},
              {"symbol": "b", "name": "blue", "hex": "#00798c"}]}' | field id)

curl -s -X PUT $mural/panels/0 -H "$ann" --json '{"rows": [".....", "..bbb", "bb..."]}'

# Bo is shown one column of Ann's panel, and the sketch [".....", "b..#.", "...#."].
curl -s $mural/panels/1 -H "$bo"
curl -s -X PUT $mural/panels/1 -H "$bo" --json '{"rows": ["..bbb", "bb.#.", "...#."]}'

# One shape of 10 cells crosses the wall, which needs 18 cells of plaster and 10 of blue.
curl -s -X POST $mural/unveiling -H "$ann"
```

A picture has a text for each row, with a palette symbol for each cell, or `#` for a door or a window. The palette's first color is the background. Any other color on a finished neighbor's edge is a line, and the cell straight across must continue it. Panels are numbered from 0 in reading order, and `x` and `y` count cells from 0 at the wall's top left.

## Routes

A mural's *crew* is its organizer and its artists. Anyone else gets 404 for it.

| Route | Who | What it does |
|-|-|-|
| `POST /join`, `POST /login` | anyone | Takes a `name` and a `password`, and returns a `token` |
| `POST /logout`, `DELETE /me` | a member | Ends the session, or deletes the account |
| `POST /murals` | a member | Plans a mural, and deals its first wave |
| `GET /murals?limit=&from=` | a member | Lists their murals and their open panels. Pass a page's `next` as `from` |
| `GET /murals/:id` | the crew | The plan, the wave, and each panel's artist and status: `waiting`, `open` or `finished` |
| `DELETE /murals/:id` | the organizer | Deletes the mural and its drawings |
| `GET /murals/:id/panels/:number` | its artist | Their drawing or a sketch to start from, and the `strips` around it |
| `PUT /murals/:id/panels/:number` | its artist | Takes the drawing's `rows`, and finishes the panel for good |
| `PUT /murals/:id/panels/:number/artist` | the organizer | Hands an unfinished panel to the member with this `name` |
| `POST /murals/:id/unveiling` | the organizer | Unveils a finished wall, and returns its `rows`, `shapes` and `paint`. A shape is traced as `runs` of cells |
| `GET /murals/:id/unveiling` | the crew | The same reply, once it's unveiled |
| `GET /healthz` | anyone | Says that the server is up |

A refusal has an `error` code, a `message`, and often the `field` at fault, such as `rows[1][0]` for one cell. src/refusal.stet lists the service's own codes, and NOTES.md has the limits.

## How it's checked

**Proved,** trusting the library's sign-in and store:
- Two panels that share an edge are never open at once, and never have the same artist.
- Until every panel is finished, one is open, and the mural isn't unveiled.
- An artist's view holds only their own drawing, or a sketch made from the strips, and neighbors' cells that are within the strip's depth of their panel's edge. The joined design is refused until the unveiling. That the routes pass the real caller, and send nothing more, is only tested.
- A drawing passes the line check exactly when it continues the lines in its strips, and the sketch always passes. That every finished neighbor has its whole strip there is only tested.
- A drawing that's read from a request has a color for each paintable cell, and none on a door or a window.
- Each color's count is its number of cells in the design, and the counts in the unveiling add up to the number of paintable cells.

**Checked as it runs:** a plan and a finished panel never change, only a panel's artist saves its drawing, each finished panel has one drawing, and the joined design leaves no paintable cell blank.

**Only tested:** that the design is what the artists drew, tracing shapes (against a slow model), sharing panels evenly, who may use each route, requests that race, and surviving crashes and disk faults. test/run.stet paints the largest wall on the built server.
