// The reasons for refusing a request. A case's name is the error code that the client gets.
import error

pub table Refusal    | status: u16 | message: Literal {
  too_few_artists    | 400         | "A mural needs at least two artists."
  repeated_artist    | 400         | "An artist is named twice."
  no_neighbors       | 400         | "The wall needs two paintable panels that share an edge."
  too_many_artists   | 400         | "There are more artists than panels to draw."
  strip_too_deep     | 400         | "A strip may be 1 deep, or up to an eighth of a panel's shorter side."
  not_organizer      | 403         | "Only the mural's organizer may do that."
  others_work        | 403         | "Another member has a finished panel in this mural."
  wrong_size         | 400         | "The drawing isn't the size of its panel."
  not_in_palette     | 400         | "This cell needs a symbol from the palette."
  paint_on_opening   | 400         | "This cell is a door or a window, so it has to be #."
  line_not_continued | 422         | "This cell has to continue a neighbor's line."
  not_your_panel     | 403         | "That panel is another artist's."
  not_dealt          | 409         | "That panel is waiting for its wave."
  already_finished   | 409         | "That panel is already finished."
  not_finished       | 409         | "Some panels aren't finished."
  not_unveiled       | 409         | "The mural hasn't been unveiled."
  has_neighbor       | 409         | "That artist has a panel next to this one."
  unknown_color      | 400         | "That symbol isn't in the palette."
  repeated_color     | 400         | "A color is named twice."
  wall_too_large     | 400         | "The paintable cells would measure over 1,000 square meters."
  no_supplies        | 409         | "The mural has no supplies yet."
  name_is_address    | 400         | "Choose a name without an @."
  wrong_join_code    | 403         | "Joining needs the collective's code."
}

pub fn Refusal.error(self) -> error.Error { error.new(@status, "{@message}", code: "{self}") }

// For a fault in one cell of the drawing that was sent.
pub fn Refusal.at_cell(self, across: Int, down: Int) -> error.Error {
  error.with_field(@error(), "rows[{down}][{across}]")
}

// These two aren't cases, since clients know them by the general codes `bad_request` and
// `conflict`.

pub fn illegible_name(field: Str) -> error.Error {
  error.with_field(
    error.bad_request("can't be all white space, or have a control character"),
    field,
  )
}

pub fn too_many_murals() -> error.Error { error.conflict("You organize too many murals.") }
