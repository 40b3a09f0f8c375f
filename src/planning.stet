// The checks that a new plan has to pass, beyond those in its types.
import error
import server/members { Members }
import ./accounts
import ./mural { Mural, Plan, is_legible }
import ./refusal { Refusal }
import ./state { State, max_murals_each }

// Makes the plan's mural, or refuses it for the first of these faults. Clients rely on the order.
pub fn new_mural(take plan: Plan, artist_names: [Text], people: Members, state: State) -> Mural {
  claim if succeeds { result.plan == old plan and result.tiles_its_wall() }

  check_names(plan)
  artists = List.filled_by(artist_names.size, at => {
    accounts.member_id(people, "artists[{at}]", artist_names[at])
  })

  if artists.size < 2 { fail Refusal.too_few_artists.error() }
  if Set.of(artists).size < artists.size { fail Refusal.repeated_artist.error() }

  slots = plan.wall.paintable_slots()
  if not slots.any(a => slots.any(b => a.touches(b))) { fail Refusal.no_neighbors.error() }
  if artists.size > slots.size { fail Refusal.too_many_artists.error() }

  organized = state.murals.count_by(it => it.organizer, plan.organizer)
  if organized >= max_murals_each { fail refusal.too_many_murals() }
  if not plan.wall.has_thin_strips() {
    fail error.with_field(Refusal.strip_too_deep.error(), "wall.strip_depth")
  }

  Mural(plan, slots, artists)
}

fn check_names(plan: Plan) {
  claim succeeds == (is_legible(plan.title) and plan.palette.all(paint => is_legible(paint.name)))

  if not is_legible(plan.title) { fail refusal.illegible_name("title") }
  if plan.palette.find_where(paint => not is_legible(paint.name)) is some(at) {
    fail refusal.illegible_name("palette[{at}].name")
  }
}
