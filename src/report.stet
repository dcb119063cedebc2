// Puts a game into words: how it stands, what a turn did, and why a move is refused.
import ./game { Game, Move, Outcome }
import ./garden { Garden, Meal, NotLawn, Payout }
import ./grid { Patch }
import ./herd { Goat, Seat }
import ./map
import ./pay
import ./rope
import ./yard

// The maps, the list of goats, and whose turn it is or who has won.
pub fn board(game: Game, viewer: Seat, is_mover_cut_off: Bool = false) -> Text {
  "{picture(game, game.garden)}\n{status(game, viewer, is_mover_cut_off)}"
}

pub fn status(game: Game, viewer: Seat, is_mover_cut_off: Bool = false) -> Text {
  if game.is_over() { "\n{ending(game)}" } else { prompt(game, viewer, is_mover_cut_off) }
}

// How things would stand after a move, before the goats eat.
pub fn preview(game: Game, seat: Seat, move: Move) -> Text {
  fencer: Seat? = if move is :fence(_, _) { seat } else { none }
  "{picture(game, game.preview(seat, move), fencer)}\nThat was only a try. Nothing has changed."
}

// The maps and the list of goats, for the game's own garden or a preview of it. If the preview has
// a new panel, `fencer` is the seat that it would come from.
pub fn picture(game: Game, garden: Garden, fencer: Seat? = none) -> Text {
  var lines: List<Text> = [
    "",
    map.overview(garden),
    "",
    "Service         Coins Panels  Goat      At   Stake Rope Reach",
  ]
  for seat in game.seats() {
    service = game.services[seat]
    coins = "{garden.accounts[seat].total()}".pad_start(6)
    panels = if fencer == seat { service.panels - 1 } else { service.panels }
    heading = "{seat + 1} {service.name.pad_end(12)} {coins}      {panels}"
    for i, goat in herd.owned_by(seat) {
      lines.push((if i == 0 { heading } else { "" }).pad_end(30) + goat_line(garden, goat))
    }
  }

  lines.join("\n")
}

fn goat_line(garden: Garden, goat: Goat) -> Text {
  tether = garden.yard.tether(goat)
  var grass = 0, has_bed = false
  for square, needed in garden.yard.reach(goat) {
    if needed is none { continue }
    if garden.lawn.covers[square] is :grass(_) { grass += 1 }
    if garden.lawn.covers[square].is_bed() { has_bed = true }
  }

  goat.title.pad_end(10)
    + grid.name(tether.standing_at).pad_end(5)
    + grid.name(tether.stake).pad_end(6)
    + rope.show(tether.rope).pad_end(5)
    + (if grass == 0 { "no grass" } else { "{grass} of grass" })
    + (if has_bed { ", a bed!" } else { "" })
}

fn prompt(game: Game, viewer: Seat, is_mover_cut_off: Bool) -> Text {
  round = "Round {game.round} of {game.last_round()}."
  if game.turn != viewer {
    remark = if is_mover_cut_off { ", who is cut off" } else { "" }
    return "{round} Waiting for {game.services[game.turn].name}{remark}."
  }

  "{round} Your turn: stake, rope, fence or pass."
}

pub fn ending(game: Game) -> Text {
  var lines: List<Text> = ["The game is over."]
  for seat in game.seats().sorted_by(seat => -game.garden.accounts[seat].total()) {
    account = game.garden.accounts[seat]
    sum = "{account.grass} for grass + {account.patches} for patches - {account.fines} in fines"
    lines.push("  {game.services[seat].name}: {sum} = {account.total()}")
  }

  winners = game.leaders().map(seat => game.services[seat].name)
  lines.push("{winners.join(" and ")} {if winners.size == 1 { "wins" } else { "share the win" }}!")
  lines.join("\n")
}

// One goat's reach, and how long a rope would bring it to a flower bed.
pub fn reach(garden: Garden, goat: Goat) -> Text {
  tether = garden.yard.find(goat) else return "{goat.title} isn't in this garden."
  var beds = List<(Int, grid.Square)>()
  for square, found in rope.measure(garden.yard.blocked, tether.stake, rope.longest) {
    if found is some(needed) and garden.lawn.covers[square].is_bed() { beds.push((needed, square)) }
  }

  warning = if beds.min() is some((needed, square)) {
    "The nearest flower bed, at {grid.name(square)}, takes {rope.show(needed)}."
  } else {
    "No rope is long enough to reach a flower bed from there."
  }

  heading = "{goat.title} has a rope of {rope.show(tether.rope)}. Each square in reach takes:"
  "{heading}\n{map.rope_needed(garden, goat)}\n{warning}"
}

pub fn turn(game: Game, seat: Seat, move: Move, outcome: Outcome) -> Text {
  var lines: List<Text> = ["{game.services[seat].name} {action(move)}."]
  for owner in game.seats() {
    meals = outcome.meals.filter(meal => meal.goat.owner == owner)
    if not meals.is_empty() { lines.push("  {meals.map(describe_meal).join(" ")}") }
  }

  for payout in outcome.payouts { lines.push("  {describe_payout(game, payout)}") }
  lines.join("\n")
}

fn action(move: Move) -> Text {
  match move {
    :stake(goat, square) => "moves {goat.title}'s stake to {grid.name(square)}"
    :rope(goat, length) => "sets {goat.title}'s rope to {rope.show(length)}"
    :fence(square, direction) => "puts a fence panel {direction.name} from {grid.name(square)}"
    :pass => "passes"
  }
}

fn describe_meal(meal: Meal) -> Text {
  place = grid.name(meal.square)
  match meal.mouthful {
    :grass(height) => "{meal.goat.title} trims {place} (+{height})."
    :flowers => "{meal.goat.title} EATS THE FLOWERS at {place} (-{pay.flower_fine})!"
  }
}

fn describe_payout(game: Game, payout: Payout) -> Text {
  var paid = List<Text>()
  for seat, share in payout.shares {
    if share > 0 { paid.push("{game.services[seat].name} +{share}") }
  }

  gap = if paid.size > 2 { "\n    " } else { " " }  // More than two names may not fit the line.
  "The patch {patch_name(payout.patch)} is neatly finished:{gap}{paid.join(", ")}."
}

fn patch_name(patch: Patch) -> Text { "around {grid.name(grid.middle_of(patch))}" }

// Runs `attempt`, and returns why the rules refuse it, if they do.
pub fn refusal(attempt: fn() fails game.Refusal | yard.Refusal | NotLawn) -> Text? {
  attempt() catch e {
    return match e {
      game.Refusal(reason) => explain_game(reason)
      yard.Refusal(reason) => explain_yard(reason)
      NotLawn(reason) => "{grid.name(reason.square)} isn't lawn."
    }
  }

  none
}

fn explain_game(reason: game.Refusal) -> Text {
  match reason {
    :game_over => "the game is over."
    :not_your_turn => "it isn't your turn."
    :not_your_goat(goat) => "{goat.title} isn't your goat."
    :no_panels => "you have no fence panels left."
    :over_the_edge => "the panel would stick out of the garden."
  }
}

fn explain_yard(reason: yard.Refusal) -> Text {
  match reason {
    :no_change => "that's how it is already. To do nothing, pass."
    :too_far => "a stake moves at most {yard.max_carry} columns and {yard.max_carry} rows."
    :built_on(square) => "{grid.name(square)} is built on."
    :has_stake(square) => "there's a stake at {grid.name(square)}."
    :has_goat(square) => "there's a goat at {grid.name(square)}."
    :would_strand(goat) => "that would leave {goat.title} beyond the rope's reach."
  }
}
