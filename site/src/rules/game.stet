// One crossing of a blanket, a tick at a time. It keeps every tick, for the trail at the finish.
import ./beat { both_count_down, keeps_time }
import ./blanket { Blanket }
import ./body { Pose }
import ./cloth { Panel }
import ./magpie { Magpie, Magpies, spots_skin }
import ./moment { Moment, are_alarmed_by_own_sight, follows_from, is_in_sight, next_moment }
import ./obstacles { has_room }
import ./sight { pounce_at }
import ./skin { Patch, Skin }
import ./stride { Repeats, Stride }
import ./units { Vector }

const tongue_length = 125.0

pub type Outcome = creeping | home | caught

pub data Cruise { panel_number: Size, repeats: Repeats }
pub data Meal { fly: Vector, tick: Size }

pub type Game {
  pub readonly blanket: Blanket,
  pub readonly magpies: Magpies,
  pub readonly skin: Skin,
  pub readonly moments: List<Moment>,
  pub readonly stride: Stride = Stride {},
  pub readonly found: List<Cruise> = [],
  pub readonly meals: List<Meal> = [],
  pub readonly outcome: Outcome = :creeping,
}
  claim @moments.size == @skin.poses.size
  claim every moment in @moments { (moment.mate is none) == (@magpies == :one) }
  claim if @outcome == :caught { @moments[@moments.size - 1].suspicion == pounce_at }

  // The birds keep to the timetable, which is what the lemmas in beat.stet need.
  claim every tick, moment in @moments { keeps_time(moment, @blanket.number, tick) }
  claim every tick in 1..@moments.size {
    both_count_down(@moments[tick - 1], @moments[tick], @blanket.number)
  }

  // From the start, suspicion has risen by the patches that were spotted and by nothing else.
  claim @moments[0].suspicion == 0
  claim every tick in 1..@moments.size { follows_from(@moments[tick - 1], @moments[tick]) }

  // A chameleon that had room where it started has had room ever since.
  claim every pose in @skin.poses {
    pose.place == @skin.poses[0].place or has_room(pose.place.in_mm(), @blanket)
  }

  // Each meal is a different one of the blanket's flies, so counting them tells if all are eaten.
  claim every index, meal in @meals {
    (any fly in @blanket.flies { identical(fly, meal.fly) })
      and every other in 0..index { @meals[other].fly != meal.fly }
  }

pub fn Game.new(take on: Blanket, magpies: Magpies = :one) -> Game {
  claim result.magpies == magpies
  claim result.now().suspicion == 0

  start = Vector { x: 200.0 }
  mate = if magpies == :two { some(Magpie(on, start, role: :mate)) } else { none }
  moments: List<Moment> = [Moment { magpie: Magpie(on, start), mate }]
  Game { blanket: on, magpies, skin: Skin(Pose { place: start.in_specks() }), moments }
}

pub fn Game.ticks(self) -> Size { @moments.size - 1 }
pub fn Game.now(self) -> Moment { @moments[@ticks()] }
pub fn Game.pose(self) -> Pose { @skin.poses[@ticks()] }
pub fn Game.panel_number(self) -> Size { @blanket.cloth.panel_number_at(@pose().place) }
pub fn Game.panel(self) -> read Panel { @blanket.cloth.panels[@panel_number()] }
pub fn Game.patches_at(self, tick: Size) -> List<Patch> { @skin.patches_at(@blanket.cloth, tick) }

// Plays one tick, with the player aiming this far from the chameleon.
pub fn Game.tick(edit self, aim: Vector) {
  spec is_played = old @outcome == :creeping

  // ---- The brief's rules ----

  // A tick adds one pose and one moment, and never rewrites the past that the skin shows.
  claim if is_played {
    @skin.poses == old @skin.poses + [@pose()] and identical(@moments, old @moments + [@now()])
  }

  // The count that suspicion rises by is of the mismatched patches that a bird can see.
  claim if is_played {
    @now().spotted == @patches_at(@ticks()).count(patch => {
      patch.shown != patch.beneath and is_in_sight(@now(), patch, @blanket)
    })
  }

  // ---- What promises.stet needs. The prover reads all else that it uses from the body. ----

  // The count that the coach and the trail go by is the true one.
  claim if is_played {
    @now().mismatched == @patches_at(@ticks()).count(patch => patch.shown != patch.beneath)
  }

  // ---- The game's other rules, in the order that a tick applies them ----

  claim if not is_played { identical(self, old self) }
  claim identical(@blanket, old @blanket) and @magpies == old @magpies

  // The stride is fitted to the panel that's under the middle of the back as the tick begins.
  spec was = old @pose()
  spec ground = old @blanket.cloth
  spec underfoot = ground.panels[ground.panel_number_at(was.place)]
  claim if is_played { @stride == Stride.toward(aim, underfoot) }

  // The body takes that stride wherever there's room.
  claim if is_played {
    ahead = was.place.plus(@stride.velocity)
    @pose().posture == was.posture.after(@stride.velocity)
      and if has_room(ahead.in_mm(), @blanket) { @pose().place == ahead }
  }

  // What the first magpie does follows from itself and the chameleon, as if it were alone.
  claim if is_played {
    (here, pace) = (@pose().place.in_mm(), @stride.velocity.in_mm())
    alone = (old @now().magpie).after_move_and_look(@blanket, here, pace, @patches_at(@ticks()))
    identical(@now().magpie, alone)
  }

  // Each bird is alarmed, and so lingers, only by what it spotted itself.
  claim if is_played {
    are_alarmed_by_own_sight(@now(), @patches_at(@ticks()), @blanket)
  }

  // Reaching the hedge wins, even in the tick that would have been caught.
  claim if is_played {
    (@outcome == :home) == (@pose().place.in_mm().x >= @blanket.home_line())
      and (@outcome == :caught) == (@outcome != :home and @now().suspicion == pounce_at)
  }

  // The bird that pounces spotted skin itself in this tick, and is the first if that one did.
  claim if is_played and @outcome == :caught {
    spots_skin(@now().spotter(), @patches_at(@ticks()), @blanket)
      and if spots_skin(@now().magpie, @patches_at(@ticks()), @blanket) {
        identical(@now().spotter(), @now().magpie)
      }
  }

  // ---- What follows from those, with the claims of Game, `Stride.toward` and `Gaze.can_see` ----
  // They're kept since each puts a rule in other words, and would catch a slip above.

  // A stride that has clicked is a whole number of repeats of the cloth underfoot.
  claim if is_played and @stride.repeats is some(repeats) {
    @stride.velocity == underfoot.velocity_for(repeats.along, repeats.across)
  }

  // Skin that has reached the hedge, 140 mm short of the far end, is never held against the player.
  claim if is_played {
    @now().spotted <= @patches_at(@ticks()).count(patch => {
      patch.shown != patch.beneath and not (patch.place.in_mm().x >= @blanket.length - 140.0)
    })
  }

  // Suspicion only rises if a patch that shows is in sight.
  claim if @now().suspicion > old @now().suspicion {
    any patch in @patches_at(@ticks()) {
      patch.shown != patch.beneath and is_in_sight(@now(), patch, @blanket)
    }
  }

  // A tick never costs more than the patches that show, and nothing while no bird is watching.
  claim @now().suspicion <= old @now().suspicion + @now().mismatched
  claim if not @now().is_watched() { @now().suspicion <= old @now().suspicion }

  // Nobody is caught by a magpie that has its head down or is in the air.
  claim if is_played and @outcome == :caught { @now().is_watched() }

  if @outcome != :creeping { return }

  @stride = Stride.toward(aim, @panel())
  pose = obstacles.step(@pose(), @stride.velocity, @blanket)
  before = @now()
  @skin.move_to(pose)
  patches = @skin.patches_at(@blanket.cloth, @moments.size)
  moment = next_moment(before, @blanket, pose, @stride, patches)
  @moments.push(moment)

  // No bird sees into the hedge.
  prove moment.spotted <= patches.count(patch => {
    patch.shown != patch.beneath and not (patch.place.in_mm().x >= @blanket.length - 140.0)
  })

  if @cruise() is some(cruise) and not @found.has(cruise) { @found.push(cruise) }
  if @fly_in_reach() is some(fly) { @meals.push(Meal { fly, tick: @ticks() }) }
  if @blanket.is_in_hedge(pose.place.in_mm()) {
    @outcome = :home
  } else if moment.spotted > 0 and moment.suspicion == pounce_at {
    @outcome = :caught
  }
}

// Whether something kept the last tick from going where it was aimed.
pub fn Game.is_blocked(self) -> Bool {
  @ticks() > 0 and @skin.poses[@ticks() - 1].place.plus(@stride.velocity) != @pose().place
}

// The cruising stride that the chameleon has just made a whole one of, if no patch is showing.
pub fn Game.cruise(self) -> Cruise? {
  repeats = try @stride.repeats
  if @now().mismatched > 0 or not @skin.has_caught_up(@stride.velocity) { return none }
  Cruise { panel_number: @panel_number(), repeats }
}

// The first blanket gives a cruising stride away, until the player has found one.
pub fn Game.shows_hint(self) -> Bool { @blanket.number == 1 and @found.is_empty() }

fn Game.fly_in_reach(self) -> Vector? {
  nose = @pose().nose().in_mm()
  @blanket.flies.first_where(fly => {
    fly.distance_to(nose) <= tongue_length and @meals.all(meal => meal.fly != fly)
  })
}
