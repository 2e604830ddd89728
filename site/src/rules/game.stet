// One crossing of a blanket, a tick at a time. It keeps every tick, for the trail at the finish.
import ./beat { both_count_down, keeps_time }
import ./blanket { Blanket }
import ./body { Pose }
import ./cloth { Panel }
import ./magpie { Magpie, Magpies, Role, spots_skin }
import ./sight { Gaze, Suspicion, pounce_at }
import ./skin { Patch, Skin }
import ./stride { Repeats, Stride }
import ./units { Point, Vector }

// The middle of the back stays this far from the blanket's edges, so the tail is always on cloth.
const margin = 130.0
const elbow_room = 36.0
const tongue_length = 125.0

pub type Outcome = creeping | home | caught

// `mismatched` counts the patches that were wrong, and `spotted` those that either bird saw.
pub data Moment {
  magpie: Magpie,
  mate: Magpie? = none,
  suspicion: Suspicion = 0,
  mismatched: Size = 0,
  spotted: Size = 0,
}

pub fn Moment.birds(self) -> List<Magpie> {
  if @mate is some(mate) { [@magpie, mate] } else { [@magpie] }
}

pub fn Moment.gazes(self) -> List<Gaze> { @birds().map(bird => bird.gaze()) }

// The bird that would pounce. That's the first, unless only its mate spotted skin.
pub fn Moment.spotter(self) -> Magpie {
  if @mate is some(mate) and mate.is_alarmed and not @magpie.is_alarmed { mate } else { @magpie }
}

pub fn Moment.is_watched(self) -> Bool {
  @magpie.activity == :watching or (@mate is some(mate) and mate.activity == :watching)
}

// How many more ticks there are before the next look up, or in a watch, before both have looked
// away, unless a bird has yet to linger. The first magpie begins each watch, and its mate ends it,
// even if the first lingers.
pub fn Moment.ticks_to_change(self, on: Blanket) -> Int {
  mate = @mate else return @magpie.ticks_to_change(on)
  if mate.activity == :watching { return mate.ticks_to_change(on) }
  @magpie.ticks_to_change(on) + (if @magpie.activity == :watching { Role.mate.lag } else { 0 })
}

spec fn is_in_sight(moment: Moment, patch: Patch, on: Blanket) -> Bool {
  moment.magpie.gaze().can_see(patch.place.in_mm(), on)
    or (moment.mate is some(mate) and mate.gaze().can_see(patch.place.in_mm(), on))
}

spec fn are_alarmed_by_own_sight(moment: Moment, patches: [Patch], on: Blanket) -> Bool {
  moment.magpie.is_alarmed == spots_skin(moment.magpie, patches, on)
    and if moment.mate is some(mate) { mate.is_alarmed == spots_skin(mate, patches, on) }
}

pub data Cruise { panel_number: Size, repeats: Repeats }
pub data Meal { fly: Vector, tick: Size }

pub type Game {
  pub readonly blanket: Blanket,
  pub readonly magpies: Magpies,
  pub readonly skin: Skin,
  pub readonly moments: List<Moment>,
  pub readonly stride: Stride = Stride {},
  pub readonly found: List<Cruise> = [],
  pub readonly meals: List<Meal> = [],
  pub readonly outcome: Outcome = :creeping,
}
  claim @moments.size == @skin.poses.size
  claim every moment in @moments { (moment.mate is none) == (@magpies == :one) }
  claim if @outcome == :caught { @moments[@moments.size - 1].suspicion == pounce_at }

  claim every tick, moment in @moments { keeps_time(moment, @blanket.number, tick) }
  claim every tick in 1..@moments.size {
    both_count_down(@moments[tick - 1], @moments[tick], @blanket.number)
  }

  // From the start, suspicion has risen by the patches that were spotted and by nothing else.
  claim @moments[0].suspicion == 0
  claim every tick in 1..@moments.size { follows_from(@moments[tick - 1], @moments[tick]) }

  // A chameleon that had room where it started has had room ever since.
  claim every pose in @skin.poses {
    pose.place == @skin.poses[0].place or has_room(pose.place.in_mm(), @blanket)
  }

  // Each meal is a different one of the blanket's flies, so counting them tells if all are eaten.
  claim every index, meal in @meals {
    (any fly in @blanket.flies { identical(fly, meal.fly) })
      and every other in 0..index { @meals[other].fly != meal.fly }
  }

spec fn follows_from(before: Moment, after: Moment) -> Bool {
  after.suspicion
    == if after.spotted > 0 {
      min(before.suspicion + after.spotted, pounce_at)
    } else {
      max(before.suspicion - sight.calming_a_tick, 0)
    }
}

pub fn Game.new(take on: Blanket, magpies: Magpies = :one) -> Game {
  claim result.magpies == magpies
  claim result.now().suspicion == 0

  start = Vector { x: 200.0 }
  mate = if magpies == :two { some(Magpie(on, start, role: :mate)) } else { none }
  moments: List<Moment> = [Moment { magpie: Magpie(on, start), mate }]
  Game { blanket: on, magpies, skin: Skin(Pose { place: start.in_specks() }), moments }
}

pub fn Game.ticks(self) -> Size { @moments.size - 1 }
pub fn Game.now(self) -> Moment { @moments[@ticks()] }
pub fn Game.pose(self) -> Pose { @skin.poses[@ticks()] }
pub fn Game.panel_number(self) -> Size { @blanket.cloth.panel_number_at(@pose().place) }
pub fn Game.panel(self) -> read Panel { @blanket.cloth.panels[@panel_number()] }
pub fn Game.patches_at(self, tick: Size) -> List<Patch> { @skin.patches_at(@blanket.cloth, tick) }

// Plays one tick, with the player aiming this far from the chameleon.
pub fn Game.tick(edit self, aim: Vector) {
  claim if old @outcome != :creeping { identical(self, old self) }
  claim identical(@blanket, old @blanket) and @magpies == old @magpies

  // A tick adds one pose and one moment, and never rewrites the past.
  claim if old @outcome == :creeping {
    @skin.poses == old @skin.poses + [@pose()] and identical(@moments, old @moments + [@now()])
  }

  // The stride is fitted to the panel that's under the middle of the back as the tick begins.
  spec was = old @pose()
  spec ground = old @blanket.cloth
  spec underfoot = ground.panels[ground.panel_number_at(was.place)]
  claim if old @outcome == :creeping { @stride == Stride.toward(aim, underfoot) }
  claim if old @outcome == :creeping and @stride.repeats is some(repeats) {
    @stride.velocity == underfoot.velocity_for(repeats.along, repeats.across)
  }

  // The body takes that stride wherever there's room.
  claim if old @outcome == :creeping {
    ahead = was.place.plus(@stride.velocity)
    @pose().posture == was.posture.after(@stride.velocity)
      and if has_room(ahead.in_mm(), @blanket) { @pose().place == ahead }
  }

  // The count that the coach and the trail go by is the true one.
  claim if old @outcome == :creeping {
    @now().mismatched == @patches_at(@ticks()).count(patch => patch.shown != patch.beneath)
  }

  // So is the count that suspicion rises by.
  claim if old @outcome == :creeping {
    @now().spotted == @patches_at(@ticks()).count(patch => {
      patch.shown != patch.beneath and is_in_sight(@now(), patch, @blanket)
    })
  }

  // What the first magpie does follows from itself and the chameleon, as if it were alone.
  claim if old @outcome == :creeping {
    (here, pace) = (@pose().place.in_mm(), @stride.velocity.in_mm())
    identical(@now().magpie, (old @now().magpie).after(@blanket, here, pace, @patches_at(@ticks())))
  }

  // Each bird is alarmed, and so lingers, only by what it spotted itself.
  claim if old @outcome == :creeping {
    are_alarmed_by_own_sight(@now(), @patches_at(@ticks()), @blanket)
  }

  // Skin that has reached the hedge, 140 mm short of the far end, is never held against the player.
  claim if old @outcome == :creeping {
    @now().spotted <= @patches_at(@ticks()).count(patch => {
      patch.shown != patch.beneath and not (patch.place.in_mm().x >= @blanket.length - 140.0)
    })
  }

  // It never costs more than the patches that show, and nothing while no bird is watching.
  claim @now().suspicion <= old @now().suspicion + @now().mismatched
  claim if not @now().is_watched() { @now().suspicion <= old @now().suspicion }

  claim if @now().suspicion > old @now().suspicion {
    any patch in @patches_at(@ticks()) {
      patch.shown != patch.beneath and is_in_sight(@now(), patch, @blanket)
    }
  }

  // Nobody is caught by a magpie that has its head down or is in the air.
  claim if old @outcome == :creeping and @outcome == :caught { @now().is_watched() }

  // The bird that pounces spotted skin itself in this tick, and is the first if that one did.
  claim if old @outcome == :creeping and @outcome == :caught {
    spots_skin(@now().spotter(), @patches_at(@ticks()), @blanket)
      and if spots_skin(@now().magpie, @patches_at(@ticks()), @blanket) {
        identical(@now().spotter(), @now().magpie)
      }
  }

  // Reaching the hedge wins, even in the tick that would have been caught.
  claim if old @outcome == :creeping {
    (@outcome == :home) == (@pose().place.in_mm().x >= @blanket.home_line())
      and (@outcome == :caught) == (@outcome != :home and @now().suspicion == pounce_at)
  }

  if @outcome != :creeping { return }

  @stride = Stride.toward(aim, @panel())
  pose = step(@pose(), @stride.velocity, @blanket)
  before = @now()
  @skin.move_to(pose)
  patches = @skin.patches_at(@blanket.cloth, @moments.size)
  moment = next_moment(before, @blanket, pose, @stride, patches)
  @moments.push(moment)

  if @cruise() is some(cruise) and not @found.has(cruise) { @found.push(cruise) }
  if @fly_in_reach() is some(fly) { @meals.push(Meal { fly, tick: @ticks() }) }
  if @blanket.is_in_hedge(pose.place.in_mm()) {
    @outcome = :home
  } else if moment.spotted > 0 and moment.suspicion == pounce_at {
    @outcome = :caught
  }
}

fn next_moment(before: Moment, on: Blanket, pose: Pose, pace: Stride, patches: [Patch]) -> Moment {
  claim result.spotted == patches.count(patch => {
    patch.shown != patch.beneath and is_in_sight(result, patch, on)
  })

  claim if result.spotted > 0 { spots_skin(result.spotter(), patches, on) }
  claim are_alarmed_by_own_sight(result, patches, on)

  claim both_count_down(before, result, on.number)
  claim every tick: Int {
    if keeps_time(before, on.number, tick) { keeps_time(result, on.number, tick + 1) }
  }

  (here, velocity) = (pose.place.in_mm(), pace.velocity.in_mm())
  moved = Moment {
    magpie: before.magpie.after(on, here, velocity, patches),
    mate: before.mate.map(mate => mate.after(on, here, velocity, patches)),
  }

  prove every tick: Int {
    if keeps_time(before, on.number, tick) { keeps_time(moved, on.number, tick + 1) }
  } by {
    beat.stays_on_beat(before.magpie, moved.magpie, on.number, tick)
    if before.mate is some(earlier) and moved.mate is some(mate) {
      beat.stays_on_beat(earlier, mate, on.number, tick)
    }
  }

  var suspicion: Suspicion = before.suspicion
  spotted = sight.look(edit suspicion, moved.gazes(), patches, on)
  Moment { ..moved, suspicion, mismatched: patches.count(it => it.is_mismatched()), spotted }
}

// The chameleon slides along an edge or round a thing, and stops if it's wedged between the two.
fn step(pose: Pose, velocity: Point, on: Blanket) -> Pose {
  posture = pose.posture.after(velocity)
  ahead = pose.place.plus(velocity)
  if has_room(ahead.in_mm(), on) { return Pose { place: ahead, posture } }

  aside = nudged_clear(ahead.in_mm(), on).in_specks()
  Pose { place: if has_room(aside.in_mm(), on) { aside } else { pose.place }, posture }
}

pub fn has_room(place: Vector, on: Blanket) -> Bool {
  place.x >= margin
    and place.y.abs() <= blanket.half_width - margin
    and on.things.all(thing => place.distance_to(thing.center) >= thing.kind.radius + elbow_room)
}

fn nudged_clear(place: Vector, on: Blanket) -> Vector {
  for thing in on.things {
    (away, room) = (place - thing.center, thing.kind.radius + elbow_room)

    // The extra hundredth of a millimeter outlasts the rounding to specks.
    if away.length() < room { return thing.center + away * ((room + 0.01) / away.length()) }
  }

  edge = blanket.half_width - margin
  Vector { x: max(place.x, margin), y: place.y.clamp(-edge, edge) }
}

// Whether something kept the last tick from going where it was aimed.
pub fn Game.is_blocked(self) -> Bool {
  @ticks() > 0 and @skin.poses[@ticks() - 1].place.plus(@stride.velocity) != @pose().place
}

// The cruising stride that the chameleon has just made a whole one of, if no patch is showing.
pub fn Game.cruise(self) -> Cruise? {
  repeats = try @stride.repeats
  if @now().mismatched > 0 or not @skin.has_caught_up(@stride.velocity) { return none }
  Cruise { panel_number: @panel_number(), repeats }
}

// The first blanket gives a cruising stride away, until the player has found one.
pub fn Game.shows_hint(self) -> Bool { @blanket.number == 1 and @found.is_empty() }

fn Game.fly_in_reach(self) -> Vector? {
  nose = @pose().nose().in_mm()
  @blanket.flies.first_where(fly => {
    fly.distance_to(nose) <= tongue_length and @meals.all(meal => meal.fly != fly)
  })
}
