// Builds a site by playing out a random history of floods, floors and pits, oldest first.
import json { Json }
import random { Rng }
import ./site { Cause, Event, Layer, Material, Site, Soil, Years }
import ./square { Square, max_side }

// A seed can be tested against a site's surface, so there have to be too many to try.
pub type Seed = Int where 0 <= it

pub type Side = Int where 2 <= it <= max_side
pub type EventCount = Int where 3 <= it <= 40

pub data Plan is Json { columns: Side = 5, rows: Side = 4, events: EventCount = 12 }

// The same plan and seed always give the same site.
pub fn build(plan: Plan, seed: Seed) -> Site {
  var builder = Builder { plan, rng: random.new(seed), site: bare_rock(plan) }
  for event in draw_history(plan.events, edit builder.rng) {
    match event.material.cause {
      :flood => builder.flood(event)
      :floor => builder.lay_floor(event)
      :pit => builder.dig_pit(event)
    }
  }

  builder.site
}

fn bare_rock(plan: Plan) -> Site {
  squares = rectangle(Square { column: 0, row: 0 }, plan.columns, plan.rows)
  Site { stacks: Map.of(squares, square => (square, List<Soil>())) }
}

fn rectangle(corner: Square, columns: Int, rows: Int) -> List<Square> {
  List.filled_by(columns * rows, i => {
    Square { column: corner.column + i % columns, row: corner.row + i / columns }
  })
}

// Dealing causes from a fixed mix means that every history has all three.
const cause_mix: [Cause; 5] = [:flood, :pit, :floor, :flood, :pit]

fn draw_history(count: EventCount, edit rng: Rng) -> List<Event> {
  var causes = List.filled_by(count, i => cause_mix[i % cause_mix.size])
  rng.shuffle(edit causes)
  layers = rng.sample(List.filled_by(900, i => Layer(100 + i)), count)

  var newest_first = List<Event>(), age = rng.between(300, 800)
  for i, cause in causes {
    age += rng.between(80, 400)
    material = draw_material(cause, edit rng)
    inherited_years = draw_inherited_years(material, edit rng)
    newest_first.push(Event { layer: layers[i], material, age, inherited_years })
  }

  newest_first.reversed()
}

fn draw_material(cause: Cause, edit rng: Rng) -> Material {
  match cause {
    :flood => :flood_sand
    :floor => :clay
    :pit => if rng.chance(0.5) { :blown_sand } else { :backfill }
  }
}

// Wind shows every grain to the sun, a muddy flood may not, and a shovel seldom does.
fn draw_inherited_years(material: Material, edit rng: Rng) -> Years {
  chance = match material {
    :blown_sand | :clay => 0.0
    :flood_sand => 0.3
    :backfill => 0.9
  }

  if rng.chance(chance) { rng.between(700, 2_500) } else { 0 }
}

type Builder { plan: Plan, rng: Rng, site: Site }

type Edge = west | east | north | south

// A flood comes in over one edge, and its sand thins as it goes.
fn Builder.flood(edit self, event: Event) {
  edge = Edge.all[@rng.below(Edge.all.size)]
  across = if edge is :west | :east { @plan.columns } else { @plan.rows }
  reach = @rng.between(across.ceil_div(2), across)
  deepest_cm = @rng.between(8, 24)
  for square in @site.stacks.keys() {
    distance = match edge {
      :west => square.column
      :east => across - 1 - square.column
      :north => square.row
      :south => across - 1 - square.row
    }

    if distance < reach {
      @deposit(square, event, deepest_cm * (reach - distance) / reach + @rng.between(1, 2))
    }
  }
}

fn Builder.lay_floor(edit self, event: Event) {
  for square in @draw_area(2, 3) { @deposit(square, event, @rng.between(5, 10)) }
}

// A pit is dug down through whatever is there, even into bedrock, and then fills to the brim.
fn Builder.dig_pit(edit self, event: Event) {
  depth_cm = @rng.between(12, 30)
  for square in @draw_area(1, 2) {
    cut(edit @site.stacks[square], depth_cm)
    @deposit(square, event, depth_cm)
  }
}

fn cut(edit stack: List<Soil>, depth_cm: Int) {
  var left_cm = depth_cm
  while not stack.is_empty() and stack[0].thickness_cm <= left_cm {
    left_cm -= stack.remove(0).thickness_cm
  }

  if not stack.is_empty() { stack[0].thickness_cm -= left_cm }
}

// Picks a rectangle that fits on the site.
fn Builder.draw_area(edit self, shortest_side: Int, longest_side: Int) -> List<Square> {
  columns = @rng.between(shortest_side, min(longest_side, @plan.columns))
  rows = @rng.between(shortest_side, min(longest_side, @plan.rows))
  column = @rng.between(0, @plan.columns - columns)
  row = @rng.between(0, @plan.rows - rows)
  rectangle(Square { column, row }, columns, rows)
}

fn Builder.deposit(edit self, square: Square, event: Event, thickness_cm: Int) {
  soil = Soil { event, thickness_cm, lab_error: @rng.between(-50, 50) }
  @site.stacks[square].insert(0, soil)
}
