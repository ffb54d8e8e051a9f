// Rings and threads of light, which point things out.
import gpu
import graphics { RenderPass }
import math { pi }
import shading { Quad, Rgb, Rgba, Vec2, saturate, sin, white }
import ../market/calendar { Custom, week_length }
import ../market/market { Market }
import ../market/money { Money }
import ../market/stalls { Stall }
import ../rules/ledger { Coin }
import ../rules/rota { Member }
import ../show { Show }
import ../sight { ring_radius, ring_swell }
import ./dial { Dial }
import ./palette { dye_color }

// A line that keeps `radius` away from a segment. So it's a ring if the segment is only a point.
pub data Mark { from: Vec2, to: Vec2, radius: F32 = 0, color: Rgba }

pub fn of(show: Show) -> List<Mark> {
  dial = Dial.at(show.watched)
  var marks = unveiling(show.market) + braid(show.market, dial)
  if show.focus is :coin(coin) { marks.append(journey(coin, show.market.money, dial)) }

  marks
}

fn ring(at: Vec2, radius: F32, color: Rgba) -> Mark { Mark { from: at, to: at, radius, color } }

fn bright(member: Member) -> Rgb { dye_color(u8(member)) * 2 }

// Ripples spread from a new purchase as its owner sets it down.
fn unveiling(market: Market) -> List<Mark> {
  age = F32(market.now() % week_length - Custom.unveil.starts_at) / 3000
  owner = market.money.tontine.rota.takers.last() else return []
  count = market.circle.unveiled[owner]
  if not (0 <= age < 1) or count > 3 { return [] }

  at = Stall.of_member(owner).block().yard(count - 1)
  List.filled_by(3, k => ring(at, 4.5 + age * F32(k) * 7, bright(owner).with_alpha(1 - age)))
}

// Two friends who have swapped turns are joined by a braid of their colors until the pot is taken.
fn braid(market: Market, dial: Dial) -> List<Mark> {
  swap = market.swaps.fresh_swap(market.money) else return []
  (from, to) = (market.place_of(swap.friend), market.place_of(swap.asker))
  strand(from, to, dial, 0, bright(swap.friend)) + strand(from, to, dial, pi, bright(swap.asker))
}

// A followed coin has a ring round it, and trails a thread with a knot wherever it changed hands.
fn journey(coin: Coin, money: Money, dial: Dial) -> List<Mark> {
  (place, color) = (money.place_of(coin), (dye_color(money.swarm.specks[coin].dye) * 2).opaque())
  stops = money.trails[coin].stops.map(stop => stop.at)
  var marks = thread(stops + [place], color)
  for stop in stops { marks.push(ring(stop, 0.6, color)) }
  marks.push(ring(place, 0.25, color))
  marks.push(ring(place, ring_radius + dial.wave(4, 0) * ring_swell, (white * 2).opaque()))
  marks
}

const strand_pieces = 120

fn strand(from: Vec2, to: Vec2, dial: Dial, phase: F32, color: Rgb) -> List<Mark> {
  (length, sideways) = ((to - from).length(), (to - from).normalize_or_zero().perpendicular())
  points = List.filled_by(strand_pieces + 1, k => {
    along = F32(k) / strand_pieces
    from.mix(to, along) + sideways * (
      sin(along * pi) * length * 0.1 + dial.wave(-2, along * length * 0.35 - phase) * 1.1
    )
  })

  thread(points, color.opaque())
}

fn thread(points: [Vec2], color: Rgba) -> List<Mark> {
  List.filled_by(points.size - 1, k => Mark { from: points[k], to: points[k + 1], color })
}

// A dark edge goes under all of the marks first, so that they show against the brightest mats.
pub fn draw(edit pass: RenderPass, marks: [Mark], thickness: F32, blur: F32) {
  buffer = gpu.Buffer.of(marks)
  draw_lines(edit pass, buffer, thickness * 2.4, 0, blur)
  draw_lines(edit pass, buffer, thickness, 1, blur)
}

fn draw_lines(
  edit pass: RenderPass,
  marks: gpu.Buffer<Mark>,
  thickness: F32,
  brightness: F32,
  blur: F32,
) {
  pass.draw_quads(
    marks,
    :alpha,
    mark => Quad.stroke(mark.from, mark.to, mark.radius + thickness + blur),
    (pixel, mark) => {
      cover = saturate(0.5 + (thickness / 2 - mark.distance(pixel.position_2d())) / blur)
      (mark.color.rgb() * brightness).with_alpha(mark.color.a * cover)
    },
  )
}

fn Mark.distance(self, place: Vec2) -> F32 {
  span = @to - @from
  along = saturate((place - @from).dot(span) / max(span.length_squared(), 0.0001))
  ((place - @from - span * along).length() - @radius).abs()
}
