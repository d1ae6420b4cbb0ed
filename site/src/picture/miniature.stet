// The small picture of a pile that's on a card. It's drawn with a pen, so it needs no GPU.
import browser
import math { tau }
import shading { Rgb }
import ../dot
import ../shelf { Card }
import ../units { Point, bead_radius, point }

// The canvas's size, in its own pixels. The floor is `floor_y` down from its top.
pub const width = 720.0
pub const height = 288.0
const floor_y = 276.0

// Piles that fit in this many links share one scale, so that the eye can compare them.
const least_span = 96.0
const margin = 3.0

// A bead, in the canvas's pixels.
pub data Disc { at: Point, radius: F64, color: Rgb }

// The pile from the bottom up, so that later folds cover earlier ones, as they do on the floor.
pub fn discs(card: Card) -> List<Disc> {
  places = card.pour.pile.map(dot.place)
  var low = places[0], high = places[0]
  for at in places { (low, high) = (low.min(at), high.max(at)) }
  scale = min(width / max(high.x - low.x + margin * 2.0, least_span), floor_y / (high.y + margin))
  middle = (low.x + high.x) / 2.0

  colors = card.threading.colors()
  List.filled_by(places.size, number => Disc {
    at: point(
      width / 2.0 + (places[number].x - middle) * scale,
      floor_y - places[number].y * scale,
    ),
    radius: bead_radius * scale,
    color: colors[number],
  })
}

pub fn draw(card: Card, canvas: HTMLCanvasElement) {
  pen = canvas.get_context("2d") else return
  pen.fill_style = "#05080f"
  pen.fill_rect(0, floor_y, width, height - floor_y)

  // A little shade around each bead sets it off from the ones behind it.
  pen.stroke_style = "rgb(0 0 0 / 0.3)"
  for disc in discs(card) {
    color = disc.color.to_srgb() * 255.0
    pen.fill_style = "rgb({color.r.round()} {color.g.round()} {color.b.round()})"
    pen.line_width = disc.radius * 0.6
    pen.begin_path()
    pen.arc(disc.at.x, disc.at.y, disc.radius, 0, tau)
    pen.stroke()
    pen.fill()
  }
}
