// Runs a world with no page, and does to it what a viewer would.
import ../camera { Camera }
import ../units { Point, point }
import ../world { Order, World }
import ./checks { next_frame }

// The point of a camera's window that shows a place in the room. The tests work this out for
// themselves, and don't ask `Camera.from_room`.
pub fn in_window(camera: Camera, at: Point) -> Point {
  corner = camera.to_room(point(0, 0))
  (at - corner) / (camera.to_room(point(1, 1)) - corner)
}

pub fn press_at(world: World, at: Point) -> Order { :press(in_window(world.camera, at)) }

pub fn move_to(world: World, at: Point) -> Order { :move(in_window(world.camera, at)) }

// Every frame of this is checked.
pub fn run(edit world: World, seconds: F64) {
  for _ in 0..(seconds * 60.0).round().to_int_clamped() { next_frame(edit world) }
}

// Presses at the first place, and moves on to each of the others in half a second.
pub fn carry(edit world: World, path: [Point]) {
  world.obey(press_at(world, path[0]))
  for leg in 1..path.size {
    for k in 1..=30 {
      world.obey(move_to(world, path[leg - 1].mix(path[leg], F64(k) / 30.0)))
      next_frame(edit world)
    }
  }
}

pub fn drag(edit world: World, path: [Point]) {
  carry(edit world, path)
  world.obey(:release)
}

pub fn loose_end(world: World) -> Point {
  world.chain.loose_end(world.jar.pose()) else panic("part of the chain is in flight")
}
