import ./script

// Releases the scene's first cutout, and returns where it is after that many ticks.
fn after(ticks: Tick, text: Str, velocity: Point = point(0.0, 0.0), spin: F64 = 0.0) -> Pose {
  scene = script.parse(text)
  var pose = Pose { position: scene.cutouts[0].start }
  var flight = Flight { speed: Speed { velocity, spin } }
  for now in 1..=ticks {
    drift(scene.world, scene.cutouts[0], now, edit pose, edit flight)
  }

  pose
}

test "a thrown thing follows a parabola" (across: i8, down: i8, spin: i8) {
  pose = after(200, "gravity 100\ncutout a at 0 0", point(F64(across), F64(down)), F64(spin))
  expect (pose.position - point(2.0 * F64(across), 2.0 * F64(down) + 200.0)).length() < 1e-6
  expect (pose.angle - 2.0 * F64(spin)).abs() < 1e-6
}

test "a thing comes to rest upright, on the ground or at the foot of the stage" {
  (x, floor) = each((50, 300.0), (150, 540.0))
  pose = after(900, "ground 0 100 at 300\ncutout a at {x} 0", spin: 300.0)
  expect pose.position == point(F64(x), floor) and tilt(pose.angle).abs() < 0.01
}

test "a thing that's released inside the ground doesn't jump out of it" {
  expect after(each(1, 100), "ground 0 100 at 300\ncutout a at 50 320").position.y == 320.0
}

test "even a fast thing bounces off a thin wall" {
  side = each(-1.0, 1.0)
  pose = after(50, "ground -1 1 at 0\ncutout a at {105.0 * side} 300", point(-2000.0 * side, 0.0))
  expect pose.position.x * side > 1.0
}

test "a floater settles at its draft from above or below, and goes with the current" {
  pose = after(1000, "water blue at 200\ncurrent 10\ncutout a at 0 {each(100, 400)}\nfloats 12")
  expect (pose.position.y - 212.0).abs() < 3.0 and 85.0 < pose.position.x < 100.0
}

test "anything else sinks, more slowly than it would fall" {
  text = "water blue at 200\ncutout a at 0 200"
  expect 220.0 < after(100, text).position.y < 300.0 and after(1000, text).position.y == 540.0
}

test "light things flutter down or rise, on the wind" {
  (weight, direction) = each(("flutters", 1.0), ("rises", -1.0))
  pose = after(300, "wind 20\ncutout a at 0 0\n{weight}")
  expect 40.0 < pose.position.x < 60.0 and 50.0 < pose.position.y * direction < 200.0
}

// How far the scene's first cutout goes up and down during one wave, once it has had time to
// settle.
fn bobbing(text: Str) -> F64 {
  scene = script.parse(text)
  var pose = Pose { position: scene.cutouts[0].start }, total = 0.0
  var flight = Flight { speed: Speed { velocity: point(0.0, 0.0), spin: 0.0 } }
  for now in 1..=1000 + wave_period {
    before = pose.position.y
    drift(scene.world, scene.cutouts[0], now, edit pose, edit flight)
    if now > 1000 { total += (pose.position.y - before).abs() }
  }

  total
}

test "a thing that floats on the very top of the water doesn't shiver" {
  // The water itself goes 5 up and 5 down.
  expect 9.9 < bobbing("water blue at 200\ncutout a at 0 190\nfloats 0.01") < 10.1
}

test "whatever its draft and the gravity, a floater ends up bobbing with the waves" (size: u8) {
  (gravity, scale) = (each(100, 600, 3000, 20_000), each(0.01, 0.1))
  draft = (F64(size) + 1.0) * scale
  expect bobbing("gravity {gravity}\nwater blue at 200\ncutout a at 0 190\nfloats {draft}") < 11.0
}

test "a thing that's released inside the ground slides through it, until it meets another block" {
  text = "ground 0 100 at 300\ncutout a at 50 320\n"
  expect after(200, text, point(600.0, 0.0)).position.y == 540.0
  place = after(200, text + "ground 80 90 at 310", point(600.0, 0.0)).position
  expect 50.0 < place.x < 80.0 and place.y == 320.0
}

test "a thing that slides off the ground falls freely from its last frame on top" {
  pose = after(50, "ground 0 100 at 300\ncutout a at 99.5 300", point(100.0, 0.0))
  expect (pose.position - point(149.5, 375.0)).length() < 1e-6
}
