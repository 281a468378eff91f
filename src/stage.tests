import ./geometry { Point, decimal }
import ./script

fn at(time: Tick, text: Str) -> Stage {
  stage_at(script.parse(text), time) else panic("the scene is over by then")
}

fn Stage.number_of(self, name: Str) -> Size {
  @cutouts.find_where(cutout => cutout.name == name) else panic("there's no such cutout")
}

fn Stage.figure(self, name: Str) -> Figure { @figures[@number_of(name)] }

fn rounded(place: Point) -> Text { "{decimal(place.x)} {decimal(place.y)}" }

fn Stage.place(self, name: Str) -> Text { rounded(@figure(name).pose.position) }

fn Stage.angle(self, name: Str) -> Text { decimal(@figure(name).pose.angle) }

test "every gait arrives on time, and stays there" {
  text = "cutout a at 10 20\nat 1 a {each(Gait.all).name} {each("to 110 70", "by 100 50")} in 2"
  expect at(100, text).place("a") == "10 20"
  expect at(each(300, 500), text).place("a") == "110 70"
}

test "each gait has its own path" {
  (gait, place) =
    each(("glides", "16 0"), ("moves", "10 0"), ("walks", "10 -2.97"), ("hops", "10 -10.13"))
  expect at(25, "cutout a at 0 0\nat 0 a {gait} by 64 0 in 1").place("a") == place
}

test "a new movement takes over from where the last had got to" {
  text = "cutout a at 0 0\nat 1 a glides to 50 100 in 1\nat 0 a glides to 100 0 in 2"
  expect at(100, text).place("a") == "50 0"
  expect at(150, text).place("a") == "50 50"
}

test "a cutout turns, and turns around, while it moves" {
  text = """
    cutout a at 0 0
    at 0 a glides by 100 0 in 1
    at 0 a turns to 90 in 1
    at 0 a turns around in 1
    at 2 a turns around
    """
  halfway = at(50, text)
  expect halfway.place("a") == "50 0" and halfway.angle("a") == "45"
  expect [50, 100, 250].map(time => at(time, text).figure("a").facing) == [0.0, -1.0, 1.0]
}
