// Draws a scene as SVG.
import markup
import ./animation { curve, transformed }
import ./film { ArmReel, Film, Reel }
import ./geometry { Point, decimal }
import ./physics { wave_height, wave_length, wave_shift }
import ./scene { Arm, Cutout, Leg, Outline, Scene, Shape, Water }
import ./track { Track }

// The clip path hides what's off stage, even in a frame that's wider than the picture.
pub fn draw(scene: Scene, film: Film) -> Text {
  var layers = List<Html>()
  for thing, cutout in scene.cutouts { layers.push(draw_cutout(cutout, film.reels[thing])) }

  if scene.world.water is some(water) { layers.insert(water.layer, draw_water(water, scene, film)) }

  (width, height) = (scene.world.size.x, scene.world.size.y)
  picture: Html = """
    <svg xmlns="http://www.w3.org/2000/svg" width="{width}" height="{height}" viewBox="0 0 {width} {height}">
    <title>{scene.title}</title>
    <rect width="{width}" height="{height}" fill="{scene.sky}"/>
    <clipPath id="stage-{width}x{height}"><rect width="{width}" height="{height}"/></clipPath>
    <g clip-path="url(#stage-{width}x{height})">
    {layers}</g></svg>

    """
  picture.xml()
}

// A cutout is never drawn inside its carrier's group, so each has one unbroken path over the stage.
fn draw_cutout(cutout: Cutout, reel: Reel) -> Html {
  shapes = cutout.shapes.map(draw_shape)
  if cutout.is_scenery() { return "{shapes}" }

  var legs = List<Html>()
  for number, leg in cutout.legs { legs.push(draw_leg(leg, reel.legs[number])) }
  var body = transformed(:scale, reel.scale, "{legs}{shapes}")
  for number, arm in cutout.arms { body.add(draw_arm(arm, reel.arms[number])) }
  placed = transformed(:translate, reel.position, transformed(:rotate, reel.angle, body))
  "<g><title>{cutout.name}</title>{placed}</g>\n"
}

// The foot points to the right, as a cutout with legs is drawn facing that way.
fn draw_leg(leg: Leg, swing: Track) -> Html {
  outline: Outline = :stroke(leg.width, "M0,0 L{pair(leg.foot - leg.hip)} h{leg.width / 2.0}")
  limb = transformed(:rotate, swing, draw_shape(Shape { color: leg.color, outline }))
  "<g transform=\"translate({pair(leg.hip)})\">{limb}</g>\n"
}

fn draw_arm(arm: Arm, reel: ArmReel) -> Html {
  hand =
    transformed(:translate, reel.hand, "<circle r=\"{arm.width * 0.75}\" fill=\"{arm.color}\"/>")
  """
    <g fill="none" stroke="{arm.color}" stroke-width="{arm.width}" stroke-linecap="round">{curve(reel.curve)}</g>
    {hand}
    """
}

// The water starts off stage, by as many whole waves as will slide in before the scene ends.
fn draw_water(water: Water, scene: Scene, film: Film) -> Html {
  (size, half) = (scene.world.size, wave_length / 2.0)
  left = -wave_length * (wave_shift(scene.end()) / wave_length).ceil()
  var outline = "M{left},{water.level} q{half / 2.0},{2.0 * wave_height} {half},0"
  var x = left + half
  while x < size.x {
    outline += " t{half},0"
    x += half
  }

  outline += " V{size.y} H{left} Z"
  transformed(:translate, film.waves, """
    <path d="{outline}" fill="{water.color}" opacity="0.4"/>
    """)
}

fn draw_shape(shape: Shape) -> Html {
  color = shape.color
  element: Html = match shape.outline {
    :ellipse(center, radii) => """
      <ellipse cx="{center.x}" cy="{center.y}" rx="{radii.x}" ry="{radii.y}" fill="{color}"/>
      """
    :rectangle(corner, size) => """
      <rect x="{corner.x}" y="{corner.y}" width="{size.x}" height="{size.y}" fill="{color}"/>
      """
    :polygon(corners) => """
      <polygon points="{corners.map(pair).join(" ")}" fill="{color}"/>
      """
    :path(commands) => """
      <path d="{commands}" fill="{color}"/>
      """
    :stroke(width, commands) => """
      <path d="{commands}" fill="none" stroke="{color}" stroke-width="{width}" stroke-linecap="round" stroke-linejoin="round"/>
      """
  }

  "{element}\n"
}

fn pair(place: Point) -> Text { "{decimal(place.x)},{decimal(place.y)}" }
