// Makes the picture look like an old print: it flickers, shakes in the gate and collects dust. The
// flicker is kept faint, since strong flashing can make people ill.
import markup
import random

const flicker_and_scratches: Html = embed "art/wear.html"

const shake: Html = """
  <animateTransform attributeName="transform" type="translate" calcMode="discrete" dur="1.1s" repeatCount="indefinite" values="0 0;.4 -.7;0 .5;-.5 0;.2 .9;0 -.4;.5 .3;-.3 -.8;0 .2"/>
  """

const jumps: Html = """
  <animateTransform attributeName="transform" type="translate" calcMode="discrete" dur="1.4s" repeatCount="indefinite" values="0 0;-810 -95;-240 -660;-930 -540;-470 -210;-60 -430;-690 -700;-350 -20;-880 -330;-150 -590;-560 -480;-20 -170;-740 -610;-410 -380;-950 -40;-280 -270;-620 -130"/>
  """

pub fn age(picture: Html) -> Html {
  """
    <clipPath id="gate"><rect x="2" y="2" width="956" height="716" rx="18"/></clipPath>
    <g clip-path="url(#gate)">
    <g>{shake}
    {picture}
    </g>
    {dust()}{flicker_and_scratches}
    </g>
    """
}

// A sheet of specks and hairs, four times the size of the frame, which jumps about behind it.
fn dust() -> Html {
  var rng = random.new(4), specks = List<Html>()
  for index in 0..150 {
    x = rng.below(1920)
    y = rng.below(1440)
    shade = if index % 2 == 0 { "#fff" } else { "#000" }
    if index % 25 == 0 {
      specks.push(
        "<path d='M{x} {y}q{rng.between(-14, 14)} 9 2 14t5 12' fill='none' stroke='{shade}'/>"
      )
    } else {
      specks.push("<circle cx='{x}' cy='{y}' r='{F64(rng.between(5, 18)) / 10.0}' fill='{shade}'/>")
    }
  }

  """
    <g opacity=".45">{jumps}
    {specks}</g>
    """
}
