// The parts of the set that never move: the hills, the tree and the ground, cut away.
import markup
import random
import ./layout { ground_y, trunk_x }
import ./sides { Side }
import ./tree { Branch }

const definitions: Html = embed "art/scenery.html"

pub fn sky() -> Html {
  var rng = random.new(1), stars = List<Html>()
  for _ in 0..70 {
    stars.push("<circle cx='{rng.below(960)}' cy='{rng.below(260)}' r='1.1'/>")
  }

  "{definitions}<rect width='960' height='{ground_y}' fill='url(#sky)'/><g fill='#ddd'>{stars}</g>"
}

// This goes in front of the sky, and of the sun and the moon.
pub fn land() -> Html {
  var rng = random.new(2), branches = List<Html>()
  for branch in Branch.all {
    for side in Side.all { branches.push(draw_branch(branch, side, edit rng)) }
  }

  """
    <use href="#hills"/>{foliage(edit rng)}{branches}{soil(edit rng)}<use href="#trunk"/><use href="#roots"/>
    {burrow(:left)}{burrow(:right)}
    """
}

// Clumps of leaves behind the branches, in a gray that both broods stand out against.
fn foliage(edit rng: random.Rng) -> Html {
  var clumps = List<Html>(), leaves = List<Html>()
  for branch in Branch.all {
    y = layout.branch_y(branch) - 20
    reach = layout.branch_reach(branch)
    for x in trunk_x - reach..=trunk_x + reach by 30 {
      radius = rng.between(30, 42)
      clumps.push("<circle cx='{x}' cy='{y + 32 - radius + rng.below(8)}' r='{radius}'/>")
      leaves.push(leaf(x + rng.below(20), y - rng.below(20), rng.below(360), 0.7))
    }
  }

  "<g fill='#3a3a3a' stroke='#3a3a3a' stroke-width='5'>{clumps}</g><g fill='#585858'>{clumps}</g><g fill='#666'>{leaves}</g>"
}

fn leaf(x: Int, y: Int, degrees: Int, size: F64) -> Html {
  "<use href='#leaf' transform='translate({x} {y}) rotate({degrees}) scale({size})'/>"
}

fn draw_branch(branch: Branch, side: Side, edit rng: random.Rng) -> Html {
  y = layout.branch_y(branch)
  reach = layout.branch_reach(branch) + 24
  var leaves = List<Html>()
  for distance in 20..=reach by 9 {
    x = layout.beside_trunk(side, distance)
    leaves.push(leaf(x, y + 3, rng.between(20, 160), 0.6))
  }

  tip = layout.beside_trunk(side, reach)
  for angle in [-70, -35, 0, 35, 70] {
    outward = if side is :left { 180 + angle } else { angle }
    leaves.push(leaf(tip, y, outward, 1.0))
  }

  // A tag at the tip says what a perch on this branch is worth.
  tag = layout.beside_trunk(side, reach + 4)
  """
    <g fill="#2a2a2a">{leaves}</g><path d="M{trunk_x} {y - 1}H{tip}v3L{trunk_x} {y + 9}Z" fill="#111"/>
    <circle cx="{tag}" cy="{y}" r="10" fill="#111" stroke="#ccc"/>
    <text x="{tag}" y="{y + 5}" font-size="15" fill="#fff">{branch.points}</text>
    """
}

fn soil(edit rng: random.Rng) -> Html {
  var pebbles = List<Html>(), grass = List<Html>()
  for _ in 0..150 {
    size = rng.between(1, 4)
    pebbles.push(
      "<ellipse cx='{rng.below(960)}' cy='{rng.between(438, 650)}' rx='{size + 1}' ry='{size}'/>"
    )
  }

  for x in 0..960 by 7 {
    grass.push("<path d='M{x} {ground_y}q0-5 {rng.between(-5, 5)} {-rng.between(4, 13)}'/>")
  }

  """
    <rect y="{ground_y}" width="960" height="290" fill="#1e1e1e"/><g fill="#333">{pebbles}</g>
    <g fill="none" stroke="#2c2c2c" stroke-width="1.5">{grass}</g>
    <path d="M0 {ground_y + 1}H960" stroke="#000" stroke-width="4"/>
    """
}

// A chamber with a ledge for each row of seats, and a shaft up to the surface.
fn burrow(side: Side) -> Html {
  x = layout.beside_trunk(side, 241) - 198
  hole = layout.hole_x(side)
  var ledges = List<Html>()
  for number in 0..40 by 10 {
    ledges.push("<path d='M{x + 8} {layout.seat(side, number).y + 1}h380'/>")
  }

  """
    <rect x="{x}" y="474" width="396" height="170" rx="14" fill="#6e6e6e" stroke="#000" stroke-width="3"/>
    <path d="M{hole - 22} {ground_y - 2}q8 6 6 24t-8 26h48q-6-8-8-26t6-24Z" fill="#6e6e6e"/>
    <g stroke="#3c3c3c" stroke-width="3" stroke-linecap="round">{ledges}</g>
    """
}
