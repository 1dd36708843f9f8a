// Builds the surfaces of all an effect's obstacles, in groups, and the tables that find them.
part interiors

import ./bodies { Body }
import ./effect { Obstacle, Shape }
import ./fitting { fitted_box }
import ./geometry { Point }
import ./lanes { each_lane }
import ./layout { Layout, Site }
import ./nearby { Groups, Nearby, most_groups, place_of }
import ./outline { Outline }
import ./plugs { drop_repeated_plugs, plug_reach }
import ./rounding { blur_share, flush_share, skin_share }
import ./surfaces { Disc, Face, Group }

// Floors and the tops of boxes, by their groups' places. That's where particles come to rest, and
// so where most contacts are. A ledge has to be a group by itself.
pub data Ledges {
  groups: Groups = 0,
  level: [F32; most_groups] = [0.0; most_groups],
  bounce: [F32; most_groups] = [0.0; most_groups],
  friction: [F32; most_groups] = [0.0; most_groups],

  // The longest path that needs no slack at any of them.
  longest_path: F32 = F32.infinity(),
}

pub data Scenery {
  groups: List<Group>,
  nearby: Nearby,
  ledges: Ledges,

  // Walls may slant, and then no outline fits them, so `nearby` doesn't find any.
  walls: List<(Face, Groups)>,

  // How far beyond its outline any obstacle might act, by its skin and by rounding.
  margin: F32,

  // The same, with room for sunk boxes and for plugs.
  outreach: F32,

  // The groups with a circle or a slanted wall. Other surfaces put a particle exactly on them.
  rounded: Groups,
  insides: Insides,
}

pub fn Scenery.of(obstacles: [Obstacle], gravity: Point) -> Scenery {
  listed = obstacles.map(Body.of)
  ordered = listed.sorted_by(body => body.shape is :circle(_, _))
  var interiors = List<Interior?>()
  groups = groups_of(ordered, Layout.of(listed), site => interiors.push(Interior.of(site, gravity)))
  insides = Insides.of(ordered, interiors)

  var outlines = List<Outline?>(), walls = List<(Face, Groups)>()
  var ledges = Ledges {}, extent: F32 = 0.0, rounded: Groups = 0
  for at, members in ordered.chunks(group_size_for(ordered.size)) {
    (group, bit) = (groups[at], u32(1) << at)
    var around: Outline? = none
    for body in members {
      if body.shape is :wall(through, facing) {
        walls.push((Face.of_wall(through, facing, body.surface), bit))
      } else {
        around = body.outline.union(around else body.outline)
        extent = max(extent, body.outline.extent())
      }
    }

    outlines.push(around)
    if members is [only] and has_ledge(only.shape) { ledges.add(group.faces[0], bit) }
    if not group.discs.is_empty() or group.faces.any(face => face.is_slanted()) { rounded |= bit }
  }

  margin = 3.0 * extent * skin_share
  outreach = margin + insides.sinking + max(plug_reach(groups), plug_reach(insides.groups))
  Scenery { groups, nearby: Nearby.of(outlines), ledges, walls, margin, outreach, rounded, insides }
}

pub inline fn Scenery.all_groups(self) -> Groups { u32((1 << @groups.size) - 1) }

// Whether a point is further behind a surface than rounding could have left it. Only a particle
// that was born behind a floor or a wall can be.
pub inline fn Scenery.is_buried(self, point: Point, normal: Point, level: F32) -> Bool {
  level - normal.dot(point) > @margin_at(point)
}

// Over 80 times what any surface could round by at a point.
pub inline fn Scenery.margin_at(self, point: Point) -> F32 {
  @margin + point.taxicab_length() * skin_share
}

fn group_size_for(body_count: Size) -> Size { max(body_count.ceil_div(most_groups), 1) }

// Cuts a list of bodies into groups, and fits each to its neighbors in a layout. Finding those is
// slow, so `visit` is shown each body's site on the way.
fn groups_of(ordered: [Body], layout: Layout, visit: fn(Site)) -> List<Group> {
  var groups = List<Group>()
  for members in ordered.chunks(group_size_for(ordered.size)) {
    var group = Group {}
    for body in members {
      site = layout.site_of(body)
      add_surfaces(edit group, site)
      visit(site)
    }

    groups.push(group)
  }

  drop_repeated_plugs(edit groups)
  groups
}

// Adds the faces, discs and plugs that stand for a body.
pub fn add_surfaces(edit group: Group, site: Site) {
  Body { shape, surface, .. } = site.body
  match shape {
    :floor(y) => group.faces.push(Face.of_wall(Point(0.0, y), 0.0, surface))
    :wall(through, facing) => group.faces.push(Face.of_wall(through, facing, surface))
    :box(_, _) => {
      box = fitted_box(site)
      group.faces.append(take box.faces)
      group.plugs.append(take box.plugs)
    }
    :circle(center, radius) => {
      skin = min((center.length() + radius) * skin_share, radius / 2.0)
      group.discs.push(Disc { center, radius, core: radius - skin, surface })
    }
  }
}

// Rounding could put a particle that lands on a very thin box within reach of its underside.
fn has_ledge(shape: Shape) -> Bool {
  match shape {
    :floor(_) => true
    :box(top_left, bottom_right) => bottom_right.y - top_left.y >= 0.001
    :wall(_, _) | :circle(_, _) => false
  }
}

fn Ledges.add(edit self, top: Face, group: Groups) {
  @groups |= group
  @level[place_of(group)] = top.level
  @bounce[place_of(group)] = top.surface.bounce
  @friction[place_of(group)] = top.surface.friction
  @longest_path = min(@longest_path, top.depth / blur_share)
}
