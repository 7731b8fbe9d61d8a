// The finished grid, which rises from the flat map into a range that can be turned.
import extra/gestures
import ../game
import ../rules/clues { Team }
import ../rules/grid { Cell }
import ../rules/route { Route }
import ../scene/camera { Camera, Spot, is_facing, slab_corners }
import ../scene/signs { side_on, sign_point }
import ../scene/terrain { Terrain, summit }
import ../words
import ./tent { Tent }

const rise_ms = 2400.0
const turn_ms = 400.0
const slab_depth = 0.35

pub view Range(edit degrees: F64) {
  var progress = if is_motion_reduced() { 1.0 } else { 0.0 }
  var pointers = gestures.Pointers.new()

  live terrain = Terrain(game.climb.entries, game.ticket.seed())
  live rise = eased(@progress)
  live camera = Camera(game.size, @degrees, @rise)
  live half = (game.size + 2) * 50

  task rise_up {
    var last_frame = await Window.next_frame()
    while @progress < 1.0 {
      now = await Window.next_frame()

      // A hidden tab gets no frames, so a long gap only counts for a little.
      @progress = min(@progress + min(now - last_frame, 100.0) / rise_ms, 1.0)
      last_frame = now
    }
  }

  task face_the_team {
    restart on game.selected_team

    team = game.selected_team else return
    (from, to) = (@degrees, side_on(team, @degrees))
    if not is_motion_reduced() {
      start = await Window.next_frame()
      loop {
        before = @degrees
        share = (await Window.next_frame() - start) / turn_ms
        if @degrees != before { return }  // The player has taken over.
        if share >= 1.0 { break }
        @degrees = from + (to - from) * eased(share)
      }
    }

    @degrees = to
  }

  // A drag across the whole picture turns the range by most of a circle.
  fn drag(share_of_width: F64) {
    @degrees = (@degrees - 280.0 * share_of_width + 180.0).floor_mod(360.0) - 180.0
  }

  <svg
    class="range-view"
    viewBox="{-@half} {-@half} {@half * 2} {@half * 2}"
    role="group"
    aria-label="The finished range"
    on.pointerdown={@pointers.press(event)}
    on.pointermove={if @pointers.move(event) is some(motion) { drag(motion.dx / event.width) }}
    on.pointerup={@pointers.lift(event)}
    on.pointercancel={@pointers.cancel(event)}
  >
    <Slab camera={@camera}/>
    for route in game.routes key route.team { <Pole team={route.team} camera={@camera}/> }
    <g class="land">
      for i, polygon in @terrain.seen_by(@camera) key i {
        <polygon
          points={polygon.points}
          style.color="rgb({polygon.color.red} {polygon.color.green} {polygon.color.blue})"
        />
      }
    </g>
    if @progress < 1.0 {
      <g class="fading" opacity={1.0 - @rise}>
        for cell in game.climb.entries.cells() key cell {
          <HeightLabel cell={cell} camera={@camera}/>
        }
      </g>
    }
    if game.selected_route is some(route) { <HighRoute route={route} camera={@camera}/> }
    // The clues are drawn last, so that nothing covers them.
    for route in game.routes key route.team { <Post route={route} camera={@camera}/> }
  </svg>
}

fn is_motion_reduced() -> Bool { Window.matches_media("(prefers-reduced-motion: reduce)") }

fn eased(share: F64) -> F64 { share * share * (3.0 - 2.0 * share) }

// The block of earth that the range stands on.
view Slab(camera: Camera) {
  live top = slab_corners(game.size, 0.0).map(corner => camera.see(corner))
  live bottom = slab_corners(game.size, -slab_depth).map(corner => camera.see(corner))

  for side in 0..@top.size {
    next = (side + 1) % @top.size
    if is_facing(@top[side], @bottom[side], @bottom[next]) {
      <polygon
        class="earth"
        class.shaded={side % 2 == 1}
        points={outline([@top[side], @bottom[side], @bottom[next], @top[next]])}
      />
    }
  }
  <polygon class="ledge" points={outline(@top)}/>
}

fn outline(spots: [Spot]) -> Text { spots.map(spot => spot.pair()).join(" ") }

view Pole(team: Team, camera: Camera) {
  live foot = spot_of(team.cell(-1, game.size), camera)
  live top = camera.see(sign_point(team, game.size, camera))

  <polyline class="pole" points={outline([@foot, @top])}/>
}

// A larger range is drawn smaller, and this keeps its numbers the same size.
live lettering = F64(game.size + 2) / 7.0

// A clue, on the ledge or on its pole. Pressing it doesn't start a drag.
view Post(route: Route, camera: Camera) {
  live spot = camera.see(sign_point(route.team, game.size, camera))

  <g
    class="post"
    role="button"
    tabindex="0"
    transform="translate({@spot.pair()}) scale({@lettering})"
    aria-label={words.clue_label(route)}
    aria-pressed={route.team == game.selected_team}
    on.pointerdown={event.stop_propagation()}
    on.click={game.toggle_clue(route.team)}
    on.keydown.enter={if not event.repeat { game.toggle_clue(route.team) }}
    on.keydown.space.prevent={if not event.repeat { game.toggle_clue(route.team) }}
  >
    <ellipse rx="19" ry="16"/>
    <text y="9">{route.clue}</text>
  </g>
}

// A cell's summit, or the ground for a cell beyond the edge.
fn spot_of(cell: Cell, camera: Camera) -> Spot {
  camera.see(summit(cell, game.climb.entries.at(cell), game.size))
}

view HeightLabel(cell: Cell, camera: Camera) {
  <text class="summit-height" y="8" transform="translate({spot_of(cell, camera).pair()})">
    {game.climb.entries.at(cell)}
  </text>
}

// The selected team's rope, from its clue to each of its camps.
view HighRoute(route: Route, camera: Camera) {
  live camps = route.camps.map(position => spot_of(route.team.cell(position, game.size), camera))
  live post = spot_of(route.team.cell(-1, game.size), camera)
  live rope = outline([@post] + @camps)

  <g class="high-route">
    <polyline class="casing" points={@rope}/>
    <polyline class="high-rope" points={@rope}/>
    for i, camp in @camps key i {
      <Tent x={camp.x} y={camp.y + 4.0} width={26.0 * @lettering}/>
      <text class="summit-height" y="-23" transform="translate({camp.pair()}) scale({@lettering})">
        {route.entries[route.camps[i]]}
      </text>
    }
  </g>
}
