// The card beside the map. It shows the selected clue's line, or else how a clue works.
import icons { Icon }
import ../game
import ../rules/chain { best_chain }
import ../rules/route { Route }
import ../words
import ./profile { Ascent, Profile, facing }
import ./scrolling { keep_with_map }
import ./tent { Tent }

const example = [4, 1, 2, 5, 3]

pub view Guide() {
  <section class="card guide" class.reporting={game.selected_route is not none}>
    if game.selected_route is some(route) { <RouteReport route={route}/> } else { <Example/> }
  </section>
}

view Example() {
  <Profile heights={example} ghosts={[]} label="Five peaks, of heights {words.listed(example)}">
    <Ascent heights={example} camps={[1, 2, 3]} heading={:forward} clue={3} look={:plain}/>
    <Ascent heights={example.reversed()} camps={[0, 4]} heading={:backward} clue={2} look={:rival}/>
  </Profile>
  <div class="words">
    <h2>"A clue counts camps"</h2>
    <p>
      "A team may skip any peaks it likes, but each camp must be higher than its last. "
      "Its clue is the most camps it could make."
    </p>
    <p>
      "From the left, passing the 4 by allows " <b class="first">"3 camps"</b> ", on 1, 2 and 5. "
      "From the right, nothing beats " <b class="second">"2 camps"</b> ", such as 3 and 4."
    </p>
    <p class="prompt">"Select a clue to see its team’s best chain."</p>
  </div>
}

view RouteReport(route: Route) {
  live heading = route.team.heading
  live best: List<Int> = if route.verdict is :short(heights) { heights } else { [] }

  task come_into_view {
    restart on route

    await keep_with_map("report", only_on_small_screen: true)
  }

  <div class="side-view">
    <Profile
      heights={facing(route.entries, @heading)}
      ghosts={facing(@best, @heading)}
      label={words.side_view_label(route.team.line)}
    >
      if not @best.is_empty() and @best != route.entries {
        <Ascent
          heights={@best}
          camps={best_chain(@best)}
          heading={@heading}
          clue={route.clue}
          look={:imagined}
        />
      }
      <Ascent
        heights={route.entries}
        camps={route.camps}
        heading={@heading}
        clue={route.clue}
        look={:plain}
      />
    </Profile>
  </div>
  <div id="report" class="words">
    <button class="icon small close" aria-label="Deselect the clue" on.click={game.deselect()}>
      <Icon name={icons.x}/>
    </button>
    <header>
      <h2>{words.team_name(route.team)}</h2>
      <Tally route={route}/>
    </header>
    <p class="report" role="status">
      <b class.good={route.verdict == :met} class.bad={route.verdict.is_broken()}>
        {words.headline(route)}
      </b>
      " {words.report(route)}"
    </p>
  </div>
}

// A tent for each camp that's been made, is still to make, is one too many or is out of reach.
view Tally(route: Route) {
  live count = max(route.clue, route.camps.size)

  <svg class="tally" viewBox="0 0 {@count * 22} 20" width={@count * 22} aria-hidden="true">
    for i in 0..@count {
      <g
        class.made={i < route.camps.size}
        class.extra={i >= route.clue}
        class.missing={i >= route.clue + route.error()}
      >
        <Tent x={F64(i * 22 + 11)} y={18.0} width={20.0}/>
        if i >= route.clue + route.error() {
          <path class="cross" d="M {i * 22 + 5} 5 l 12 12 m 0 -12 l -12 12"/>
        }
      </g>
    }
  </svg>
}
