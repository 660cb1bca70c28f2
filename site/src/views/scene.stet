// The yard as it looks at one moment of the week.
import ../playback
import ../report/events { Crushing }
import ../report/timeline { clock }
import ../report/words
import ../rules/stone { Tons, figure, weight }
import ../rules/yard { Bay, Pile, Stock }
import ../state
import ./scene_art { Crusher, Textures, Truck }
import ./scene_layout { Heap, Layout, fit_name, gantry, ground, share, wall_height }

// How long a truck takes to drive out of the picture, in ticks.
const drive_ticks = 150

live layout = Layout.of(state.plan.yard())

live run = if playback.snapshot.work is some(:crushing(crushing)) {
  some(copy crushing)
} else {
  none
}

pub view Scene() {
  live yard = state.plan.yard()

  <section class="scene" class.playing={playback.is_playing} aria-label="The yard">
    <Caption/>
    <div class="window">
      <svg
        viewBox="0 0 {@layout.width} 262"
        style.min-width="{@layout.width * 3 / 4}px"
        role="img"
        aria-label="The piles, the crusher and the bays"
      >
        <Textures/>
        <rect class="ground" y={ground} width={@layout.width} height="90"/>
        <rect class="road" y="224" width={@layout.width} height="38"/>
        for at, pile in @yard.piles {
          <RubblePile at={at} pile={pile} tons={playback.snapshot.piles[at]}/>
        }
        for at, bay in @yard.bays {
          <StorageBay at={at} bay={bay} stock={playback.snapshot.stocks[at]}/>
        }
        <Machine/>
        <Trucks/>
      </svg>
    </div>
  </section>
}

view Caption() {
  live now = playback.snapshot

  <p class="caption">
    <strong>"{@now.day.label} {clock(@now.minute)}"</strong>
    <span>
      if @now.work is some(work) {
        {words.describe(work, state.plan.yard())}
      } else {
        "The crusher is stopped"
      }
    </span>
  </p>
}

view RubblePile(at: Size, pile: Pile, tons: Tons) {
  live is_here = not playback.snapshot.day.is_before(pile.arrives)
  live largest = state.plan.yard().piles.map(it => it.tons).max() else 0
  live scale = share(tons, @largest).sqrt()

  <g class="pile" transform="translate({@layout.pile_center(at)} {ground})">
    <path
      class="rubble"
      class.expected={not @is_here}
      data-rubble={pile.rubble}
      transform="scale({@scale.to_fixed(3)})"
      d="M-50,0 L-41,-17 -33,-24 -26,-45 -15,-54 -9,-72 2,-78 11,-64 21,-57 26,-38 38,-26 43,-10 50,0 Z"
    />
    <text class="name" y="17">{fit_name(pile.name, @layout.pile_width)}</text>
    <text y="31">
      if @is_here { {pile.rubble.label} } else { "Due {pile.arrives.short}" }
    </text>
    <text class="tons" y="45">{weight(tons)}</text>
  </g>
}

view StorageBay(at: Size, bay: Bay, stock: Stock) {
  live fullness = share(stock.tons, bay.capacity)
  live heap = Heap.of(@fullness)
  live half = @layout.bay_width / 2
  live is_filling = @run is some(crushing) and crushing.outputs.any(output => output.bay == at)

  <g
    class="storage"
    transform="translate({@layout.bay_center(at)} {ground})"
    data-quality={stock.product.quality}
    data-grade={stock.product.grade}
  >
    <rect class="back-wall" x={-@half} y={-wall_height} width={2 * @half} height={wall_height}/>
    if @is_filling {
      <path class="stream" d="M0,{gantry - ground} V-{@heap.height().to_fixed(1)}"/>
    }
    <path class="heap" d={@heap.path(2 * @half - 8)}/>
    <path class="texture" d={@heap.path(2 * @half - 8)}/>
    for x in [-@half, @half] key x {
      <rect class="side-wall" x={x - 4} y={-wall_height} width="8" height={wall_height}/>
    }
    <text class="name" y="17">{fit_name(bay.name, @layout.bay_width)}</text>
    <text y="31">
      if stock.tons > 0 { {stock.product.label()} } else { "Empty" }
    </text>
    <text class="tons" class.full={@fullness >= 0.95} y="45">
      "{figure(stock.tons)} of {weight(bay.capacity)}"
    </text>
  </g>
}

view Machine() {
  live setup = if playback.snapshot.setup is some(at) {
    state.plan.yard().setups.get(at)
  } else {
    none
  }

  live belt = "M{@layout.crusher + 150},{ground - 48} L{@layout.first_bay - 14},{gantry} H{@layout.width - 16}"

  <g class="machine">
    <path class="belt" d={@belt}/>
    <path class="rollers" class.running={@run is not none} d={@belt}/>
    if @run is some(crushing) { <FeedLine crushing={crushing}/> }
    <g transform="translate({@layout.crusher} {ground})">
      <Crusher
        screens={@setup?.screens}
        is_running={@run is not none}
        is_being_changed={playback.snapshot.work is some(:change(_))}
        has_rejects={playback.snapshot.rejects > 0}
      />
      <text class="name" x="95" y="17">{fit_name(@setup?.name else "No setup", 170)}</text>
      if @setup is some(fitted) {
        <text x="95" y="31">"Screens {fitted.screens.label}, {fitted.gap} mm gap"</text>
      }
      <text class="name" x="222" y="17">"Rejects"</text>
      <text class="tons" x="222" y="31">{weight(playback.snapshot.rejects)}</text>
    </g>
  </g>
}

// An arc from the pile or the bay that's being crushed to the hopper.
view FeedLine(crushing: Crushing) {
  live (from, to) = (@layout.source_center(crushing.source), @layout.crusher + 50)

  <path
    class="feed"
    data-feed={crushing.feed}
    d="M{@from},{ground - 84} C{@from},10 {@to},10 {@to},{ground - 104}"
  />
}

view Trucks() {
  live timeline = state.timeline

  for index, happening in @timeline.events key index {
    :loading(load) = happening.work else continue
    age = playback.tick - @timeline.start_of(happening)
    if age < 0 or age >= drive_ticks { continue }

    // Trucks that leave one bay together go in a line.
    ahead = @timeline.events[..index].count(
      other => other.work is :loading(earlier)
        and earlier.bay == load.bay
        and @timeline.start_of(other) == @timeline.start_of(happening)
    )
    x = @layout.bay_center(load.bay) - 96 * ahead + age * age * 900 / (drive_ticks * drive_ticks)
    <g class="truck" transform="translate({x} 256)"><Truck stock={load.stock}/></g>
  }
}
