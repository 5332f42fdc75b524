// The picture of the market, in which a buyer picks a stall.
import ./board { Board, Side, Stall }
import ./hints { StallHint }
import ./needs { hopeless }
import ./layout { stall_center, stall_scale }
import ./scenery { Scenery }

const hexagon = "60,0 30,52 -30,52 -60,0 -30,-52 30,-52"

// `placer` is the side that may pick a stall now, if any may. `chosen` is a pick that's being
// reviewed.
pub view Market(
  board: Board,
  placer: Side?,
  tags: Map<Stall, StallHint>,
  chosen: (Side, Stall)?,
  on.pick: Stall,
) {
  live row = board.winning_row()

  <svg
    class="market"
    viewBox="-400 -360 800 670"
    role="group"
    aria-label="The market"
    tabindex="-1"
    autofocus={placer is not none}
  >
    <Scenery/>
    for stall in 0..board.stall_count() {
      <Pitch
        board={board}
        stall={stall}
        placer={if board.is_free(stall) { placer } else { none }}
        chooser={if chosen is some((side, picked)) and picked == stall { side } else { none }}
        hint={tags.get(stall)}
        is_in_row={@row.has(stall)}
        on.pick={on.pick(stall)}
      />
    }
  </svg>
}

view Pitch(
  board: Board,
  stall: Stall,
  placer: Side?,
  chooser: Side?,
  hint: StallHint?,
  is_in_row: Bool,
  on.pick,
) {
  owner = board.owner(stall)
  color = owner else placer else chooser

  <g
    class="pitch"
    class.side-red={color == :red}
    class.side-blue={color == :blue}
    class.open={placer is not none}
    class.chosen={chooser is not none}
    class.taken={owner is not none}
    class.in-row={is_in_row}
    transform="translate({stall_center(board.width, stall).text()}) scale({stall_scale(board.width)})"
    role="button"
    aria-label="{board.name_of(stall)}, {owner?.title else "free"}{spoken(hint)}"
    aria-disabled={placer is none}
    tabindex={if placer is none { -1 } else { 0 }}
    on.click={on.pick()}
    on.keydown.enter.prevent={if not event.repeat { on.pick() }}
    on.keydown.space.prevent={if not event.repeat { on.pick() }}
  >
    <polygon class="floor" points={hexagon}/>
    <polygon class="rim" points={hexagon} transform="scale(0.88)"/>
    if owner is none {
      <text class="name" y={if hint is none { 6 } else { -12 }}>
        {board.name_of(stall)}
      </text>
      if hint is some(known) { <Tag hint={known}/> }
    } else {
      <Booth/>
    }
  </g>
}

fn spoken(hint: StallHint?) -> Text {
  need = hint?.need else return ""
  if need == hopeless { ", no purse is enough" } else { ", needs {need}" }
}

view Tag(hint: StallHint) {
  <g class="tag" class.wins={hint.wins}>
    <rect x="-27" y="-4" width="54" height="34" rx="17"/>
    <text y="22">
      if hint.need == hopeless { "✕" } else { "{hint.need}" }
    </text>
  </g>
}

view Booth() {
  <g class="booth">
    <ellipse class="shadow" cy="33" rx="33" ry="6"/>
    <path class="timber" d="M-27 -16h4V12H23V-16h4V33H-27Z"/>
    <rect class="ice" x="-31" y="9" width="62" height="7" rx="3"/>
    <path class="fish" d="M-17 3Q-5 -8 8 1L16 -4V9L8 5Q-5 13 -17 3Z"/>
    <circle class="ice" cx="-10" cy="2" r="1.3"/>
    <path
      class="awning"
      d="M-25 -36H25L35 -15a7 7 0 0 1 -14 0a7 7 0 0 1 -14 0a7 7 0 0 1 -14 0a7 7 0 0 1 -14 0a7 7 0 0 1 -14 0Z"
    />
    <path class="stripes" d="M-15 -36H-5L-7 -15a7 7 0 0 1 -14 0ZM5 -36H15L21 -15a7 7 0 0 1 -14 0Z"/>
    <path class="band" d="M-29 -28H29L31.5 -22H-31.5Z"/>
  </g>
}
