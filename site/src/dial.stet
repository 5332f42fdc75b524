// The auction clock. It has a lamp for each price, in the color of the side that gets to hear it.
import math { tau }
import ./game { Coins, Game, total_coins }

const lamp_distance = 131.0
const degrees_a_coin = 13.5

// The prices run counterclockwise, from the highest at the bottom right to zero at the bottom left.
fn degrees(price: Coins) -> F64 { F64(price - total_coins / 2) * degrees_a_coin }

// `opening` is the position in which the lot was opened, and the hand points at `price`.
pub view Dial(
  opening: Game,
  price: Coins,
  starred: List<Coins>,
  above: Str,
  below: Str,
  biddable: List<Coins> = [],
  bid: Coins? = none,
  on.bid: Coins,
) {
  <svg class="dial" viewBox="-156 -156 312 312" role="group" aria-label="The auction clock">
    <circle class="case" r="153"/>
    <circle class="face" r="98"/>
    for (at, offer) in opening.offers() key at {
      <Lamp
        offer={offer}
        price={at}
        is_lit={at == price}
        is_past={at > price}
        is_starred={starred.has(at)}
        is_biddable={biddable.has(at)}
        is_bid={bid == at}
        on.press={if biddable.has(at) { on.bid(at) }}
      />
    }
    <path class="hand" d="M-11 -95L0 -115L11 -95Z" style.rotate="{degrees(price)}deg"/>
    <text class="caption" y="-50">{above}</text>
    <text class="price" y="32">"{price}"</text>
    <text class="caption" y="62">{below}</text>
  </svg>
}

view Lamp(
  offer: Game,
  price: Coins,
  is_lit: Bool,
  is_past: Bool,
  is_starred: Bool,
  is_biddable: Bool,
  is_bid: Bool,
  on.press,
) {
  angle = degrees(price) * tau / 360.0

  <g
    class="lamp side-{offer.turn.name}"
    class.lit={is_lit}
    class.dim={is_past or not offer.allows(:buy)}
    transform="translate({lamp_distance * angle.sin()} {-lamp_distance * angle.cos()})"
    role={if is_biddable { "button" } else { "img" }}
    aria-label="{if is_biddable { "Leave a bid of" } else { "Price" }} {price}{if is_starred { ", starred" } else { "" }}"
    tabindex={if is_biddable { 0 } else { none }}
    class.bid={is_bid}
    on.click={on.press()}
    on.keydown.enter.prevent={if not event.repeat { on.press() }}
    on.keydown.space.prevent={if not event.repeat { on.press() }}
  >
    <circle r="13.5"/>
    <text y="4.5">"{price}"</text>
    if is_starred {
      <path
        class="starred"
        transform="translate(9 -11)"
        d="M0 -7L2.1 -2.7L6.7 -2.2L3.3 1.1L4.1 5.7L0 3.5L-4.1 5.7L-3.3 1.1L-6.7 -2.2L-2.1 -2.7Z"
      />
    }
  </g>
}
