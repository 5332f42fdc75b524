// A chart of Red's purse against Red's need, at the start and then after each lot.
import ./game { Coins, total_coins }
import ./needs { Need, favorite, hopeless }

pub data Reading { held: Coins, need: Need }

const left = 34.0
const width = 400.0
const bottom = 218.0
const coin_height = 8.0

fn y_of(coins: Int) -> F64 { bottom - coin_height * F64(coins) }

// `shown` is the number of the lot that's being reviewed.
pub view Chart(readings: List<Reading>, shown: Int) {
  live step = width / F64(max(readings.size - 1, 1))

  fn x_of(index: Int) -> F64 { left + @step * F64(index) }

  fn points(amounts: List<Int>) -> Text {
    List
      .filled_by(amounts.size, i => "{x_of(i).to_fixed(0)},{y_of(amounts[i]).to_fixed(0)}")
      .join(" ")
  }

  needs = points(readings.map(reading => Int(reading.need)))

  <svg viewBox="0 8 452 236" role="img" aria-label="A chart of the ledger’s coins held and needed">
    <rect
      class="zone side-red"
      x={left}
      y={y_of(hopeless)}
      width={width}
      height={bottom - y_of(hopeless)}
    />
    <polygon class="zone side-blue" points="{left},{bottom} {needs} {left + width},{bottom}"/>
    <rect
      class="shown"
      x={x_of(shown - 1)}
      y={y_of(hopeless)}
      width={@step}
      height={bottom - y_of(hopeless)}
    />
    for coins in [0, total_coins / 2, total_coins] {
      <text x={left - 18.0} y={y_of(coins) + 4.0}>"{coins}"</text>
    }
    <polyline class="needed" points={needs}/>
    <polyline class="purse side-red" points={points(readings.map(reading => Int(reading.held)))}/>
    for index, reading in readings key index {
      <circle
        class="side-{favorite(reading.need, reading.held).name}"
        cx={x_of(index)}
        cy={y_of(reading.held)}
        r="5.5"
      />
      if index > 0 {
        <text x={x_of(index) - @step / 2.0} y={bottom + 18.0}>"{index}"</text>
      }
    }
    <text x={left - 18.0} y={bottom + 18.0}>"Lot"</text>
  </svg>
}
