// A game as the part of an address that follows the #. After `game=`, it has:
// - a small letter each for the market, the rival and Red's coins, and four for the seed;
// - a small letter for the drops in a lot that's still on offer;
// - for each lot that has sold, a small letter for its drops, and then a capital for its stall;
// - a checksum, which catches a slip in copying by hand;
// - a z, which is nowhere else, so that a link that's cut short isn't taken for a shorter game.
import crc
import ./board { Stall }
import ./game { Coins, Move }
import ./record { Hall, Record, Setup }
import ./rival { Rival }

// With its #, a link adds at most 100 characters to the page's address.
const longest = 99
const label = "game="
const head_size = 8
const tail_size = 9

// The small letters from a to y stand for 0 to 24.
fn letter(number: Coins) -> Ascii { Ascii('a' + number) }

fn number_of(symbol: u8) -> Coins? { Coins.of(Int(symbol) - 'a') }

fn waits(drops: Coins) -> List<Move> { List.filled(drops, Move.wait) }

// A symbol that means nothing gives no moves.
fn moves_of(symbol: u8) -> List<Move> {
  if number_of(symbol) is some(drops) { return waits(drops) + [Move.buy] }
  if Stall.of(Int(symbol) - 'A') is some(stall) { [:place(stall)] } else { [] }
}

// The symbols for the lots that have sold, and the drops since.
fn write_moves(record: Record) -> (Text, Coins) {
  var symbols = "", drops: Coins = 0
  for move in record.moves {
    match move {
      :wait => drops += 1
      :buy => {
        symbols.push(letter(drops))
        drops = 0
      }
      :place(stall) => symbols.push(Ascii('A' + stall))
    }
  }

  (symbols, drops)
}

fn write_head(setup: Setup, seed: u16, drops: Coins) -> Text {
  var head = ""
  head.push(letter(Int(setup.hall)))
  head.push(letter(if setup.rival is some(rival) { Int(rival) + 1 } else { 0 }))
  head.push(letter(setup.red_coins))
  head.push(letter(seed / 4096))
  head.push(letter(seed / 256 % 16))
  head.push(letter(seed / 16 % 16))
  head.push(letter(seed % 16))
  head.push(letter(drops))
  head
}

fn read_head(head: [u8]) -> (Setup, u16, Coins)? {
  require head.size == head_size

  hall = try Hall.all.get(try number_of(head[0]))
  rival: Rival? = if head[1] == 'a' {
    none
  } else {
    try Rival.all.get((try number_of(head[1])) - 1)
  }

  setup = Setup { hall, rival, red_coins: try number_of(head[2]) }
  high = (try number_of(head[3])) * 16 + (try number_of(head[4]))
  low = (try number_of(head[5])) * 16 + (try number_of(head[6]))
  (setup, try u16.of(high * 256 + low), try number_of(head[7]))
}

fn tail_for(body: [u8]) -> Text { "{crc.crc32(0, body).hex(8)}z" }

// A link opens with the price book open, so a game has none while its own is closed.
pub fn link_to(record: Record) -> Text? {
  if record.is_book_closed() { return none }
  (symbols, drops) = write_moves(record)
  body = write_head(record.setup, record.seed, drops) + symbols
  label + body + tail_for(body)
}

// The game that a link holds, as a new one with this id.
pub fn game_in(link: Str, id: Int) -> Record? {
  if link.size > longest { return none }
  rest = try link.bytes.strip_prefix(label)
  if rest.size < head_size + tail_size { return none }
  body = rest[..rest.size - tail_size]
  (setup, seed, drops) = try read_head(body[..head_size])
  moves = body[head_size..].flat_map(moves_of) + waits(drops)
  record = try Record.if_legal(setup, seed, moves, id)

  // This checks the tail, and refuses any symbol that meant nothing.
  if link_to(record) == link { record } else { none }
}
