// A game as the part of an address that follows the #. After `game=`, it has:
// - a small letter each for the market, the rival and Red's coins, and four for the seed;
// - a small letter for the drops in a lot that's still on offer;
// - for each lot that has sold, a small letter for its drops, and then a capital for its stall;
// - a checksum, which catches a slip in copying by hand;
// - a z, which is nowhere else, so that a link that's cut short isn't taken for a shorter game.
import crc
import ./board { Stall }
import ./game { Coins, Move }
import ./record { Hall, Record, Setup, moves_lot_along }
import ./rival { Rival }

// With its #, a link adds at most 100 characters to the page's address.
const longest = 99
const label = "game="
const head_size = 8
const tail_size = 9

// The small letters from a to y stand for 0 to 24.
fn letter(number: Coins) -> Ascii { Ascii('a' + number) }

fn number_of(symbol: u8) -> Coins? { Coins.of(Int(symbol) - 'a') }

fn waits(drops: Coins) -> List<Move> { List.filled(drops, Move.wait) }

// A symbol that means nothing gives no moves.
fn moves_of(symbol: u8) -> List<Move> {
  if number_of(symbol) is some(drops) { return waits(drops) + [Move.buy] }
  if Stall.of(Int(symbol) - 'A') is some(stall) { [:place(stall)] } else { [] }
}

fn is_move(symbol: u8) -> Bool { symbol is 'a'..='y' | 'A'..='P' }

// The symbols for the lots that have sold, and the drops since.
fn write_moves(record: Record) -> (Text, Coins) {
  claim result.0.bytes.flat_map(moves_of) + waits(result.1) == record.moves
  claim result.0.size <= 33 and result.0.bytes.all(is_move)

  var symbols = "", drops: Coins = 0
  for at, move in record.moves {
    invariant symbols.bytes.flat_map(moves_of) + waits(drops) == record.moves[..at]
    invariant record.position(at).stage != :placing or drops == 0

    // Each lot takes two symbols, and there are at most 16 lots.
    invariant symbols.size
      == 2 * record.position(at).board.taken_count()
        + if record.position(at).stage == :placing { 1 } else { 0 }

    proof moves_lot_along(record, at)
    match move {
      :wait => drops += 1
      :buy => {
        symbols.push(letter(drops))
        drops = 0
      }
      :place(stall) => symbols.push(Ascii('A' + stall))
    }
  }

  (symbols, drops)
}

fn write_head(setup: Setup, seed: u16, drops: Coins) -> Text {
  claim result.size == head_size and not result.bytes.has('z')
  claim read_head(result) == some((Setup { ..setup, is_closed: false }, seed, drops))

  var head = ""
  head.push(letter(Int(setup.hall)))
  head.push(letter(if setup.rival is some(rival) { Int(rival) + 1 } else { 0 }))
  head.push(letter(setup.red_coins))
  head.push(letter(seed / 4096))
  head.push(letter(seed / 256 % 16))
  head.push(letter(seed / 16 % 16))
  head.push(letter(seed % 16))
  head.push(letter(drops))
  head
}

fn read_head(head: [u8]) -> (Setup, u16, Coins)? {
  require head.size == head_size

  hall = try Hall.all.get(try number_of(head[0]))
  rival: Rival? = if head[1] == 'a' {
    none
  } else {
    try Rival.all.get((try number_of(head[1])) - 1)
  }

  setup = Setup { hall, rival, red_coins: try number_of(head[2]) }
  high = (try number_of(head[3])) * 16 + (try number_of(head[4]))
  low = (try number_of(head[5])) * 16 + (try number_of(head[6]))
  (setup, try u16.of(high * 256 + low), try number_of(head[7]))
}

fn tail_for(body: [u8]) -> Text { "{crc.crc32(0, body).hex(8)}z" }

fn sealed(body: Str) -> Text {
  claim unsealed(result) == body.bytes

  label + body + tail_for(body)
}

fn unsealed(link: Str) -> [u8]? {
  rest = try link.bytes.strip_prefix(label)
  if rest.size < tail_size { return none }
  body = rest[..rest.size - tail_size]
  if rest[body.size..] == tail_for(body).bytes { body } else { none }
}

// A link opens with the price book open, so a game has none while its own is closed.
pub fn link_to(record: Record) -> Text? {
  claim (result is none) == record.is_book_closed()
  claim if result is some(link) { "#".size + link.size <= 100 }
  claim if result is some(link) { link.bytes.find('z') == link.size - 1 }

  if record.is_book_closed() { return none }
  (symbols, drops) = write_moves(record)
  sealed(write_head(record.setup, record.seed, drops) + symbols)
}

// The game that a link holds, as a new one with this id.
pub fn game_in(link: Str, id: Int) -> Record? {
  // Its book is open, so it's never a match.
  claim if result is some(record) { not record.setup.is_closed and record.id == id }

  if link.size > longest { return none }
  body = try unsealed(link)
  if body.size < head_size { return none }
  symbols = body[head_size..]
  if not symbols.all(is_move) { return none }
  (setup, seed, drops) = try read_head(body[..head_size])
  Record.if_legal(setup, seed, symbols.flat_map(moves_of) + waits(drops), id)
}

// A link opens just the game that was copied, move for move.
pub proof fn opens_what_was_copied(copied: Record, link: Text, id: Int) {
  require link_to(copied) == link
  claim game_in(link, id) is some(opened)
    and opened.setup == Setup { ..copied.setup, is_closed: false }
    and opened.seed == copied.seed
    and opened.moves == copied.moves

  // The reader takes the link apart just where the writer joined it.
  (symbols, drops) = write_moves(copied)
  head = write_head(copied.setup, copied.seed, drops)
  prove unsealed(link) == head.bytes + symbols.bytes
  body = unsealed(link) else never
  prove body[..head_size] == head.bytes and body[head_size..] == symbols.bytes
}

pub proof fn cut_short_opens_nothing(copied: Record, link: Text, stub: Text, id: Int) {
  require link_to(copied) == link, stub.size < link.size, link.starts_with(stub)
  claim game_in(stub, id) is none
}
