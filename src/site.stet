// The station as the electrician describes it, and the text format for that.
import printf
import unicode
import ./geometry { Coordinate, Rect, Spot, max_coordinate }
import ./stock { Batch, ListedCount, PieceLength, Rack, SawWidth, Stock }

pub data Point { name: Text, spot: Spot }
pub data ForbiddenArea { name: Text, rect: Rect }

pub data Site {
  floors: List<Rect>,
  panel: Spot,
  points: List<Point> = [],
  forbidden: List<ForbiddenArea> = [],
  trays: List<Rect> = [],  // The existing ones, each of them straight.
  stock: Stock? = none,    // Without it, parts never run out.
}

pub table Mistake | message: Str {
  unknown_word    | "expected floor, panel, point, forbid, tray, stock or saw"
  bad_floor       | "expected floor X1 Y1 X2 Y2"
  bad_panel       | "expected panel X Y"
  bad_point       | "expected point X Y NAME"
  bad_forbid      | "expected forbid X1 Y1 X2 Y2 NAME"
  bad_tray        | "expected tray X1 Y1 X2 Y2"
  bad_stock       | "expected stock straight LENGTH COUNT, stock elbow COUNT or stock tee COUNT"
  bad_saw         | "expected saw WIDTH"
  bad_number      | "coordinates must be whole centimeters, from -1000000000 to 1000000000"
  bad_length      | "a length in stock must be whole centimeters, from 1 to 1000000"
  bad_count       | "a count must be a whole number, from 0 to 1000000"
  bad_width       | "the saw's width must be whole centimeters, from 0 to 100"
  slanted_tray    | "a tray must run east to west or north to south"
  empty_tray      | "a tray's two ends must differ"
  second_panel    | "there is already a panel"
  second_saw      | "there is already a saw"
  repeated_name   | "another point already has this name"
}

pub type ParseError = on_line(Int, Mistake) | no_floor | no_panel

pub fn ParseError.message(self) -> Text {
  match self {
    :on_line(number, mistake) => "line {number}: {mistake.message}"
    :no_floor => "the plan has no floor"
    :no_panel => "the plan has no panel"
  }
}

// What the lines so far have given.
type Draft {
  floors: List<Rect> = [],
  panel: Spot? = none,
  points: List<Point> = [],
  point_names: Set<Text> = Set(),
  forbidden: List<ForbiddenArea> = [],
  trays: List<Rect> = [],
  has_stock: Bool = false,
  straights: List<Batch> = [],
  elbows: Size = 0,
  tees: Size = 0,
  saw: SawWidth? = none,
}

pub fn parse(text: Str) -> Site {
  var draft = Draft {}
  for index, line in lines_of(text) {
    words = line.words().list()

    // A comment takes a whole line, so that a point can be called "pump #2".
    if words.is_empty() or words[0].starts_with("#") { continue }
    draft.add(words[0], words[1..]) catch mistake { fail ParseError.on_line(index + 1, mistake) }
  }

  if draft.floors.is_empty() { fail ParseError.no_floor }
  panel = draft.panel else fail ParseError.no_panel
  Site {
    floors: draft.floors,
    panel,
    points: draft.points,
    forbidden: draft.forbidden,
    trays: draft.trays,
    stock: draft.stock(),
  }
}

fn Draft.stock(self) -> Stock? {
  if not @has_stock { return none }
  Stock { rack: Rack.of(@straights), elbows: @elbows, tees: @tees, saw: @saw }
}

// A name or a comment takes the rest of its line, so it would swallow the next item if a line break
// were missed. `lines` knows only LF and CR LF.
fn lines_of(text: Str) -> List<Str> {
  text.lines().flat_map(line => unicode.split_where(line, char => is_line_break(char)))
}

fn is_line_break(char: Char) -> Bool {
  char is '\r' | '\u{b}' | '\u{c}' | '\u{85}' | '\u{2028}' | '\u{2029}'
}

fn Draft.add(edit self, keyword: Str, words: [Str]) {
  match keyword {
    "floor" => {
      if words.size != 4 { fail Mistake.bad_floor }
      @floors.push(parse_rect(words))
    }
    "panel" => {
      if words.size != 2 { fail Mistake.bad_panel }
      if @panel is not none { fail Mistake.second_panel }
      @panel = parse_spot(words)
    }
    "point" => {
      if words.size < 3 { fail Mistake.bad_point }
      point = Point { spot: parse_spot(words), name: parse_name(words[2..]) }
      if not @point_names.add(point.name) { fail Mistake.repeated_name }
      @points.push(point)
    }
    "forbid" => {
      if words.size < 5 { fail Mistake.bad_forbid }
      @forbidden.push(ForbiddenArea { rect: parse_rect(words), name: parse_name(words[4..]) })
    }
    "tray" => {
      if words.size != 4 { fail Mistake.bad_tray }
      @trays.push(parse_tray(words))
    }
    "stock" => @add_stock(words)
    "saw" => {
      if words.size != 1 { fail Mistake.bad_saw }
      if @saw is not none { fail Mistake.second_saw }
      @saw = parse_width(words[0])
    }
    else => fail Mistake.unknown_word
  }
}

fn Draft.add_stock(edit self, words: [Str]) {
  @has_stock = true
  match words {
    ["straight", length, count] =>
      @straights.push(Batch { length: parse_length(length), count: parse_count(count) })
    ["elbow", count] => @elbows += parse_count(count)
    ["tee", count] => @tees += parse_count(count)
    else => fail Mistake.bad_stock
  }
}

fn parse_length(word: Str) -> PieceLength {
  number = word.to_int() else fail Mistake.bad_length
  PieceLength.of(number) else fail Mistake.bad_length
}

fn parse_count(word: Str) -> ListedCount {
  number = word.to_int() else fail Mistake.bad_count
  ListedCount.of(number) else fail Mistake.bad_count
}

fn parse_width(word: Str) -> SawWidth {
  number = word.to_int() else fail Mistake.bad_width
  SawWidth.of(number) else fail Mistake.bad_width
}

fn parse_coordinate(word: Str) -> Coordinate {
  number = word.to_int() else fail Mistake.bad_number
  if not (-max_coordinate <= number <= max_coordinate) { fail Mistake.bad_number }
  number
}

fn parse_spot(words: [Str]) -> Spot {
  Spot { x: parse_coordinate(words[0]), y: parse_coordinate(words[1]) }
}

fn parse_rect(words: [Str]) -> Rect { Rect.between(parse_spot(words), parse_spot(words[2..])) }

fn parse_tray(words: [Str]) -> Rect {
  tray = parse_rect(words)
  if tray.west < tray.east and tray.south < tray.north { fail Mistake.slanted_tray }
  if tray.west == tray.east and tray.south == tray.north { fail Mistake.empty_tray }
  tray
}

// Names are printed, so they mustn't be able to send commands to the terminal.
fn parse_name(words: [Str]) -> Text { printf.replace_control_chars(words.join(" ")) }
