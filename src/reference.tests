// A plain version of README's method, for drawn gates. It uses none of the program's code, so the
// two can't share a slip. Its lengths are Ints of millimetres.
pub module

type Width = Int where 1000 <= it <= 30_000
type Radius = Int where 3000 <= it <= 25_000
type TrunnionPercent = Int where 10 <= it <= 80
type BandStart = Int where 100 <= it <= 125
type BandEnd = Int where 180 <= it <= 300
type WeirPercent = Int where 45 <= it <= 80
type OrificePercent = Int where 90 <= it <= 99
type LimitPercent = Int where 3 <= it <= 40
type Scale = Int where 1 <= it <= 50
type Step = Int where 1 <= it <= 2000

// A gate with the coefficients that it really has, which can't always be joined across its band.
// The band is in hundredths.
pub data Dam {
  sill: i32,
  width: Width,
  radius: Radius,
  trunnion: TrunnionPercent,
  band_start: BandStart,
  band_end: BandEnd,
  weir: WeirPercent,
  orifice: OrificePercent,
  limit: LimitPercent,
  scale: Scale,
  head_step: Step,
  starts_at_sill: Bool,
}

pub fn metres(millimetres: Int) -> Text {
  sign = if millimetres < 0 { "-" } else { "" }
  "{sign}{millimetres.abs() / 1000}.{(millimetres.abs() % 1000).zero_pad(3)} m"
}

fn Dam.trunnion_height(self) -> Int { @radius * @trunnion / 100 }

pub fn Dam.heads(self) -> List<Int> {
  List.filled_by(13, at => @head_step * if @starts_at_sill { at } else { at + 1 })
}

// These run from shut, past the trunnion, to the top of the gate's travel.
pub fn Dam.openings(self) -> List<Int> {
  List.filled_by(9, at => (@trunnion_height() + @radius) * at * at / 64)
}

pub fn Dam.gate_file(self) -> Text {
  heads = @heads()
  """
    sill elevation = {metres(@sill)}
    width = {metres(@width)}
    radius = {metres(@radius)}
    trunnion height = {metres(@trunnion_height())}
    heads = {metres(heads[0])} to {metres(heads[heads.size - 1])} step {metres(@head_step)}
    openings = {@openings().map(mark => metres(mark)).join(", ")}
    transition band = {F64(@band_start) / 100.0} to {F64(@band_end) / 100.0}
    outlier limit = {@limit}%
    """
}

data Coefficients { weir: F64, orifice: F64 }

// The head, the opening and the discharge are as measured, at the test's own scale.
data Row { scale: Int, head: Int, opening: Int, discharge: F64 }

// Each regime has a field test and a model test, one as far above the truth as the other is below.
// The last test is just beyond the outlier limit from the highest of them.
fn Dam.rows(self) -> List<Row> {
  [
    @row(1, 1000, 2000, 1.01),
    @row(@scale, 40, 50, 1.0 / 1.01),
    @row(1, 5000, 1000, 1.01),
    @row(@scale, 200, 50, 1.0 / 1.01),
    @row(1, 6000, 1500, 1.01 * (1.001 + F64(@limit) / 100.0)),
  ]
}

fn Dam.row(self, scale: Int, head: Int, opening: Int, factor: F64) -> Row {
  truth = Coefficients { weir: F64(@weir) / 100.0, orifice: F64(@orifice) / 100.0 }
  measured = factor * @flow(truth, head * scale, opening * scale) / F64(scale).pow(2.5)
  Row { scale, head, opening, discharge: (measured * 1e9).round() / 1e9 }
}

// Each discharge is written as `misread` times what was measured.
pub fn Dam.test_file(self, misread: F64 = 1.0) -> Text {
  var file = "id,source,head,opening,discharge\n"
  for at, row in @rows() {
    source = if row.scale == 1 { "field" } else { "model 1:{row.scale}" }
    discharge = (row.discharge * misread).to_fixed(9)
    readings = "{metres(row.head)},{metres(row.opening)},{discharge} m3/s"
    file.add("T{at},{source},{readings}\n")
  }

  file
}

// This fits the rows as they're written, since their nine decimals move a large cell's last digit.
fn Dam.fitted(self) -> Coefficients {
  own = @rows().map(row => {
    ideal =
      @flow(Coefficients { weir: 1.0, orifice: 1.0 }, row.head * row.scale, row.opening * row.scale)
    row.discharge * F64(row.scale).pow(2.5) / ideal
  })

  Coefficients { weir: (own[0] * own[1]).sqrt(), orifice: (own[2] * own[3]).sqrt() }
}

pub fn Dam.discharge(self, head: Int, opening: Int) -> F64 { @flow(@fitted(), head, opening) }

// How far an unrounded lookup is above the formulas, at each reading whose head and opening are
// each on the grid or midway between two of its values.
pub fn Dam.midway_errors(self) -> List<(Int, Int, F64)> {
  var errors = List<(Int, Int, F64)>()
  for (low, head, high, up) in midway_readings(@heads()) {
    for (narrow, opening, wide, across) in midway_readings(@openings()) {
      lower = (1.0 - across) * @discharge(low, narrow) + across * @discharge(low, wide)
      upper = (1.0 - across) * @discharge(high, narrow) + across * @discharge(high, wide)
      errors.push((head, opening, (1.0 - up) * lower + up * upper - @discharge(head, opening)))
    }
  }

  errors
}

// Each reading comes between its two marks, and is followed by its share of the way to the second.
fn midway_readings(marks: [Int]) -> List<(Int, Int, Int, F64)> {
  var readings = marks.map(mark => (mark, mark, mark, 0.0))
  for at in 1..marks.size {
    (low, high) = (marks[at - 1], marks[at])
    middle = (low + high) / 2
    readings.push((low, middle, high, F64(middle - low) / F64(high - low)))
  }

  readings
}

pub fn Dam.marker(self, head: Int, opening: Int) -> Str {
  if head == 0 or opening == 0 { return "-" }
  if head * 100 <= @band_start * opening { return "w" }
  if head * 100 >= @band_end * opening { "o" } else { "t" }
}

// The band's edges that lie among the heads, each as a head in metres and the regime beside it.
fn Dam.boundaries(self, opening: Int) -> List<(F64, Str)> {
  heads = @heads()
  var found = List<(F64, Str)>()
  for (ratio, neighbour) in [(Int(@band_start), "w"), (Int(@band_end), "o")] {
    if opening > 0 and heads[0] * 100 <= ratio * opening <= heads[heads.size - 1] * 100 {
      found.push((F64(ratio * opening) / 100_000.0, neighbour))
    }
  }

  found
}

pub fn Dam.boundary_count(self) -> Int { @openings().sum(opening => @boundaries(opening).size) }

// Says whether discharge falls from one cell to the next, or just beyond a cell or a boundary.
pub fn Dam.would_fall(self) -> Bool {
  (heads, openings) = (@heads(), @openings())
  for column, opening in openings {
    for (head, neighbour) in @boundaries(opening) {
      if @falls_at(neighbour, head, opening) or @falls_at("t", head, opening) { return true }
    }

    for row, head in heads {
      here = @discharge(head, opening)
      if row > 0 and here < @discharge(heads[row - 1], opening) { return true }
      if column > 0 and here < @discharge(head, openings[column - 1]) { return true }
      if @falls_at(@marker(head, opening), F64(head) / 1000.0, opening) { return true }
    }
  }

  false
}

fn Dam.falls_at(self, regime: Str, head: F64, opening_mm: Int) -> Bool {
  (fitted, opening) = (@fitted(), F64(opening_mm) / 1000.0)
  here = @formula(fitted, regime, head, opening)
  @formula(fitted, regime, head + 1e-7, opening) < here
    or @formula(fitted, regime, head, opening + 1e-7) < here
}

fn Dam.flow(self, coefficients: Coefficients, head: Int, opening: Int) -> F64 {
  @formula(coefficients, @marker(head, opening), F64(head) / 1000.0, F64(opening) / 1000.0)
}

fn Dam.formula(self, coefficients: Coefficients, regime: Str, head: F64, opening: F64) -> F64 {
  match regime {
    "-" => 0.0
    "w" => coefficients.weir * @over_weir(head)
    "o" => coefficients.orifice * @through_orifice(head, opening)
    else => {
      (low, high) = (F64(@band_start) / 100.0 * opening, F64(@band_end) / 100.0 * opening)
      first = @formula(coefficients, "w", low, opening)
      last = @formula(coefficients, "o", high, opening)
      first * (head / low).pow((last / first).log10() / (high / low).log10())
    }
  }
}

fn Dam.over_weir(self, head: F64) -> F64 {
  2.0 / 3.0 * F64(@width) / 1000.0 * (2.0 * 9.80665).sqrt() * head.pow(1.5)
}

fn Dam.through_orifice(self, head: F64, opening: F64) -> F64 {
  cosine = (F64(@trunnion_height()) - opening * 1000.0) / F64(@radius)
  degrees = min(cosine.clamp(-1.0, 1.0).acos().to_degrees(), 90.0)
  jet = opening * (1.0 - 0.75 * (degrees / 90.0) + 0.36 * (degrees / 90.0).powi(2))
  F64(@width) / 1000.0 * jet * (2.0 * 9.80665 * (head - jet / 2.0)).sqrt()
}
