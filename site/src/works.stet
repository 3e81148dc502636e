// What the road crew can do to the road, and what it costs. Money is in dollars.
import ./column { Depth }
import ./cover { Cover, board_mm, meters, most_boards }
import ./ground { Place }
import ./pipe { Pipe }

// Gravel is priced by the millimeter in one column, and a board covers one column.
pub const gravel_price = 6
pub const board_price = 450
pub const pipe_price = 9_000

// Pipes need this many columns between them, for their fins.
const pipe_spacing = 4

pub type Refusal = no_money | already_level | fully_insulated | too_near_a_pipe | no_snow

// What the gravel would cost that leaves none of these columns deeper than `depth_mm`.
pub fn price_to_fill(sags_mm: [Int], depth_mm: Int) -> Int {
  sags_mm.sum(sag_mm => max(sag_mm - depth_mm, 0)) * gravel_price
}

// Pours as much as `most_mm` of gravel into a hollow that's `sag_mm` deep.
pub fn lay_gravel(edit cover: Cover, edit funds: Size, sag_mm: Int, most_mm: Size) {
  spec laid = min(min(most_mm, sag_mm), old funds / gravel_price)

  claim fails == (sag_mm <= 0 or old funds < gravel_price)
  claim cover.built_mm() == old cover.built_mm() + (if fails { 0 } else { laid })
  claim funds == old funds - (cover.gravel_mm - old cover.gravel_mm) * gravel_price

  claim cover.boards == old cover.boards and identical(cover.snow, old cover.snow)
  claim if fails { identical(cover, old cover) }

  // Gravel never makes a hump.
  claim cover.built_mm() - old cover.built_mm() <= max(sag_mm, 0)

  if sag_mm <= 0 { fail Refusal.already_level }
  if funds < gravel_price { fail Refusal.no_money }
  poured = min(min(most_mm, sag_mm), funds / gravel_price)
  funds -= poured * gravel_price
  pour(edit cover, poured)
}

// Gravel pushes out as much water as it takes the place of. The caller has to pay for it.
pub fn pour(edit cover: Cover, gravel_mm: Size) {
  cover.gravel_mm += gravel_mm
  cover.pond = max(cover.pond - meters(gravel_mm), 0.0)
  cover.pond_ice = min(cover.pond_ice, cover.pond)
}

// Digs a board in under the gravel, and carts off as much gravel as it replaces.
pub fn lay_board(edit cover: Cover, edit funds: Size) {
  claim cover.built_mm() == old cover.built_mm()
  claim cover.boards == old cover.boards + (if fails { 0 } else { 1 })
  claim funds == old funds - (if fails { 0 } else { board_price })
  claim identical(cover, Cover { ..old cover, gravel_mm: cover.gravel_mm, boards: cover.boards })
  claim fails == (old cover.boards == 2 or old cover.gravel_mm < 100 or old funds < board_price)

  if cover.boards == most_boards or cover.gravel_mm < board_mm { fail Refusal.fully_insulated }
  if funds < board_price { fail Refusal.no_money }
  funds -= board_price
  cover.boards += 1
  cover.gravel_mm -= board_mm
}

pub fn has_room_for_pipe(pipes: [Pipe], place: Place) -> Bool {
  pipes.all(pipe => (pipe.place - place).abs() >= pipe_spacing)
}

pub fn sink_pipe(edit pipes: List<Pipe>, edit funds: Size, place: Place, depth: Depth) {
  claim pipes == if fails { old pipes } else { old pipes + [Pipe { place, depth }] }
  claim funds == old funds - (if fails { 0 } else { pipe_price })
  claim fails
    == (old funds < pipe_price or any pipe in old pipes { place - 4 < pipe.place < place + 4 })

  if not has_room_for_pipe(pipes, place) { fail Refusal.too_near_a_pipe }
  if funds < pipe_price { fail Refusal.no_money }
  funds -= pipe_price
  pipes.push(Pipe { place, depth })
}

// Plowing is free.
pub fn plow(edit cover: Cover) {
  // It clears all of the snow, and changes nothing else.
  claim cover.snow == 0 and identical(cover, Cover { ..old cover, snow: cover.snow })
  claim fails == (old cover.snow == 0)

  if cover.snow == 0 { fail Refusal.no_snow }
  cover.snow = 0.0
}
