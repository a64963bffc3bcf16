// Lemmas for arrows.stet, which relate a position in the board's `order` to one in a place's list.
part of board

proof fn lists_after_move(before: Board, move: Move, after: Board, place: Place) {
  require before.move_leads_to(move, after)

  spec above = before.others(move.strip)[..move.at]
  spec below = before.others(move.strip)[move.at..]
  spec listed_above = before.only_in(place, above)
  spec listed_below = before.only_in(place, below)
  claim before.others_in(place, move.strip) == listed_above + listed_below
  claim after.strips_in(place)
    == if place == move.to {
      listed_above + [move.strip] + listed_below
    } else {
      listed_above + listed_below
    }

  filters_commute(before, before.order, place, move.strip)
  filter_same(
    above,
    other => after.place_of(other) == place,
    other => before.place_of(other) == place,
  )
  filter_same(
    below,
    other => after.place_of(other) == place,
    other => before.place_of(other) == place,
  )
}

proof fn filters_commute(board: Board, order: [Id<Scene>], place: Place, strip: Id<Scene>) {
  claim board.only_in(place, order).filter(other => other != strip)
    == board.only_in(place, order.filter(other => other != strip))
}

proof fn counts_other_strips(board: Board, strip: Id<Scene>, place: Place) {
  claim if board.scenes.has(strip) { board.others(strip).size == board.order.size - 1 }
  claim board.only_in(place, board.others(strip)) == board.others_in(place, strip)

  filters_commute(board, board.order, place, strip)
  if board.order.find(strip) is some(at) { splits_at_strip(board, strip, at) }
}

proof fn splits_at_strip(board: Board, strip: Id<Scene>, at: Int) {
  require 0 <= at < board.order.size, board.order[at] == strip

  spec place = board.place_of(strip)
  spec above = board.only_in(place, board.order[..at])
  spec below = board.only_in(place, board.order[at + 1..])
  claim board.others(strip) == board.order[..at] + board.order[at + 1..]
  claim board.strips_in(place) == above + [strip] + below
  claim board.strips_in(place).find(strip) == above.size

  prove board.order == board.order[..at] + [strip] + board.order[at + 1..]
  prove not board.order[..at].has(strip) and not board.order[at + 1..].has(strip)
  filter_all(board.order[..at] + board.order[at + 1..], other => other != strip)
}

proof fn passes_strip_above(board: Board, strip: Id<Scene>, at: Int, above: Int) {
  require 0 <= above < at < board.order.size, board.order[at] == strip

  spec place = board.place_of(strip)

  require board.place_of(board.order[above]) == place
  require every between in above + 1..at { board.place_of(board.order[between]) != place }

  claim board.only_in(place, board.others(strip)[..above]).size
    == board.only_in(place, board.order[..at]).size - 1

  splits_at_strip(board, strip, at)
  prove board.order[..at]
    == board.order[..above] + [board.order[above]] + board.order[above + 1..at]
  filter_none(board.order[above + 1..at], other => board.place_of(other) == place)
}

proof fn passes_strip_below(board: Board, strip: Id<Scene>, at: Int, offset: Int) {
  require 0 <= at < board.order.size, board.order[at] == strip

  spec place = board.place_of(strip)
  spec below = board.order[at + 1..]

  require below.find_where(other => board.place_of(other) == place) == offset

  claim board.only_in(place, below).size > 0
  claim at + 1 + offset <= board.others(strip).size
  claim board.only_in(place, board.others(strip)[..at + 1 + offset]).size
    == board.only_in(place, board.order[..at]).size + 1

  splits_at_strip(board, strip, at)
  prove board.others(strip)[..at + 1 + offset]
    == board.order[..at] + below[..offset] + [below[offset]]
  filter_none(below[..offset], other => board.place_of(other) == place)
}
