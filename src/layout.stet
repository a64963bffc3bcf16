// The rows and totals that the screen is drawn from, which are kept from one change to the next.
import idmap { Id }
import ./board { Board, Day, Place, Scene, Section }

pub type Row = banner(Place) | strip(Id<Scene>)

// The board as it's listed: each day's banner and strips, and then the shelf's.
pub data Layout { sections: List<Section>, rows: List<Row> }

// True if this has each place's strips in order, with their exact total, and a row for each.
pub spec fn Layout.lists(self, board: Board) -> Bool {
  opaque
  @sections.size == board.days.by_id.size() + 1
    and every position, section in @sections {
      section.place == board.place_at(position)
        and section.strips == board.strips_in(section.place)
        and section.total == section.strips.sum(strip => board.scenes.get(strip)?.length else 0)
    }
    and @rows == @sections.flat_map(section => rows_of(section))
}

pub spec fn rows_of(section: Section) -> List<Row> {
  [Row.banner(section.place)] + section.strips.map(strip => Row.strip(strip))
}

pub fn Layout.of(board: Board) -> Layout {
  claim result.lists(board)

  sections = board.sections()
  var rows = List<Row>()
  for at, section in sections {
    invariant rows == sections[..at].flat_map(done => rows_of(done))

    rows.push(:banner(section.place))
    for strip in section.strips { rows.push(:strip(strip)) }
  }

  Layout { sections, rows }
}

// Returns the position of the shelf's banner.
pub fn Layout.shelf_row(self) -> Size { @rows.size - 1 - @sections[@sections.size - 1].strips.size }

// So a layout needn't be made again when a day is locked or unlocked, or someone is away.
pub proof fn only_strips_show(layout: Layout, before: Board, after: Board) {
  require layout.lists(before), before.has_same_contents(after), before.order == after.order
  require every position: Size { before.place_at(position) == after.place_at(position) }
  require before.days.by_id.size() == after.days.by_id.size()
  require every strip: Id<Scene> { before.place_of(strip) == after.place_of(strip) }
  claim layout.lists(after)

  prove every place: Place { after.strips_in(place) == before.strips_in(place) } by {
    filter_same(
      before.order,
      strip => after.place_of(strip) == place,
      strip => before.place_of(strip) == place,
    )
  }
}
