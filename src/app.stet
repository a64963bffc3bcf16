// The state of the interface, and what the user can do to it. There are no ports here.
import idmap { Id }
import ./board { Board, Place, Scene, Section }
import ./history { History }

pub type Row = banner(Place) | strip(Id<Scene>)

// The board as it's listed: each day's banner and strips, and then the shelf's.
pub data Layout { sections: List<Section>, rows: List<Row> }

fn Layout.of(board: Board) -> Layout {
  sections = board.sections()
  var rows = List<Row>()
  for section in sections {
    rows.push(:banner(section.place))
    for strip in section.strips { rows.push(:strip(strip)) }
  }

  Layout { sections, rows }
}

// Returns the position of the shelf's banner.
pub fn Layout.shelf_row(self) -> Size { @rows.size - 1 - @sections[@sections.size - 1].strips.size }

pub type App {
  pub readonly history: History,
  pub readonly layout: Layout,
  // A position in the layout's rows.
  pub readonly cursor: Size,
}

pub fn App.new(take board: Board) -> App {
  layout = Layout.of(board)
  cursor = layout.rows.find_where(row => row is :strip(_)) else 0
  App { history: History.new(board), layout, cursor }
}

pub fn App.board(self) -> read Board { @history.board }

pub fn App.selected(self) -> Row { @layout.rows[@cursor] }

pub fn App.selected_place(self) -> Place {
  match @selected() {
    :banner(place) => place
    :strip(strip) => @board().place_of(strip)
  }
}

// The cursor stops at the first and last rows.
pub fn App.move_cursor(edit self, rows: Int) {
  @cursor = (@cursor + rows).clamp(0, @layout.rows.size - 1)
}

// Goes to the banner of an earlier or a later day, or of the shelf.
pub fn App.jump_days(edit self, days: Int) {
  position = @board().position_of(@selected_place()) + days
  if @layout.sections.get(position)?.place is some(place) { @select(:banner(place)) }
}

fn App.select(edit self, row: Row) {
  @cursor = @layout.rows.find(row) else panic("every place and strip has a row")
}
