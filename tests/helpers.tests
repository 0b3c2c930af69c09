// Short ways to write a page or a call, and to read its answer. stories.stet has those for a story.
import pagefit { Edition, Layout, Options, Page, Rect }

// The default budget, and none.
pub const budgets: List<Options> = [Options {}, Options { budget: 0 }]

// Enough for a small page, and for a small edition.
pub const quick_page = Options { budget: 20_000 }
pub const quick_edition = Options { budget: 40_000 }

pub const two_by_ten = Page { columns: 2, rows: 10 }

pub fn at(column: Int, row: Int, columns: Int, rows: Int) -> Rect {
  Rect { column, row, columns, rows }
}

// A page of one column.
pub fn strip(rows: Int) -> Page { Page { columns: 1, rows } }

pub fn strips(depths: [Int]) -> List<Page> { depths.map(rows => strip(rows)) }

// Each page's stories with their first and last rows, such as "0: 0-5, 1: 6-9".
pub fn rows_by_page(edition: Edition) -> List<Text> {
  edition.pages.map(page => {
    page.blocks.map(each => "{each.story}: {each.block.row}-{each.block.bottom() - 1}").join(", ")
  })
}

pub fn blocks_by_page(edition: Edition) -> List<List<Rect>> {
  edition.pages.map(page => page.blocks.map(placed => placed.block))
}

pub fn blocks(layout: Layout) -> List<Rect> { layout.placements.map(placed => placed.block) }

// How many paragraphs each story runs.
pub fn kept(layout: Layout) -> List<Int> {
  layout.paragraphs.map(fates => fates.count(fate => fate == :placed))
}

// Each story that's held over with its reason, such as "2 no_room".
pub fn held(edition: Edition) -> List<Text> {
  edition.held_over.map(each => "{each.story} {each.reason}")
}

pub fn spare(take page: Page) -> Page { Page { ..page, is_spare: true } }

// Pages of one column, all but the first of which are spare.
pub fn with_spares(depths: [Int]) -> List<Page> {
  strips(depths[..1]) + strips(depths[1..]).map(page => spare(page))
}

pub fn positions(edition: Edition) -> List<Int> { edition.pages.map(page => page.position) }
