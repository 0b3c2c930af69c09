// Lays out the front page of a village newsletter, and draws it in text.
import pagefit { Fate, Layout, Page, Picture, Rect, Span, Story }

data Article { title: Text, story: Story }

// A column of the grid is drawn this many characters wide, including the gutter.
const column_width = 18

// A real program would ask its typesetter for these. This one guesses from counts of words.
fn article(
  title: Str,
  widths: [Int],
  paragraph_words: [Int],
  optional_paragraphs: Int = 0,
  pictures: [Picture] = [],
  continue_after: Int? = none,
) -> Article {
  spans = widths.map(columns => Span {
    columns,
    headline_rows: 1 + title.size.ceil_div(columns * column_width - 2),
    paragraph_lines: paragraph_words.map(words => words.ceil_div(6)),
  })

  Article { title, story: Story { spans, optional_paragraphs, pictures, continue_after } }
}

fn main() {
  masthead = Rect { column: 0, row: 0, columns: 4, rows: 3 }
  advert = Rect { column: 3, row: 28, columns: 1, rows: 8 }
  page = Page { columns: 4, rows: 36, notices: [masthead, advert] }
  photos = [Picture { columns: 2, rows: 7 }, Picture { columns: 1, rows: 5 }]
  articles = [
    article("BRIDGE TO REOPEN BY EASTER", [2, 3, 4], [36, 42, 30, 24, 18], 2, photos),
    article("SCHOOL WINS CUP", [1, 2], [30, 36, 24, 18], optional_paragraphs: 2),
    article("A CENTURY OF THE MILL", [2, 3], [42, 48, 36, 60, 54, 48], continue_after: 2),
    article("BUS TIMES CHANGE", [1, 2], [24, 24, 12], optional_paragraphs: 1),
    article("PARISH COUNCIL MINUTES", [2, 3], [120, 150, 144]),
    article("LOST CAT FOUND", [1], [18, 12], optional_paragraphs: 1),
  ]

  layout = pagefit.fit(page, articles.map(each => each.story))
  for line in draw(page, layout, articles) { Console.print(line) }
  Console.print("")
  for rank, each in articles {
    Console.print("{each.title}: {tally(layout.paragraphs[rank])}")
  }
}

fn tally(fates: [Fate]) -> Text {
  Fate.all
    .filter(fate => fates.has(fate))
    .map(fate => "{fates.count(each => each == fate)} {fate.name.replace("_", " ")}")
    .join(", ")
}

fn draw(page: Page, layout: Layout, articles: [Article]) -> List<Text> {
  var canvas = List.filled(page.rows, List.filled(page.columns * column_width, u8(' ')))
  for notice in page.notices { paint(edit canvas, notice, '#') }
  for hole in layout.holes { paint(edit canvas, hole, '.') }
  for placed in layout.placements {
    paint(edit canvas, Rect { ..placed.headline, rows: 1 }, '_')
    below_rule = Rect { ..placed.headline, row: placed.headline.row + 1 }
    write(edit canvas, below_rule, articles[placed.story].title)
    for text in placed.text_columns { paint(edit canvas, text.rect, u8('a' + placed.story)) }
    if placed.picture is some(picture) { paint(edit canvas, picture.rect, '%') }
    if placed.jump_line is some(line) { write(edit canvas, line, "Turn to page 2") }
  }

  canvas.map(line => line.trim_end().utf8_lossy())
}

fn paint(edit canvas: [List<u8>], rect: Rect, ink: u8) {
  for row in rect.row..rect.bottom() {
    canvas[row][rect.column * column_width..rect.right() * column_width - 2].fill(ink)
  }
}

fn write(edit canvas: [List<u8>], rect: Rect, text: Str) {
  width = rect.columns * column_width - 2
  for at, letter in text.bytes {
    canvas[rect.row + at / width][rect.column * column_width + at % width] = letter
  }
}
