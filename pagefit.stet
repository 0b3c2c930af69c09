// Fits ranked stories to a page, as rectangular blocks on a column grid.

pub module

import ./src/page as pages
import ./src/rect as rects

pub type Rect = rects.Rect
pub type Page = pages.Page
pub type PageFault = pages.PageFault
