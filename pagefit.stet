// Fits ranked stories to a page, as rectangular blocks on a column grid.

pub module

import ./src/page as pages
import ./src/rect as rects
import ./src/shape
import ./src/story as story_types

pub type Rect = rects.Rect
pub type Page = pages.Page
pub type PageFault = pages.PageFault
pub type Story = story_types.Story
pub type Span = story_types.Span
pub type Picture = story_types.Picture
pub type Fate = story_types.Fate
pub type StoryFault = story_types.StoryFault
pub type Placement = shape.Placement
pub type PlacedPicture = shape.PlacedPicture
pub type TextColumn = shape.TextColumn
