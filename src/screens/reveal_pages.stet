// Whichever of a reveal's three pages the bookmark is at.
import extra/tui { Frame }
import ../bookmark { Bookmark, Chapter }
import ../reveals { Reveal }
import ./calls_page
import ./coast_page
import ./summary_page

table title(chapter: Chapter) -> Str {
  :coastline => "The coastline"
  :calls     => "Your calls"
  :summary   => "Your season"
}

pub fn heading(place: Bookmark) -> Text {
  "{title(place.chapter)} ({Int(place.chapter) + 1} of {Chapter.all.size})"
}

pub fn draw(edit page: Frame, finished: Reveal, place: Bookmark) {
  match place.chapter {
    :coastline => coast_page.draw(edit page, finished)
    :calls => calls_page.draw(edit page, finished, place.beach, place.day)
    :summary => summary_page.draw(edit page, finished)
  }
}
